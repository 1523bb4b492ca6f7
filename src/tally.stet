// Adds up the reports of a set of areas, and finds who leads.
import ./votes { Figures, Reports, has_reported, is_final_in, is_partial_in }

// The votes of at least one area, by candidate or by party.
pub data Tally { areas_final: Int, areas_partial: Int, total: Int, votes: Map<Text, Int> }

// A name that's on none of the reports got no votes in those areas.
pub fn Tally.votes_for(self, name: Str) -> Int { @votes.get(name) else 0 }

spec fn reported_for(reports: Reports, area: Text, name: Text) -> Int {
  report = reports.get(area) else return 0
  report.figures.get(name) else 0
}

pub spec fn reported_total(reports: Reports, area: Text) -> Int {
  report = reports.get(area) else return 0
  report.figures.values().sum()
}

pub spec fn votes_over(reports: Reports, areas: [Text], name: Text) -> Int {
  areas.sum(area => reported_for(reports, area, name))
}

pub spec fn total_over(reports: Reports, areas: [Text]) -> Int {
  areas.sum(area => reported_total(reports, area))
}

pub spec fn is_on_a_report(reports: Reports, areas: [Text], name: Text) -> Bool {
  any area in areas {
    has_reported(reports, area) and reports.get(area) is some(report) and report.figures.has(name)
  }
}

pub spec fn Tally.is_sum_of(self, reports: Reports, areas: [Text]) -> Bool {
  @areas_final == areas.count(area => is_final_in(reports, area))
    and @areas_partial == areas.count(area => is_partial_in(reports, area))
    and @total == total_over(reports, areas)
    and (every name: Text {
      (@votes.get(name) else 0) == votes_over(reports, areas, name)
    })
    and every name: Text { @votes.has(name) == is_on_a_report(reports, areas, name) }
}

// Returns none if no area has reported, so that a caller has no zero to show by mistake.
pub fn add_up(reports: Reports, areas: [Text]) -> Tally? {
  claim (result is none) == every area in areas { not has_reported(reports, area) }
  claim if result is some(tally) { tally.is_sum_of(reports, areas) }
  claim if result?.total == 0 {
    any area in areas { reports.get(area)?.left == 0 }
  }

  var tally = Tally { areas_final: 0, areas_partial: 0, total: 0, votes: Map() }
  for at, area in areas {
    invariant tally.is_sum_of(reports, areas[..at])

    report = reports.get(area) else continue
    if report.is_placeholder() { continue }
    if report.is_final() { tally.areas_final += 1 } else { tally.areas_partial += 1 }
    tally.total += report.total()
    add_figures(edit tally.votes, report.figures)
  }

  if tally.areas_final + tally.areas_partial == 0 { none } else { tally }
}

fn add_figures(edit sums: Map<Text, Int>, figures: Figures) {
  claim every name: Text {
    (sums.get(name) else 0) == ((old sums).get(name) else 0) + (figures.get(name) else 0)
  }

  claim every name: Text {
    sums.has(name) == ((old sums).has(name) or figures.has(name))
  }

  for name, count in figures { sums.get_or_insert(name, 0) += count }
}

pub data Lead { leader: Text, margin: Int }

// Returns none if first place is tied, or if nobody has a vote.
pub fn Tally.lead(self) -> Lead? {
  claim if result is some(lead) { @is_ahead(lead.leader) and @has_margin(lead) }
  claim if result is none {
    every name, _ in @votes { not @is_ahead(name) }
  }

  entries = @votes.entry_list()
  first = try entries.max_by(entry => entry.value)
  var second = 0
  for entry in entries {
    if entry.key != first.key { second = max(second, entry.value) }
  }

  if first.value > second { Lead { leader: first.key, margin: first.value - second } } else { none }
}

pub spec fn Tally.is_ahead(self, name: Text) -> Bool {
  @votes.get(name) is some(most)
    and most > 0
    and every other, count in @votes { other == name or count < most }
}

spec fn Tally.has_margin(self, lead: Lead) -> Bool {
  second = (@votes.get(lead.leader) else 0) - lead.margin
  second >= 0
    and (every other, count in @votes { other == lead.leader or count <= second })
    and (second == 0 or any other, count in @votes { other != lead.leader and count == second })
}
