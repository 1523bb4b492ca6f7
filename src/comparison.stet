// Compares the two elections like for like: only over areas that are final, with votes in both.
import ./feed { Candidate }
import ./percent { Percent, share }
import ./tally { Tally, add_up, reported_total }
import ./votes { Reports, is_final_in, is_partial_in }

// `now` is by candidate, and `before` is by party.
pub data Comparison { areas: List<Text>, now: Tally, before: Tally }

pub spec fn Comparison.is_between(self, current: Reports, past_reports: Reports) -> Bool {
  @areas.size > 0 and @now.is_sum_of(current, @areas) and @before.is_sum_of(past_reports, @areas)
}

pub spec fn is_comparable(current: Reports, past_reports: Reports, area: Text) -> Bool {
  is_final_in(current, area)
    and is_final_in(past_reports, area)
    and reported_total(current, area) > 0
    and reported_total(past_reports, area) > 0
}

fn has_final_votes(reports: Reports, area: Str) -> Bool {
  reports.get(area) is some(report) and report.is_final() and report.has_votes()
}

// Returns none if no area can be compared.
pub fn compare(current: Reports, past_reports: Reports, areas: [Text]) -> Comparison? {
  claim (result is none) == every area in areas { not is_comparable(current, past_reports, area) }
  claim if result is some(both) {
    both.areas == areas.filter(area => is_comparable(current, past_reports, area))
      and both.is_between(current, past_reports)
  }

  // Neither side is short of an area that the other has, or of any of an area's ballots.
  claim if result is some(both) {
    both.now.areas_final == both.before.areas_final and both.now.areas_partial == 0
  }

  common =
    areas.filter(area => has_final_votes(past_reports, area) and has_final_votes(current, area))
  prove every area in common {
    is_final_in(current, area) and is_final_in(past_reports, area)
  }

  prove common.count(area => is_final_in(current, area)) == common.size
  prove common.count(area => is_final_in(past_reports, area)) == common.size
  prove common.count(area => is_partial_in(current, area)) == 0

  now = try add_up(current, common)
  before = try add_up(past_reports, common)
  Comparison { areas: common, now, before }
}

pub data PartyChange {
  votes: Int,
  previous_votes: Int,
  percent: Percent?,
  previous_percent: Percent?,
}

// Returns the ids of the party's candidates.
pub fn standing_for(party: Str, candidates: Map<Text, Candidate>) -> List<Text> {
  claim every id in result { candidates.get(id)?.party == party }
  claim every id, candidate in candidates {
    if candidate.party == party { result.has(id) }
  }

  // The proofs of a party's total need the order too.
  claim result
    == candidates.entry_list().filter(entry => entry.value.party == party).map(entry => entry.key)

  candidates.filter_map((id, candidate) => if candidate.party == party { some(id) } else { none })
}

pub fn Comparison.for_party(self, party: Str, candidates: Map<Text, Candidate>) -> PartyChange {
  votes = standing_for(party, candidates).sum(id => @now.votes_for(id))
  previous_votes = @before.votes_for(party)
  PartyChange {
    votes,
    previous_votes,
    percent: share(votes, @now.total),
    previous_percent: share(previous_votes, @before.total),
  }
}

// This subtracts the rounded shares, so that a printed row adds up.
pub fn PartyChange.points(self) -> Percent? { (try @percent) - (try @previous_percent) }
