// What the tables say about one place in one contest. A field that's none is a blank cell.
import csv
import ./comparison { Comparison, compare, is_comparable }
import ./election { Contest }
import ./expected { Turnout }
import ./geography { Place }
import ./outlook { Outlook, is_votes_out, still_out }
import ./percent { Percent, hundredths, is_progress, is_share, progress, share }
import ./previous { Results, has_row }
import ./tally { Tally, add_up, is_on_a_report, total_over, votes_over }
import ./votes { Reports, has_reported, is_final_in, is_partial_in }

part row_rules

pub type Status = waiting | no_votes | tied | leading

pub data MapRow {
  contest: Text,
  contest_name: Text,
  place: Text,
  place_name: Text,
  areas_reported: Int,  // only those that are final
  areas: Int,
  percent_reported: Percent,
  status: Status,
  votes: Int? = none,
  leader: Text? = none,
  leader_name: Text? = none,
  leader_party: Text? = none,
  leader_percent: Percent? = none,
  margin_votes: Int? = none,
  margin_points: Percent? = none,
  areas_compared: Int = 0,
  leader_change_points: Percent? = none,
  areas_partial: Int,
  votes_out: Int?,
  percent_counted: Percent?,
  outlook: Outlook,
}

pub data CandidateRow {
  place: Text,
  level: Text,
  candidate: Text,
  name: Text,
  party: Text,
  votes: Int?,
  percent: Percent?,
}

// Every figure here covers only the areas compared.
pub data ChangeRow {
  place: Text,
  level: Text,
  party: Text,
  areas_compared: Int = 0,
  votes: Int? = none,
  previous_votes: Int? = none,
  percent: Percent? = none,
  previous_percent: Percent? = none,
  change_points: Percent? = none,
}

pub MapRow is csv.Csv
pub CandidateRow is csv.Csv
pub ChangeRow is csv.Csv

pub data Rows { map: MapRow, candidates: List<CandidateRow>, changes: List<ChangeRow> }

// `areas` are the ids of the areas inside the place.
pub fn for_place(
  contest: Contest,
  past: Results,
  turnout: Turnout,
  place: Place,
  areas: [Text],
) -> Rows {
  claim result.are_right(contest, past.reports, turnout, place, areas)

  // Nothing about a place that hasn't reported can be charted as votes, a share or a change.
  claim if every area in areas { not has_reported(contest.reports, area) } {
    result.map.votes is none
      and result.map.leader is none
      and result.map.leader_change_points is none
      and (every row in result.candidates { row.votes is none and row.percent is none })
      and every row in result.changes {
        row.votes is none and row.percent is none and row.change_points is none
      }
  }

  // A total is only shown as zero if one of its areas says that it has nothing left to count.
  claim if result.map.votes == 0 or result.map.status is :no_votes {
    any area in areas { contest.reports.get(area)?.left == 0 }
  }

  // A safe leader would still be ahead if any one rival got every vote that's out.
  claim if result.map.outlook is :safe {
    result.map.leader is some(leader)
      and is_out_of_reach(contest, past.reports, turnout, areas, leader)
  }

  // A place isn't shown as finished while the feed says that it has ballots left.
  claim if any area in areas { contest.reports.get(area)?.left is some(left) and left > 0 } {
    result.map.outlook is not :final
      and result.map.areas_reported < result.map.areas
      and result.map.areas_compared < result.map.areas
  }

  tally = add_up(contest.reports, areas)
  candidates = contest.candidates.map((id, candidate) => CandidateRow {
    place: place.id,
    level: place.level,
    candidate: id,
    name: candidate.name,
    party: candidate.party,
    votes: tally?.votes_for(id),
    percent: if tally is some(counted) {
      share(counted.votes_for(id), counted.total)
    } else {
      none
    },
  })

  both = compare(contest.reports, past.reports, areas)
  changes = parties(contest, both).map(party => change_row(contest, past, place, party, both))
  prove every id: Text {
    if leads(contest, areas, id) { tally is some(counted) and counted.is_ahead(id) }
  }

  votes_out = outlook.votes_out(contest.reports, turnout, past.reports, areas)
  map = map_row(contest, past, place, areas.size, tally, both, votes_out)

  // The rules are much quicker to prove one at a time.
  prove map.shows_progress(contest, areas)
  prove map.shows_lead(contest, areas)
  prove map.shows_outlook(contest, areas)
  prove map.shows_percent_counted()
  prove map.shows_change(contest, past.reports, in_both(contest, past.reports, areas))
  prove every row in candidates { row.counts(contest, areas) }
  prove every row in changes {
    row.compares(contest, past.reports, in_both(contest, past.reports, areas))
  }

  Rows { map, candidates, changes }
}

// Those that are standing now, and then any others that stood in the areas compared.
fn parties(contest: Contest, both: Comparison?) -> List<Text> {
  claim result.all_distinct(party => party)
  claim every party: Text {
    result.has(party)
      == (is_standing(contest, party)
        or (both is some(compared) and compared.before.votes.has(party)))
  }

  var found = Set.of(contest.candidates.map((_, candidate) => candidate.party))
  if both is some(compared) { found.extend(compared.before.votes.keys()) }
  found.keys()
}

fn change_row(
  contest: Contest,
  past: Results,
  place: Place,
  party: Str,
  both: Comparison?,
) -> ChangeRow {
  claim result.party == party and result.place == place.id and result.level == place.level
  claim if both is none { result.compares(contest, past.reports, []) }
  claim if both is some(compared) and compared.is_between(contest.reports, past.reports) {
    result.compares(contest, past.reports, compared.areas)
  }

  blank = ChangeRow { place: place.id, level: place.level, party }
  compared = both else return blank
  change = compared.for_party(party, contest.candidates)
  ChangeRow {
    ..blank,
    areas_compared: compared.areas.size,
    votes: change.votes,
    previous_votes: change.previous_votes,
    percent: change.percent,
    previous_percent: change.previous_percent,
    change_points: if past.lacks(party) { none } else { change.points() },
  }
}

// An independent has no party whose share could have changed.
fn leader_change(contest: Contest, past: Results, party: Str, both: Comparison?) -> Percent? {
  claim if party == "" or both is none { result is none }
  claim if party != ""
      and both is some(compared)
      and compared.is_between(contest.reports, past.reports) {
    is_swing(result, contest, past.reports, compared.areas, party)
  }

  if party.is_empty() or past.lacks(party) { return none }
  (try both).for_party(party, contest.candidates).points()
}

fn percent_counted(votes: Int, votes_out: Int?) -> Percent? {
  whole = votes + (try votes_out)
  if whole == 0 { none } else { progress(votes, whole) }
}

fn map_row(
  contest: Contest,
  past: Results,
  place: Place,
  areas: Int,
  tally: Tally?,
  both: Comparison?,
  votes_out: Int?,
) -> MapRow {
  areas_reported = tally?.areas_final else 0
  is_final = areas_reported == areas
  var row = MapRow {
    contest: contest.id,
    contest_name: contest.name,
    place: place.id,
    place_name: place.name,
    areas_reported,
    areas,
    percent_reported: progress(areas_reported, areas),
    status: :waiting,
    areas_compared: both?.areas.size else 0,
    areas_partial: tally?.areas_partial else 0,
    votes_out,
    percent_counted: percent_counted(tally?.total else 0, votes_out),
    outlook: Outlook(is_final, none, votes_out),
  }

  counted = tally else return row
  row.votes = counted.total
  row.status = if counted.total == 0 { :no_votes } else { :tied }
  lead = counted.lead() else return row
  leader = contest.candidates[lead.leader]
  MapRow {
    ..row,
    status: :leading,
    leader: lead.leader,
    leader_name: leader.name,
    leader_party: leader.party,
    leader_percent: share(counted.votes_for(lead.leader), counted.total),
    margin_votes: lead.margin,
    margin_points: share(lead.margin, counted.total),
    leader_change_points: leader_change(contest, past, leader.party, both),
    outlook: Outlook(is_final, lead.margin, votes_out),
  }
}
