// What the tables say about one place in one contest. A field that's none is a blank cell.
import csv
import ./comparison { Comparison, compare, standing_for }
import ./election { Contest }
import ./geography { Place }
import ./percent { Percent, progress, share }
import ./tally { Tally, add_up, reported_for, reported_total }
import ./votes { Reports }

pub type Status = waiting | no_votes | tied | leading

pub data MapRow {
  contest: Text,
  contest_name: Text,
  place: Text,
  place_name: Text,
  areas_reported: Int,
  areas: Int,
  percent_reported: Percent,
  status: Status,
  votes: Int? = none,
  leader: Text? = none,
  leader_name: Text? = none,
  leader_party: Text? = none,
  leader_percent: Percent? = none,
  margin_votes: Int? = none,
  margin_points: Percent? = none,
  areas_compared: Int = 0,
  leader_change_points: Percent? = none,
}

pub data CandidateRow {
  place: Text,
  level: Text,
  candidate: Text,
  name: Text,
  party: Text,
  votes: Int?,
  percent: Percent?,
}

// Every figure here covers only the areas compared.
pub data ChangeRow {
  place: Text,
  level: Text,
  party: Text,
  areas_compared: Int = 0,
  votes: Int? = none,
  previous_votes: Int? = none,
  percent: Percent? = none,
  previous_percent: Percent? = none,
  change_points: Percent? = none,
}

pub MapRow is csv.Csv
pub CandidateRow is csv.Csv
pub ChangeRow is csv.Csv

pub data Rows { map: MapRow, candidates: List<CandidateRow>, changes: List<ChangeRow> }

// `areas` are the ids of the areas inside the place.
pub fn for_place(contest: Contest, previous: Reports, place: Place, areas: [Text]) -> Rows {
  spec reported = areas.count(area => contest.reports.has(area))
  claim result.map.areas_reported == reported
  claim (result.map.votes is none) == (reported == 0)
  claim if result.map.votes is some(votes) {
    votes == areas.sum(area => reported_total(contest.reports, area))
  }

  claim every row in result.candidates { (row.votes is none) == (reported == 0) }
  claim every row in result.candidates {
    if row.votes is some(votes) {
      votes == areas.sum(area => reported_for(contest.reports, area, row.candidate))
    }
  }

  claim every row in result.candidates {
    if reported == 0 { row.percent is none }
  }

  claim (result.map.status is :waiting) == (reported == 0)
  claim result.map.areas == areas.size
  claim (result.map.percent_reported.units == 10_000) == (reported == areas.size)
  claim if result.map.leader is some(leader) {
    every other: Text {
      other == leader
        or areas.sum(area => reported_for(contest.reports, area, other))
          < areas.sum(area => reported_for(contest.reports, area, leader))
    }
  }

  spec common = areas.filter(area => contest.reports.has(area) and previous.has(area))
  claim every row in result.changes { row.compares(contest, previous, common) }

  tally = add_up(contest.reports, areas)
  candidates = contest.candidates.map((id, candidate) => CandidateRow {
    place: place.id,
    level: place.level,
    candidate: id,
    name: candidate.name,
    party: candidate.party,
    votes: tally?.votes_for(id),
    percent: if tally is some(counted) {
      share(counted.votes_for(id), counted.total)
    } else {
      none
    },
  })

  both = compare(contest.reports, previous, areas)
  changes = parties(contest, both).map(party => change_row(contest, place, party, both))
  Rows { map: map_row(contest, place, areas.size, tally, both), candidates, changes }
}

// Both of the row's counts are sums over `common`, or both are blank if that's empty.
spec fn ChangeRow.compares(self, contest: Contest, previous: Reports, common: [Text]) -> Bool {
  if common.size == 0 {
    return @votes is none and @previous_votes is none and @change_points is none
  }

  @areas_compared == common.size
    and @previous_votes is some(before)
    and before == common.sum(area => reported_for(previous, area, @party))
    and @votes is some(now)
    and now == standing_for(@party, contest.candidates)
      .sum(id => { common.sum(area => reported_for(contest.reports, area, id)) })
}

// Those that are standing now, and then any others that stood in the areas compared.
fn parties(contest: Contest, both: Comparison?) -> List<Text> {
  var found = Set.of(contest.candidates.map((_, candidate) => candidate.party))
  if both is some(compared) { found.extend(compared.before.votes.keys()) }
  found.keys()
}

fn change_row(contest: Contest, place: Place, party: Str, both: Comparison?) -> ChangeRow {
  claim result.party == party
  claim every previous: Reports {
    if both is some(compared)
        and compared.areas.size > 0
        and compared.now.is_sum_of(contest.reports, compared.areas)
        and compared.before.is_sum_of(previous, compared.areas) {
      result.compares(contest, previous, compared.areas)
    }
  }

  blank = ChangeRow { place: place.id, level: place.level, party }
  compared = both else return blank
  change = compared.for_party(party, contest.candidates)
  ChangeRow {
    ..blank,
    areas_compared: compared.areas.size,
    votes: change.votes,
    previous_votes: change.previous_votes,
    percent: change.percent,
    previous_percent: change.previous_percent,
    change_points: change.points(),
  }
}

// An independent has no party whose share could have changed.
fn leader_change(contest: Contest, party: Str, both: Comparison?) -> Percent? {
  if party.is_empty() { return none }
  (try both).for_party(party, contest.candidates).points()
}

fn map_row(contest: Contest, place: Place, areas: Int, tally: Tally?, both: Comparison?) -> MapRow {
  areas_reported = tally?.areas_reported else 0
  var row = MapRow {
    contest: contest.id,
    contest_name: contest.name,
    place: place.id,
    place_name: place.name,
    areas_reported,
    areas,
    percent_reported: progress(areas_reported, areas),
    status: :waiting,
    areas_compared: both?.areas.size else 0,
  }

  counted = tally else return row
  row.votes = counted.total
  row.status = if counted.total == 0 { :no_votes } else { :tied }
  lead = counted.lead() else return row
  leader = contest.candidates[lead.leader]
  MapRow {
    ..row,
    status: :leading,
    leader: lead.leader,
    leader_name: leader.name,
    leader_party: leader.party,
    leader_percent: share(counted.votes_for(lead.leader), counted.total),
    margin_votes: lead.margin,
    margin_points: share(lead.margin, counted.total),
    leader_change_points: leader_change(contest, leader.party, both),
  }
}
