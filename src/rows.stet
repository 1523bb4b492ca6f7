// What the tables say about one place in one contest. A field that's none is a blank cell.
import csv
import ./election { Contest }
import ./geography { Place }
import ./percent { Percent, progress, share }
import ./tally { Tally, add_up, reported_for, reported_total }

pub type Status = waiting | no_votes | tied | leading

pub data MapRow {
  contest: Text,
  contest_name: Text,
  place: Text,
  place_name: Text,
  areas_reported: Int,
  areas: Int,
  percent_reported: Percent,
  status: Status,
  votes: Int? = none,
  leader: Text? = none,
  leader_name: Text? = none,
  leader_party: Text? = none,
  leader_percent: Percent? = none,
  margin_votes: Int? = none,
  margin_points: Percent? = none,
}

pub data CandidateRow {
  place: Text,
  level: Text,
  candidate: Text,
  name: Text,
  party: Text,
  votes: Int?,
  percent: Percent?,
}

pub MapRow is csv.Csv
pub CandidateRow is csv.Csv

pub data Rows { map: MapRow, candidates: List<CandidateRow> }

// `areas` are the ids of the areas inside the place.
pub fn for_place(contest: Contest, place: Place, areas: [Text]) -> Rows {
  spec reported = areas.count(area => contest.reports.has(area))
  claim result.map.areas_reported == reported
  claim (result.map.votes is none) == (reported == 0)
  claim if result.map.votes is some(votes) {
    votes == areas.sum(area => reported_total(contest.reports, area))
  }

  claim every row in result.candidates { (row.votes is none) == (reported == 0) }
  claim every row in result.candidates {
    if row.votes is some(votes) {
      votes == areas.sum(area => reported_for(contest.reports, area, row.candidate))
    }
  }

  tally = add_up(contest.reports, areas)
  candidates = contest.candidates.map((id, candidate) => CandidateRow {
    place: place.id,
    level: place.level,
    candidate: id,
    name: candidate.name,
    party: candidate.party,
    votes: tally?.votes_for(id),
    percent: if tally is some(counted) {
      share(counted.votes_for(id), counted.total)
    } else {
      none
    },
  })

  Rows { map: map_row(contest, place, areas.size, tally), candidates }
}

fn map_row(contest: Contest, place: Place, areas: Int, tally: Tally?) -> MapRow {
  areas_reported = tally?.areas_reported else 0
  var row = MapRow {
    contest: contest.id,
    contest_name: contest.name,
    place: place.id,
    place_name: place.name,
    areas_reported,
    areas,
    percent_reported: progress(areas_reported, areas),
    status: :waiting,
  }

  counted = tally else return row
  row.votes = counted.total
  row.status = if counted.total == 0 { :no_votes } else { :tied }
  lead = counted.lead() else return row
  leader = contest.candidates[lead.leader]
  MapRow {
    ..row,
    status: :leading,
    leader: lead.leader,
    leader_name: leader.name,
    leader_party: leader.party,
    leader_percent: share(counted.votes_for(lead.leader), counted.total),
    margin_votes: lead.margin,
    margin_points: share(lead.margin, counted.total),
  }
}
