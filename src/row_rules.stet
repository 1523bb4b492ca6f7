// What each cell of a place's rows has to be, in terms of the reports alone. `areas` are all those
// inside the place, and `common` are those of them that are final, with votes in both elections.
part of rows

spec fn in_both(contest: Contest, past_reports: Reports, areas: [Text]) -> [Text] {
  areas.filter(area => is_comparable(contest.reports, past_reports, area))
}

spec fn is_waiting(contest: Contest, areas: [Text]) -> Bool {
  every area in areas { not has_reported(contest.reports, area) }
}

pub spec fn Rows.are_right(
  self,
  contest: Contest,
  past_reports: Reports,
  turnout: Turnout,
  place: Place,
  areas: [Text],
) -> Bool {
  common = in_both(contest, past_reports, areas)
  @are_labeled(contest, place)
    and @map.shows_progress(contest, areas)
    and @map.shows_lead(contest, areas)
    and @map.shows_change(contest, past_reports, common)
    and is_votes_out(@map.votes_out, contest.reports, turnout, past_reports, areas)
    and @map.shows_percent_counted()
    and @map.shows_outlook(contest, areas)
    and @has_each_candidate_once(contest)
    and @has_each_party_once(contest, past_reports, common)
    and (every row in @candidates { row.counts(contest, areas) })
    and every row in @changes { row.compares(contest, past_reports, common) }
}

spec fn Rows.are_labeled(self, contest: Contest, place: Place) -> Bool {
  @map.contest == contest.id
    and @map.contest_name == contest.name
    and @map.place == place.id
    and @map.place_name == place.name
    and (every row in @candidates { row.place == place.id and row.level == place.level })
    and every row in @changes { row.place == place.id and row.level == place.level }
}

spec fn Rows.has_each_candidate_once(self, contest: Contest) -> Bool {
  @candidates.size == contest.candidates.size
    and every at, entry in contest.candidates.entry_list() {
      row = @candidates[at]
      row.candidate == entry.key and row.name == entry.value.name and row.party == entry.value.party
    }
}

spec fn is_standing(contest: Contest, party: Text) -> Bool {
  any _, candidate in contest.candidates { candidate.party == party }
}

spec fn Rows.has_each_party_once(
  self,
  contest: Contest,
  past_reports: Reports,
  common: [Text],
) -> Bool {
  listed = @changes.map(row => row.party)
  listed.all_distinct(party => party) and every party: Text {
    listed.has(party)
      == (is_standing(contest, party) or is_on_a_report(past_reports, common, party))
  }
}

spec fn MapRow.shows_progress(self, contest: Contest, areas: [Text]) -> Bool {
  reported = areas.count(area => is_final_in(contest.reports, area))
  @areas == areas.size
    and @areas_reported == reported
    and @areas_partial == areas.count(area => is_partial_in(contest.reports, area))
    and is_progress(@percent_reported, reported, areas.size)
    and (@status is :waiting) == is_waiting(contest, areas)
    and if is_waiting(contest, areas) {
      @votes is none
    } else {
      @votes is some(votes) and votes == total_over(contest.reports, areas)
    }
}

spec fn leads(contest: Contest, areas: [Text], id: Text) -> Bool {
  most = votes_over(contest.reports, areas, id)
  most > 0 and every other: Text {
    other == id or votes_over(contest.reports, areas, other) < most
  }
}

spec fn MapRow.shows_lead(self, contest: Contest, areas: [Text]) -> Bool {
  total = total_over(contest.reports, areas)
  leader = @leader
    else return (every id: Text { not leads(contest, areas, id) })
      and (@status is :waiting or if total == 0 { @status is :no_votes } else { @status is :tied })
      and @leader_name is none
      and @leader_party is none
      and @leader_percent is none
      and @margin_votes is none
      and @margin_points is none

  leads(contest, areas, leader)
    and @status is :leading
    and contest.candidates.get(leader) is some(candidate)
    and @leader_name == candidate.name
    and @leader_party == candidate.party
    and is_share(@leader_percent, votes_over(contest.reports, areas, leader), total)
    and @margin_votes is some(margin)
    and is_margin(margin, contest, areas, leader)
    and is_share(@margin_points, margin, total)
}

// The margin is over the runner-up, or over zero if there isn't one.
spec fn is_margin(margin: Int, contest: Contest, areas: [Text], leader: Text) -> Bool {
  second = votes_over(contest.reports, areas, leader) - margin
  (every other: Text {
    other == leader or votes_over(contest.reports, areas, other) <= second
  })
    and (second == 0 or any other: Text {
      other != leader and votes_over(contest.reports, areas, other) == second
    })
}

spec fn MapRow.shows_percent_counted(self) -> Bool {
  votes = @votes else 0
  out = @votes_out else return @percent_counted is none
  shown = @percent_counted else return votes + out == 0
  is_progress(shown, votes, votes + out)
}

spec fn MapRow.shows_outlook(self, contest: Contest, areas: [Text]) -> Bool {
  if every area in areas { is_final_in(contest.reports, area) } { return @outlook is :final }
  out = @votes_out else return @outlook is :unknown
  if @margin_votes is some(margin) and margin > out { @outlook is :safe } else { @outlook is :open }
}

spec fn is_out_of_reach(
  contest: Contest,
  past_reports: Reports,
  turnout: Turnout,
  areas: [Text],
  leader: Text,
) -> Bool {
  out = areas.sum(area => still_out(contest.reports, turnout, past_reports, area) else 0)
  (every area in areas {
    still_out(contest.reports, turnout, past_reports, area) is not none
  })
    and every rival: Text {
      rival == leader
        or votes_over(contest.reports, areas, rival) + out
          < votes_over(contest.reports, areas, leader)
    }
}

spec fn MapRow.shows_change(self, contest: Contest, past_reports: Reports, common: [Text]) -> Bool {
  @areas_compared == common.size
    and if @leader_party is some(party) and party != "" {
      is_swing(@leader_change_points, contest, past_reports, common, party)
    } else {
      @leader_change_points is none
    }
}

spec fn CandidateRow.counts(self, contest: Contest, areas: [Text]) -> Bool {
  if is_waiting(contest, areas) { return @votes is none and @percent is none }
  @votes is some(votes)
    and votes == votes_over(contest.reports, areas, @candidate)
    and is_share(@percent, votes, total_over(contest.reports, areas))
}

// Every figure of the row is taken over `common`, or is blank if that's empty.
spec fn ChangeRow.compares(self, contest: Contest, past_reports: Reports, common: [Text]) -> Bool {
  now = party_votes(contest, common, @party)
  before = votes_over(past_reports, common, @party)
  @areas_compared == common.size
    and is_share(@percent, now, total_over(contest.reports, common))
    and is_share(@previous_percent, before, total_over(past_reports, common))
    and is_swing(@change_points, contest, past_reports, common, @party)
    and if common.size == 0 {
      @votes is none and @previous_votes is none
    } else {
      @votes is some(votes) and votes == now and @previous_votes is some(shown) and shown == before
    }
}

spec fn party_votes(contest: Contest, common: [Text], party: Text) -> Int {
  contest.candidates.entry_list()
    .filter(entry => entry.value.party == party)
    .sum(entry => votes_over(contest.reports, common, entry.key))
}

// The party's share now, less its share last time. Both parts and both wholes are over `common`.
// It's blank for a named party that has no row anywhere in the last election.
spec fn is_swing(
  points: Percent?,
  contest: Contest,
  past_reports: Reports,
  common: [Text],
  party: Text,
) -> Bool {
  now = total_over(contest.reports, common)
  before = total_over(past_reports, common)
  if now == 0 or before == 0 { return points is none }
  if party != "" and not has_row(past_reports, party) { return points is none }
  points is some(change)
    and change.units
      == hundredths(party_votes(contest, common, party), now)
        - hundredths(votes_over(past_reports, common, party), before)
}
