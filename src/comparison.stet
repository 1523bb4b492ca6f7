// Compares the two elections like for like: only over areas that have reported in both.
import ./feed { Candidate }
import ./percent { Percent, share }
import ./tally { Tally, add_up }
import ./votes { Reports }

// `now` is by candidate, and `before` is by party.
pub data Comparison { areas: List<Text>, now: Tally, before: Tally }

pub spec fn Comparison.is_between(self, current: Reports, previous: Reports) -> Bool {
  @areas.size > 0 and @now.is_sum_of(current, @areas) and @before.is_sum_of(previous, @areas)
}

// Returns none if no area has reported in both.
pub fn compare(current: Reports, previous: Reports, areas: [Text]) -> Comparison? {
  claim (result is none) == every area in areas { not (current.has(area) and previous.has(area)) }
  claim if result is some(both) {
    both.areas == areas.filter(area => current.has(area) and previous.has(area))
      and both.is_between(current, previous)
  }

  // Neither side is short of an area that the other has.
  claim if result is some(both) { both.now.areas_reported == both.before.areas_reported }

  common = areas.filter(area => current.has(area) and previous.has(area))
  now = try add_up(current, common)
  before = try add_up(previous, common)
  Comparison { areas: common, now, before }
}

pub data PartyChange {
  votes: Int,
  previous_votes: Int,
  percent: Percent?,
  previous_percent: Percent?,
}

// Returns the ids of the party's candidates.
pub fn standing_for(party: Str, candidates: Map<Text, Candidate>) -> List<Text> {
  claim every id in result { candidates.get(id)?.party == party }
  claim every id, candidate in candidates {
    if candidate.party == party { result.has(id) }
  }

  // The proofs of a party's total need the order too.
  claim result
    == candidates.entry_list().filter(entry => entry.value.party == party).map(entry => entry.key)

  candidates.filter_map((id, candidate) => if candidate.party == party { some(id) } else { none })
}

pub fn Comparison.for_party(self, party: Str, candidates: Map<Text, Candidate>) -> PartyChange {
  votes = standing_for(party, candidates).sum(id => @now.votes_for(id))
  previous_votes = @before.votes_for(party)
  PartyChange {
    votes,
    previous_votes,
    percent: share(votes, @now.total),
    previous_percent: share(previous_votes, @before.total),
  }
}

// This subtracts the rounded shares, so that a printed row adds up.
pub fn PartyChange.points(self) -> Percent? { (try @percent) - (try @previous_percent) }
