// Finds the rows of --previous or --expected whose ids match nothing, and so are never used.
import ./election { Election }
import ./geography { Geography }

// The areas that a file's rows name, by contest.
pub type Listed = Map<Text, List<Text>>

// Returns the ids that aren't areas of this geography.
pub fn unmatched_areas(listed: Listed, geography: Geography) -> List<Text> {
  var unmatched = Set<Text>()
  for _, ids in listed {
    for id in ids {
      if not (geography.find(id) is some(place) and geography.is_area(place)) { unmatched.add(id) }
    }
  }

  unmatched.keys()
}

// Returns each contest and area that's listed, if the feed hasn't declared that contest there.
// It leaves out the ids that `unmatched_areas` returns.
pub fn unheld_contests(
  listed: Listed,
  geography: Geography,
  election: Election,
) -> List<(Text, Text)> {
  var unheld = List<(Text, Text)>()
  for contest, ids in listed {
    held_in = election.contests.get(contest)?.region
    for id in ids {
      place = geography.find(id) else continue
      is_held = held_in is some(region) and geography.is_within(place, region)
      if geography.is_area(place) and not is_held { unheld.push((contest, id)) }
    }
  }

  unheld
}
