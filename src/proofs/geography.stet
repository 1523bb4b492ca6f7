// Why a region's run of `places` has just the places inside it. `parents` holds the position of
// each place's parent, or -1.
part of geography

spec fn points_to(places: [Place], parent: Int, child: Place) -> Bool {
  -1 <= parent < places.size
    and if parent < 0 { child.parent is none } else { child.parent == places[parent].id }
}

spec fn is_nested(parents: [Int]) -> Bool {
  every at, parent in parents {
    -1 <= parent < at and every between in parent + 1..at { parents[between] >= parent }
  }
}

spec fn are_linked(places: [Place], parents: [Int], children: [Place]) -> Bool {
  parents.size == children.size
    and every at, child in children { points_to(places, parents[at], child) }
}

proof fn walk_is_depth_first(places: [Place], parents: [Int]) {
  require ids_differ(places), are_linked(places, parents, places), is_nested(parents)
  claim is_depth_first(places)
}

// A run has nothing whose parent comes before the run's start.
spec fn has_no_strays(places: [Place], ends: [Int]) -> Bool {
  ends.size == places.size and every region, end in ends {
    region < end <= places.size
      and every place in region + 1..end { parent_of(places, place) >= region }
  }
}

spec fn is_in_parents_run(places: [Place], ends: [Int], place: Int) -> Bool {
  parent = parent_of(places, place)
  ends.size == places.size
    and 0 <= place < ends.size
    and (parent < 0 or ends[place] <= ends[parent])
}

proof fn run_is_region(places: [Place], ends: [Int], place: Int, region: Int) {
  require is_depth_first(places), has_no_strays(places, ends)
  require every at in 0..places.size { is_in_parents_run(places, ends, at) }
  require 0 <= place < places.size, 0 <= region < places.size
  decreases place
  claim (region <= place < ends[region]) == lies_in(places, place, region)
  claim if lies_in(places, place, region) { ends[place] <= ends[region] }

  parent = parent_of(places, place)
  if parent >= 0 { run_is_region(places, ends, parent, region) }
}

proof fn short_run_is_area(places: [Place], ends: [Int], place: Int) {
  require ids_differ(places), is_depth_first(places), mark_regions(ends, places)
  require 0 <= place < places.size
  claim (ends[place] == place + 1) == every other in places { other.parent != places[place].id }

  if ends[place] > place + 1 {
    prove place + 1 < places.size and lies_in(places, place + 1, place)
  }
}
