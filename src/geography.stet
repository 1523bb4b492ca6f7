// The places that results are totaled over. A place with no others inside it is an area, which is
// what the feed reports on, and any other place is a region.
import csv
import ./slug { Slug }

part proofs/geography

// A place's position in `Geography.places`.
pub type Position = Int

pub data Place { id: Text, name: Text, level: Slug, parent: Text? }

// Each place comes just before those inside it, so a region is one run of `places`, and no area
// can be counted twice in it.
pub type Geography {
  pub readonly places: List<Place>,
  ends: List<Position>,  // Where each place's run ends.
  positions: Map<Text, Position>,
}
  claim every position, place in @places { @positions.get(place.id) == position }
  claim every id, position in @positions { @places.get(position)?.id == id }
  claim is_depth_first(@places)
  claim mark_regions(@ends, @places)

// The position of a place's parent, or -1 if it has none.
spec fn parent_of(places: [Place], place: Int) -> Int {
  claim -1 <= result < places.size

  id = places.get(place)?.parent else return -1
  places.find_where(other => other.id == id) else -1
}

// Going from parent to parent leads from the place to the region.
spec fn lies_in(places: [Place], place: Int, region: Int) -> Bool {
  decreases place
  claim if result { region <= place }

  parent = parent_of(places, place)
  place == region or (0 <= parent < place and lies_in(places, parent, region))
}

// Each place comes after its parent, and all that's between the two is inside that parent.
spec fn is_depth_first(places: [Place]) -> Bool {
  every at in 0..places.size {
    parent = parent_of(places, at)
    parent < at
      and (parent >= 0) == (places[at].parent is not none)
      and every between in parent + 1..at { parent_of(places, between) >= parent }
  }
}

// Each place's run has all the places that lie in it, and no others.
spec fn mark_regions(ends: [Position], places: [Place]) -> Bool {
  ends.size == places.size and every region, end in ends {
    region < end <= places.size and every place in 0..places.size {
      (region <= place < end) == lies_in(places, place, region)
    }
  }
}

spec fn ids_differ(places: [Place]) -> Bool { places.all_distinct(place => place.id) }

pub type Problem = no_places | duplicate(id: Text) | unknown_parent(id: Text) | circular(id: Text)

pub Problem is Shown {
  // This isn't a LogLine, which would put quotes around an id such as n1.
  fn text(self) -> Text {
    match self {
      :no_places => "it lists no places"
      :duplicate(id) => "{id} is listed twice"
      :unknown_parent(id) => "the parent of {id} isn't listed"
      :circular(id) => "the parents of {id} go round in a circle"
    }
  }
}

type Filled = Text where not it.is_empty(), "can't be blank"

data Row { id: Filled, name: Filled, level: Slug, parent: Text? }

Row is csv.Csv

// Reads a CSV file with the columns id, name, level and parent.
pub fn parse(text: Str) -> Geography {
  rows = csv.decode<Row>(text, ',', csv.RecordOptions { trim_cells: true })
  Geography(rows.map(row => Place {
    id: row.id,
    name: row.name,
    level: row.level,
    parent: row.parent,
  }))
}

// The places may come in any order. Those with the same parent keep the order that they came in.
pub fn Geography.new(listed: [Place]) -> Geography {
  claim if succeeds {
    every place in listed { result.places.has(place) }
  }

  claim if succeeds {
    every place in result.places { listed.has(place) }
  }

  check_ids(listed)
  places = from_the_top_down(listed)
  positions = positions_of(places)
  if listed.first_where(place => not positions.has(place.id)) is some(unreached) {
    fail Problem.circular(unreached.id)
  }

  ends = ends_of(places, positions)
  Geography { places, ends, positions }
}

fn check_ids(listed: [Place]) {
  claim if succeeds { ids_differ(listed) }

  if listed.is_empty() { fail Problem.no_places }
  var ids = Set<Text>()
  for at, place in listed {
    invariant every earlier in listed[..at] { ids.has(earlier.id) }

    if ids.has(place.id) { fail Problem.duplicate(place.id) }
    ids.add(place.id)
  }

  for place in listed {
    if place.parent is some(parent) and not ids.has(parent) {
      fail Problem.unknown_parent(place.id)
    }
  }
}

fn positions_of(places: [Place]) -> Map<Text, Position> {
  proved require ids_differ(places)
  claim every position, place in places { result.get(place.id) == position }
  claim every id, position in result { places.get(position)?.id == id }

  var positions = Map<Text, Position>()
  for position, place in places { positions[place.id] = position }

  positions
}

fn ends_of(places: [Place], positions: Map<Text, Position>) -> List<Position> {
  proved require is_depth_first(places), ids_differ(places)
  proved require every position, place in places { positions.get(place.id) == position }
  claim mark_regions(result, places)

  var ends = List.filled_by(places.size, position => position + 1)
  for position, place in reverse places {
    // No run is ever too long, and each place that's done has stretched its parent's to cover it.
    invariant has_no_strays(places, ends)
      and every done in position..places.size { is_in_parents_run(places, ends, done) }

    parent = positions[place.parent else continue]
    ends[parent] = max(ends[parent], ends[position])
  }

  prove every region in 0..places.size {
    every place in 0..places.size {
      (region <= place < ends[region]) == lies_in(places, place, region)
    }
  } by {
    run_is_region(places, ends, place, region)
  }

  ends
}

// Orders the places depth first, and leaves out any that no top-level place leads to.
fn from_the_top_down(listed: [Place]) -> List<Place> {
  proved require ids_differ(listed)
  claim ids_differ(result) and is_depth_first(result)
  claim every place in result { listed.has(place) }

  children = listed.group_by(place => place.parent)
  var ordered = List<Place>()
  var waiting = listed.filter(place => place.parent is none).reversed()

  // For each place in those two lists, where its parent is in `ordered`, or -1.
  spec var ordered_parents = List<Int>()
  spec var waiting_parents = waiting.map(_ => -1)
  while waiting.pop() is some(place) {
    // No place is met twice.
    invariant every each in ordered { listed.has(each) }
    invariant every each in waiting { listed.has(each) }
    invariant ids_differ(ordered)
    invariant ids_differ(waiting)
    invariant every done in ordered {
      every next in waiting { done.id != next.id }
    }

    // All that has come since a waiting place's parent is inside that parent.
    invariant are_linked(ordered, ordered_parents, ordered)
    invariant are_linked(ordered, waiting_parents, waiting)
    invariant is_nested(ordered_parents)
    invariant every j in 0..waiting_parents.size {
      every i in 0..j { waiting_parents[i] <= waiting_parents[j] }
    }

    invariant every parent in waiting_parents {
      every later in parent + 1..ordered.size { ordered_parents[later] >= parent }
    }

    spec ordered_parents = ordered_parents + [waiting_parents[waiting.size]]
    spec waiting_parents = waiting_parents[..waiting.size]
    if children.get(some(place.id)) is some(inside) {
      prove inside == listed.filter(each => each.parent == some(place.id))

      spec waiting_parents = waiting_parents + inside.map(_ => ordered.size)
      waiting.append(inside.reversed())
    }

    ordered.push(place)
  }

  proof walk_is_depth_first(ordered, ordered_parents)
  ordered
}

pub fn Geography.find(self, id: Str) -> Position? {
  claim if result is some(position) { @places.get(position)?.id == id }
  claim (result is none) == every place in @places { place.id != id }

  try @positions.get(id)
}

pub fn Geography.is_area(self, place: Position) -> Bool {
  claim result == every other in @places { other.parent != @places[place].id }

  prove if 0 <= place < @places.size {
    (@ends[place] == place + 1) == every other in @places { other.parent != @places[place].id }
  } by {
    short_run_is_area(@places, @ends, place)
  }

  @ends[place] == place + 1
}

// A place is within itself.
pub fn Geography.is_within(self, place: Position, region: Position) -> Bool {
  claim if 0 <= place < @places.size { result == lies_in(@places, place, region) }

  region <= place < @ends[region]
}

// Returns the region, and then every place inside it.
pub fn Geography.places_in(self, region: Position) -> List<Position> {
  claim result.all_distinct(place => place)
  claim every place: Int {
    result.has(place) == (0 <= place < @places.size and lies_in(@places, place, region))
  }

  run = List.filled_by(@ends[region] - region, offset => region + offset)
  prove every place in region..@ends[region] { run.has(place) }
  run
}

// The id is of a place that lies in the region, and that no place has as its parent.
pub spec fn Geography.has_area(self, region: Int, id: Text) -> Bool {
  @find(id) is some(place)
    and lies_in(@places, place, region)
    and every other in @places { other.parent != id }
}

// Returns their ids.
pub fn Geography.areas_in(self, region: Position) -> List<Text> {
  // Each area inside the region is there exactly once, and nothing else is.
  claim result.all_distinct(id => id)
  claim every id: Text { result.has(id) == @has_area(region, id) }

  @places_in(region).filter(place => @is_area(place)).map(area => @places[area].id)
}
