// The places that results are totaled over. A place with no others inside it is an area, which is
// what the feed reports on, and any other place is a region.
import csv
import ./slug { Slug }

// A place's position in `Geography.places`.
pub type Position = Int

pub data Place { id: Text, name: Text, level: Slug, parent: Text? }

// Each place comes just before those inside it, so a region is one run of `places`, and no area
// can be counted twice in it.
pub type Geography {
  pub readonly places: List<Place>,
  ends: List<Position>,  // Where each place's run ends.
  positions: Map<Text, Position>,
}

pub type Problem = no_places | duplicate(id: Text) | unknown_parent(id: Text) | circular(id: Text)

pub fn Problem.message(self) -> Text {
  match self {
    :no_places => "it lists no places"
    :duplicate(id) => "{id} is listed twice"
    :unknown_parent(id) => "the parent of {id} isn't listed"
    :circular(id) => "the parents of {id} go round in a circle"
  }
}

type Filled = Text where not it.is_empty(), "can't be blank"

data Row { id: Filled, name: Filled, level: Slug, parent: Text? }

Row is csv.Csv

// Reads a CSV file with the columns id, name, level and parent.
pub fn parse(text: Str) -> Geography {
  rows = csv.decode<Row>(text, ',', csv.RecordOptions { trim_cells: true })
  Geography(rows.map(row => Place {
    id: row.id,
    name: row.name,
    level: row.level,
    parent: row.parent,
  }))
}

// The places may come in any order. Those with the same parent keep the order that they came in.
pub fn Geography.new(listed: [Place]) -> Geography {
  if listed.is_empty() { fail Problem.no_places }
  var ids = Set<Text>()
  for place in listed {
    if ids.has(place.id) { fail Problem.duplicate(place.id) }
    ids.add(place.id)
  }

  for place in listed {
    if place.parent is some(parent) and not ids.has(parent) {
      fail Problem.unknown_parent(place.id)
    }
  }

  places = from_the_top_down(listed)
  var positions = Map<Text, Position>()
  for position, place in places { positions[place.id] = position }
  if listed.first_where(place => not positions.has(place.id)) is some(unreached) {
    fail Problem.circular(unreached.id)
  }

  var ends = List.filled_by(places.size, position => position + 1)
  for position, place in reverse places {
    parent = positions[place.parent else continue]
    ends[parent] = max(ends[parent], ends[position])
  }

  Geography { places, ends, positions }
}

// Orders the places depth first, and leaves out any that no top-level place leads to.
fn from_the_top_down(listed: [Place]) -> List<Place> {
  children = listed.group_by(place => place.parent)
  var ordered = List<Place>()
  var waiting = listed.filter(place => place.parent is none).reversed()
  while waiting.pop() is some(place) {
    if children.get(some(place.id)) is some(inside) { waiting.append(inside.reversed()) }
    ordered.push(place)
  }

  ordered
}

pub fn Geography.find(self, id: Str) -> Position? { try @positions.get(id) }

pub fn Geography.is_area(self, place: Position) -> Bool { @ends[place] == place + 1 }

// A place is within itself.
pub fn Geography.is_within(self, place: Position, region: Position) -> Bool {
  region <= place < @ends[region]
}

// Returns the region, and then every place inside it.
pub fn Geography.places_in(self, region: Position) -> List<Position> {
  List.filled_by(@ends[region] - region, offset => region + offset)
}

// Returns their ids.
pub fn Geography.areas_in(self, region: Position) -> List<Text> {
  @places_in(region).filter(place => @is_area(place)).map(area => @places[area].id)
}
