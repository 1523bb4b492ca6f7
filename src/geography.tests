import csv

const header = "id,name,level,parent\n"

fn area_ids(geography: Geography, id: Str) -> Text {
  region = geography.find(id) else panic("the test lists it")
  geography.areas_in(region).join(" ")
}

test "a region holds the areas below it, at any depth and in any order" {
  geography = parse(
    header + """
      n2,North 2,ward,north
      south,South,district,city
      n1,North 1,ward,north
      city,"Riverton, City of",city,
      s1, South 1 ,ward, south
      north,North,district,city
      postal,Postal votes,ward,city
      isle,The Isle,city,
      """
  )

  expect geography.places.map(place => place.id).join(" ")
    == "city south s1 north n2 n1 postal isle"
  expect area_ids(geography, "city") == "s1 n2 n1 postal"
  expect area_ids(geography, "north") == "n2 n1"
  expect area_ids(geography, "n1") == "n1"
  expect area_ids(geography, "isle") == "isle"
  expect geography.find("west") is none
}

test "a geography that isn't a tree is refused" {
  expect parse(header) fails Problem.no_places
  expect parse(header + "a,A,x,\na,B,x,") fails Problem.duplicate("a")
  expect parse(header + "a,A,x,b") fails Problem.unknown_parent("a")
  expect parse(header + "a,A,x,a") fails Problem.circular("a")
  expect parse(header + "top,T,x,\na,A,x,b\nb,B,x,a") fails Problem.circular("a")
}

test "a row needs an id, a name, and a level that can name a file" {
  expect parse(header + each(",A,x,", "a, ,x,", "a,A,../x,")) fails csv.RecordError { line: 2, .. }
}

test "a place is within just those that its parents lead to" (picks: List<u8>, is_reversed: Bool) {
  // Each place's parent is an earlier place, or none if it picks itself.
  parents = List.filled_by(min(picks.size, 20), at => Int(picks[at]) % (at + 1))
  if parents.is_empty() { return }
  var listed = List.filled_by(parents.size, at => Place {
    id: "{at}",
    name: "{at}",
    level: "x",
    parent: if parents[at] == at { none } else { "{parents[at]}" },
  })

  if is_reversed { listed.reverse() }
  geography = Geography(listed)
  for inner in 0..parents.size {
    var above = Set.of([inner]), at = inner
    while parents[at] != at {
      at = parents[at]
      above.add(at)
    }

    place = geography.find("{inner}") else panic("it's listed")
    is_area = not listed.any(other => other.parent == "{inner}")
    for outer in 0..parents.size {
      region = geography.find("{outer}") else panic("it's listed")
      expect geography.is_within(place, region) == above.has(outer)
      expect geography.areas_in(region).count(area => area == "{inner}")
        == if is_area and above.has(outer) { 1 } else { 0 }
    }
  }
}
