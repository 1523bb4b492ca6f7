import ./feed
import ./samples { ballot, feed_file, riverton }

// Returns the lines of each of the mayor's tables, by its name.
fn tables_after(body: Str, places: Str = riverton) -> Map<Text, List<Text>> {
  city = geography.parse(places)
  var current = Election()
  _ = current.apply(city, "f", feed.parse(1, feed_file(1, body)))
  all = for_contest(city, current.contests["mayor"]) + [contests(city, current)]
  Map.of(all, table => (table.name, table.text.lines().map(line => "{line}")))
}

test "votes are totaled up the geography, and a place with no report is blank" {
  tables =
    tables_after("{ballot}; AREA|mayor|n1; VOTE|ng|20; VOTE|roy|10; AREA|mayor|n2; VOTE|roy|3")
  expect tables.keys()
    == ["candidates.csv", "map-city.csv", "map-district.csv", "map-ward.csv", "contests.csv"]
  expect tables["map-district.csv"][1..] == [
    "mayor,Mayor,north,North,2,2,100.00,leading,33,ng,Alice Ng,Green,60.61,7,21.21",
    "mayor,Mayor,south,South,0,1,0.00,waiting,,,,,,,",
  ]
  expect tables["contests.csv"][1..]
    == ["mayor,Mayor,city,Riverton,2,3,66.66,leading,33,ng,Alice Ng,Green,60.61,7,21.21"]
  expect tables["candidates.csv"].filter(line => not line.contains("district")) == [
    "place,level,candidate,name,party,votes,percent",
    "city,city,ng,Alice Ng,Green,20,60.61",
    "city,city,roy,Bo Roy,Blue,13,39.39",
    "n1,ward,ng,Alice Ng,Green,20,66.67",
    "n1,ward,roy,Bo Roy,Blue,10,33.33",
    "n2,ward,ng,Alice Ng,Green,0,0.00",
    "n2,ward,roy,Bo Roy,Blue,3,100.00",
    "s1,ward,ng,Alice Ng,Green,,",
    "s1,ward,roy,Bo Roy,Blue,,",
  ]
}

test "a tie, a count of zero and no report can be told apart" {
  tables = tables_after("{ballot}; AREA|mayor|n1; VOTE|ng|4; VOTE|roy|4; AREA|mayor|n2; VOTE|ng|0")
  expect tables["map-ward.csv"][1..] == [
    "mayor,Mayor,n1,North 1,1,1,100.00,tied,8,,,,,,",
    "mayor,Mayor,n2,North 2,1,1,100.00,no_votes,0,,,,,,",
    "mayor,Mayor,s1,South 1,0,1,0.00,waiting,,,,,,,",
  ]
}

test "a contest's tables cover only its own region" {
  tables = tables_after("CONTEST|mayor|Mayor|south")
  expect not tables.has("map-city.csv")
  expect tables["map-ward.csv"][1..] == ["mayor,Mayor,s1,South 1,0,1,0.00,waiting,,,,,,,"]
}

test "an id keeps its leading zero, and a name can't run as a formula" {
  tables = tables_after(
    "CONTEST|mayor|Mayor|01001; CANDIDATE|mayor|007|=1+1|Left, Right",
    places: "id,name,level,parent\n01001,Autauga,county,",
  )

  expect csv.rows(tables["candidates.csv"][1], ',')[0]
    == ["01001", "county", "007", "'=1+1", "Left, Right", "", ""]
}

test "an alert is one row" {
  raised = Alert { file: "2.txt", kind: :withdrawn, contest: "mayor", area: "n1", before: 15 }
  expect alerts([raised]).text
    == "file,kind,contest,area,candidate,before,after,detail\n2.txt,withdrawn,mayor,n1,,15,,\n"
}
