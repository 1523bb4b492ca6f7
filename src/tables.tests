import ./feed
import ./samples { ballot, feed_file, riverton, unquoted_rows }

// Returns the lines of each of the mayor's tables, by its name.
fn tables_after(
  body: Str,
  places: Str = riverton,
  last_time: Str = "",
  estimates: Str = "",
) -> Map<Text, List<Text>> {
  var background = Background { geography: geography.parse(places) }
  if not last_time.is_empty() {
    background.previous = previous.parse("contest,area,party,votes\n{last_time}")
  }

  if not estimates.is_empty() {
    background.expected = expected.parse("contest,area,votes\n{estimates}")
  }

  var current = Election()
  _ = current.apply(background.geography, "f", feed.parse(1, feed_file(1, body)))
  all = for_contest(background, current.contests["mayor"])
    + [contests(standings_of(background, current))]
  Map.of(all, table => (table.name, unquoted_rows(table.text)))
}

test "votes are totaled up the geography, and a place with no report is blank" {
  tables =
    tables_after("{ballot}; AREA|mayor|n1; VOTE|ng|20; VOTE|roy|10; AREA|mayor|n2; VOTE|roy|3")
  expect tables.keys()
    == ["candidates.csv", "map-city.csv", "map-district.csv", "map-ward.csv", "contests.csv"]
  expect tables["map-district.csv"][1..] == [
    "mayor,Mayor,north,North,2,2,100.00,leading,33,ng,Alice Ng,Green,60.61,7,21.21,0,,0,0,100.00,final",
    "mayor,Mayor,south,South,0,1,0.00,waiting,,,,,,,,0,,0,,,unknown",
  ]
  expect tables["contests.csv"][1..] == [
    "mayor,Mayor,city,Riverton,2,3,66.66,leading,33,ng,Alice Ng,Green,60.61,7,21.21,0,,0,,,unknown",
  ]
  expect tables["candidates.csv"].filter(line => not line.contains("district")) == [
    "place,level,candidate,name,party,votes,percent",
    "city,city,ng,Alice Ng,Green,20,60.61",
    "city,city,roy,Bo Roy,Blue,13,39.39",
    "n1,ward,ng,Alice Ng,Green,20,66.67",
    "n1,ward,roy,Bo Roy,Blue,10,33.33",
    "n2,ward,ng,Alice Ng,Green,0,0.00",
    "n2,ward,roy,Bo Roy,Blue,3,100.00",
    "s1,ward,ng,Alice Ng,Green,,",
    "s1,ward,roy,Bo Roy,Blue,,",
  ]
}

test "a tie, a count of zero and no report can be told apart" {
  tables =
    tables_after("{ballot}; AREA|mayor|n1; VOTE|ng|4; VOTE|roy|4; AREA|mayor|n2|0; VOTE|ng|0")
  expect tables["map-ward.csv"][1..] == [
    "mayor,Mayor,n1,North 1,1,1,100.00,tied,8,,,,,,,0,,0,0,100.00,final",
    "mayor,Mayor,n2,North 2,1,1,100.00,no_votes,0,,,,,,,0,,0,0,,final",
    "mayor,Mayor,s1,South 1,0,1,0.00,waiting,,,,,,,,0,,0,,,unknown",
  ]
}

test "a contest's tables cover only its own region" {
  tables = tables_after("CONTEST|mayor|Mayor|south")
  expect not tables.has("map-city.csv")
  expect tables["map-ward.csv"][1..]
    == ["mayor,Mayor,s1,South 1,0,1,0.00,waiting,,,,,,,,0,,0,,,unknown"]
}

test "an id keeps its leading zero, and a name can't run as a formula" {
  tables = tables_after(
    "CONTEST|mayor|Mayor|01001; CANDIDATE|mayor|007|=1+1|Left, Right",
    places: "id,name,level,parent\n01001,Autauga,county,",
  )

  expect tables["candidates.csv"][1] == "01001,county,007,'=1+1,Left, Right,,"
}

test "an alert is one row" {
  raised = Alert { file: "2.txt", kind: :withdrawn, contest: "mayor", area: "n1", before: 15 }
  expect alerts([raised]).text
    == "file,kind,contest,area,candidate,before,after,detail\n2.txt,withdrawn,mayor,n1,,15,,\n"
}

test "change covers only the areas in both elections, while the totals cover every report" {
  tables = tables_after(
    "{ballot}; AREA|mayor|n1; VOTE|ng|60; VOTE|roy|40; AREA|mayor|n2; VOTE|roy|900",
    last_time: "mayor,n1,Green,20\nmayor,n1,Blue,25\nmayor,n1,Gone,5\nmayor,s1,Green,7000",
  )

  expect tables["change.csv"].filter(line => not line.starts_with("n")) == [
    "place,level,party,areas_compared,votes,previous_votes,percent,previous_percent,change_points",
    "city,city,Green,1,60,20,60.00,40.00,20.00",
    "city,city,Blue,1,40,25,40.00,50.00,-10.00",
    "city,city,Gone,1,0,5,0.00,10.00,-10.00",
    "south,district,Green,0,,,,,",
    "south,district,Blue,0,,,,,",
    "s1,ward,Green,0,,,,,",
    "s1,ward,Blue,0,,,,,",
  ]
  expect tables["contests.csv"][1]
    == "mayor,Mayor,city,Riverton,2,3,66.66,leading,1000,roy,Bo Roy,Blue,94.00,880,88.00,1,-10.00,0,7000,12.50,open"
}

test "an independent who leads has no change" {
  tables = tables_after(
    "{ballot}; CANDIDATE|mayor|li|Li|; AREA|mayor|n1; VOTE|li|9",
    last_time: "mayor,n1,,5\nmayor,n1,Blue,5",
  )

  expect tables["contests.csv"][1].ends_with("li,Li,,100.00,9,100.00,1,,0,,,unknown")
}

const green_leads = "{ballot}; AREA|mayor|n1; VOTE|ng|60; VOTE|roy|40"

test "a party with no row last time has no change, and keeps its other cells" {
  tables = tables_after(green_leads, last_time: "mayor,n1,green,45\nmayor,n1,Blue,55")
  expect tables["change.csv"][1..4] == [
    "city,city,Green,1,60,0,60.00,0.00,",
    "city,city,Blue,1,40,55,40.00,55.00,-15.00",
    "city,city,green,1,0,45,0.00,45.00,-45.00",
  ]
  expect tables["contests.csv"][1].ends_with("Green,60.00,20,20.00,1,,0,,,unknown")
}

test "any row gives a party its change from zero, even one that isn't compared" {
  row = each("n1,Green,0", "s1,Green,7", "abolished,Green,7")
  tables = tables_after(green_leads, last_time: "mayor,n1,Blue,55\nmayor,{row}")
  expect tables["change.csv"][1] == "city,city,Green,1,60,0,60.00,0.00,60.00"
  expect tables["contests.csv"][1].ends_with(",1,60.00,0,,,unknown")
}

test "independents have a change even if none stood last time" {
  tables = tables_after(
    "{ballot}; CANDIDATE|mayor|li|Li|; AREA|mayor|n1; VOTE|li|9",
    last_time: "mayor,n1,Blue,5",
  )

  expect tables["change.csv"][3] == "city,city,,1,9,0,100.00,0.00,100.00"
}

test "a partial report counts in the totals, but not in progress or change" {
  tables = tables_after(
    "{green_leads}; AREA|mayor|n2|0; VOTE|ng|0; AREA|mayor|s1|1; VOTE|roy|100",
    last_time: "mayor,n1,Green,45\nmayor,n1,Blue,55\nmayor,n2,Blue,9\nmayor,s1,Blue,9",
  )

  expect tables["contests.csv"][1]
    == "mayor,Mayor,city,Riverton,2,3,66.66,leading,200,roy,Bo Roy,Blue,70.00,80,40.00,1,-15.00,1,1,99.50,safe"
}

// South 1 has this report, estimate and total last time, and then its map row has this ending.
table Ward        | report: Str       | estimate: Str | last_time: Str | ending: Str {
  unheard_of      | ""                | ""            | ""             | "0,,,unknown"
  empty_last_time | ""                | ""            | "0"            | "0,,,unknown"
  as_last_time    | ""                | ""            | "80"           | "0,80,0.00,open"
  estimated       | ""                | "50"          | "80"           | "0,50,0.00,open"
  nobody_expected | ""                | "0"           | "80"           | "0,0,,open"
  placeholder     | "s1; VOTE|ng|0"   | "50"          | ""             | "0,50,0.00,open"
  nobody_voted    | "s1|0; VOTE|ng|0" | "50"          | ""             | "0,0,,final"
  none_counted    | "s1|7; VOTE|ng|0" | "50"          | ""             | "0,7,0.00,open"
  could_tie       | "s1|2; VOTE|ng|2" | "0"           | ""             | "1,2,50.00,open"
  out_of_reach    | "s1|1; VOTE|ng|2" | "50"          | ""             | "1,1,66.66,safe"
  all_counted     | "s1; VOTE|ng|2"   | "50"          | "80"           | "0,0,100.00,final"
}

fn line_for(start: Str, rest: Str) -> Text {
  if rest.is_empty() { "" } else { "{start}{rest}" }
}

test "the votes out come from the report, or else the estimate, or else last time" {
  ward = each(Ward.all)
  tables = tables_after(
    ballot + line_for("; AREA|mayor|", ward.report),
    last_time: line_for("mayor,s1,Green,", ward.last_time),
    estimates: line_for("mayor,s1,", ward.estimate),
  )

  expect tables["map-ward.csv"][0].ends_with(",areas_partial,votes_out,percent_counted,outlook")
  expect tables["map-ward.csv"][3].ends_with(",{ward.ending}")
}
