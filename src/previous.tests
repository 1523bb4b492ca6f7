import ./geography
import ./samples { riverton }

const header = "contest,area,party,votes\n"

test "a party's rows in an area are added together" {
  previous = parse(header + "mayor,n1,Green,10\nmayor, n1 ,,3\nmayor,n1,,4\njudge,n1,Green,1\n")
  expect previous.contests["mayor"].reports["n1"].figures == Map.of_pairs([("Green", 10), ("", 7)])
  expect previous.contests["judge"].reports["n1"].figures == Map.of_pairs([("Green", 1)])
}

test "a count that's blank or out of range is refused" {
  expect parse(
    header + "mayor,n1,Green,{each("", "-1", "n/a", "10000000000")}"
  ) fails csv.RecordError { line: 2, .. }
  expect parse(header + "mayor,n1,Green,9999999999\nmayor,n1,Green,1") fails Problem.too_many_votes(
    "n1"
  )
}

test "an abolished area and a region's own total don't match" {
  previous =
    parse(header + "mayor,n1,Green,1\nmayor,n9,Green,1\nmayor,north,Green,2\njudge,n9,Blue,1")
  expect unused_rows.unmatched_areas(previous.listed(), geography.parse(riverton))
    == ["n9", "north"]
}
