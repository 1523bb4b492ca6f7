const header = "contest,area,votes\n"

test "an area has its own row in each contest" {
  expected = parse(header + "mayor,n1,10\n judge , n1 , 0\n")
  expect expected.contests["mayor"]["n1"] == 10 and expected.contests["judge"]["n1"] == 0
}

test "a repeated row is refused, even if it agrees" {
  expect parse(header + "mayor,n1,10\nmayor, n1,10") fails Problem.repeated("mayor", "n1")
}

test "a count that's blank or out of range is refused" {
  count = each("", "-1", "n/a", "10000000000")
  expect parse(header + "mayor,n1,{count}") fails csv.RecordError { line: 2, .. }
}

expect parse(header) fails Problem.no_estimates
