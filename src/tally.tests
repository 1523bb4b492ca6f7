import ./votes { Report }

fn reports() -> Reports {
  Map.of_pairs([
    ("a", Report { figures: Map.of_pairs([("ng", 10), ("roy", 5)]) }),
    ("b", Report { figures: Map.of_pairs([("roy", 5), ("li", 2)]) }),
    ("empty", Report { figures: Map.of_pairs([("ng", 0)]), left: 0 }),
    ("placeholder", Report { figures: Map.of_pairs([("ng", 0)]) }),
    ("none counted", Report { figures: Map.of_pairs([("ng", 0)]), left: 7 }),
  ])
}

fn lead_in(areas: [Text]) -> Lead? { (add_up(reports(), areas) else panic("one reported")).lead() }

test "a tally adds up the areas that have reported" {
  votes: Map<Text, Int> = Map.of_pairs([("ng", 10), ("roy", 10), ("li", 2)])
  expect add_up(reports(), ["a", "silent", "b"])
    == Tally { areas_final: 2, areas_partial: 0, total: 22, votes }
}

test "no report is different from a final report of no votes" {
  expect add_up(reports(), ["silent"]) is none and add_up(reports(), []) is none
  expect add_up(reports(), ["empty"]) is some(tally) and tally.total == 0
}

test "a placeholder is the same as no report" {
  area = each("placeholder", "none counted")
  expect add_up(reports(), [area]) is none
  other = each("b", "empty")
  expect add_up(reports(), [area, other]) == add_up(reports(), [other])
}

test "the margin is over the runner-up, and nobody leads a tie or an empty count" {
  expect lead_in(["a"]) == Lead { leader: "ng", margin: 5 }
  expect lead_in(["b", "empty"]) == Lead { leader: "roy", margin: 3 }
  expect lead_in(["a", "b"]) is none
  expect lead_in(["empty"]) is none
}
