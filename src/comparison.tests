import ./votes { Report }

fn candidates() -> Map<Text, Candidate> {
  Map.of_pairs([
    ("ng", Candidate { name: "Ng", party: "Green" }),
    ("li", Candidate { name: "Li", party: "Green" }),
    ("roy", Candidate { name: "Roy", party: "New" }),
  ])
}

fn compared(areas: [Text]) -> Comparison? {
  current: Reports = Map.of_pairs([
    ("both", Report { figures: Map.of_pairs([("ng", 40), ("li", 20), ("roy", 40)]) }),
    ("new", Report { figures: Map.of_pairs([("roy", 5000)]) }),
    ("empty", Report { figures: Map.of_pairs([("ng", 0)]) }),
    ("nobody voted", Report { figures: Map.of_pairs([("ng", 0)]), left: 0 }),
    ("counting", Report { figures: Map.of_pairs([("ng", 9)]), left: 1 }),
    ("empty last time", Report { figures: Map.of_pairs([("ng", 9)]) }),
  ])

  past_reports: Reports = Map.of_pairs([
    ("both", Report { figures: Map.of_pairs([("Green", 100), ("Gone", 100)]) }),
    ("waiting", Report { figures: Map.of_pairs([("Green", 7000)]) }),
    ("empty", Report { figures: Map.of_pairs([("Green", 3)]) }),
    ("nobody voted", Report { figures: Map.of_pairs([("Green", 3)]) }),
    ("counting", Report { figures: Map.of_pairs([("Green", 3)]) }),
    ("empty last time", Report { figures: Map.of_pairs([("Green", 0)]) }),
  ])

  compare(current, past_reports, areas)
}

test "an area that's only in one election counts on neither side" {
  both = compared(["waiting", "both", "new"]) else panic("one area is in both")
  expect both.areas == ["both"]
  expect both.for_party("Green", candidates())
    == PartyChange { votes: 60, previous_votes: 100, percent: 60.00, previous_percent: 50.00 }
  expect both.for_party("Green", candidates()).points() == 10.00
  expect both.for_party("New", candidates()).points() == 40.00
  expect both.for_party("Gone", candidates()).points() == -50.00
  expect compared(["waiting", "new"]) is none
}

test "an area that's partial, or has no votes in either election, counts on neither side" {
  area = each("counting", "empty", "nobody voted", "empty last time")
  expect compared([area]) is none and compared([area, "both"]) == compared(["both"])
}
