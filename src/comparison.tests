import ./votes { Report }

fn candidates() -> Map<Text, Candidate> {
  Map.of_pairs([
    ("ng", Candidate { name: "Ng", party: "Green" }),
    ("li", Candidate { name: "Li", party: "Green" }),
    ("roy", Candidate { name: "Roy", party: "New" }),
  ])
}

fn compared(areas: [Text]) -> Comparison? {
  current: Reports = Map.of_pairs([
    ("both", Report { figures: Map.of_pairs([("ng", 40), ("li", 20), ("roy", 40)]) }),
    ("new", Report { figures: Map.of_pairs([("roy", 5000)]) }),
    ("empty", Report { figures: Map.of_pairs([("ng", 0)]) }),
  ])

  previous: Reports = Map.of_pairs([
    ("both", Report { figures: Map.of_pairs([("Green", 100), ("Gone", 100)]) }),
    ("waiting", Report { figures: Map.of_pairs([("Green", 7000)]) }),
    ("empty", Report { figures: Map.of_pairs([("Green", 3)]) }),
  ])

  compare(current, previous, areas)
}

test "an area that's only in one election counts on neither side" {
  both = compared(["waiting", "both", "new"]) else panic("one area is in both")
  expect both.areas == ["both"]
  expect both.for_party("Green", candidates())
    == PartyChange { votes: 60, previous_votes: 100, percent: 60.00, previous_percent: 50.00 }
  expect both.for_party("Green", candidates()).points() == 10.00
  expect both.for_party("New", candidates()).points() == 40.00
  expect both.for_party("Gone", candidates()).points() == -50.00
  expect compared(["waiting", "new"]) is none
}

test "there's no change in share if a side has no votes" {
  both = compared(["empty"]) else panic("it's in both")
  expect both.for_party("Green", candidates()).points() is none
}
