import ./samples { ballot, feed_file, riverton }

fn Election.receive(edit self, body: Str) -> List<Alert> {
  @apply(geography.parse(riverton), "f", feed.parse(1, feed_file(1, body)))
}

// North 1 has reported 10 for Ng and 5 for Roy.
fn started() -> Election {
  var election = Election()
  _ = election.receive("{ballot}; AREA|mayor|n1; VOTE|ng|10; VOTE|roy|5")
  election
}

fn fell(candidate: Str, before: Int, after: Int) -> Alert {
  Alert { file: "f", kind: :count_fell, contest: "mayor", area: "n1", candidate, before, after }
}

test "a correction replaces an area's figures, and raises an alert for each count that fell" {
  var election = started()
  expect election.receive("AREA|mayor|n1; VOTE|ng|10; VOTE|roy|6").is_empty()
  expect election.receive("AREA|mayor|n1; VOTE|ng|9; VOTE|roy|60") == [fell("ng", 10, 9)]
  expect election.receive("AREA|mayor|n1; VOTE|ng|8") == [fell("ng", 9, 8), fell("roy", 60, 0)]
  expect election.contests["mayor"].reports["n1"].figures == Map.of_pairs([("ng", 8)])
}

test "a correction replaces the ballots left, whose falling raises no alert" {
  var election = started()
  for field, left in Map<Text, Int?>.of_pairs([("|90", 90), ("|0", 0), ("", none)]) {
    expect election.receive("AREA|mayor|n2{field}; VOTE|ng|1").is_empty()
    expect election.contests["mayor"].reports["n2"].left == left
  }
}

const reopened = Alert { file: "f", kind: :reopened, contest: "mayor", area: "n1" }

test "a partial report that replaces a final one reopens its area, as well as any fall" {
  var election = started()
  expect election.receive("AREA|mayor|n1|1; VOTE|ng|10; VOTE|roy|5") == [reopened]
  expect election.receive("AREA|mayor|n1|7; VOTE|ng|10; VOTE|roy|5").is_empty()
  expect election.receive("AREA|mayor|n1|0; VOTE|ng|10; VOTE|roy|5").is_empty()
  expect election.receive("AREA|mayor|n1; VOTE|ng|0")
    == [fell("ng", 10, 0), fell("roy", 5, 0), reopened]
}

test "a partial report after a withdrawal reopens nothing" {
  var election = started()
  _ = election.receive("WITHDRAW|mayor|n1")
  expect election.receive("AREA|mayor|n1|1; VOTE|ng|1").is_empty()
}

test "a withdrawn area hasn't reported, until it reports again" {
  var election = started()
  withdrawn = Alert { file: "f", kind: :withdrawn, contest: "mayor", area: "n1", before: 15 }
  expect election.receive("WITHDRAW|mayor|n1") == [withdrawn]
  expect election.contests["mayor"].reports.is_empty()
  expect election.receive("WITHDRAW|mayor|n1")
    == [Alert { ..withdrawn, kind: :nothing_to_withdraw, before: none }]
  expect election.receive("AREA|mayor|n1; VOTE|ng|1").is_empty()
  expect election.contests["mayor"].reports.has("n1")
}

test "a placeholder is a report when it replaces one, is replaced or is withdrawn" {
  placeholder = "AREA|mayor|n1{each("", "|7")}; VOTE|ng|0"
  var election = started()
  expect election.receive(placeholder) == [fell("ng", 10, 0), fell("roy", 5, 0), reopened]
  expect election.receive("AREA|mayor|n1|0; VOTE|ng|0").is_empty()
  expect election.receive(placeholder) == [reopened]
  expect election.receive("WITHDRAW|mayor|n1")
    == [Alert { file: "f", kind: :withdrawn, contest: "mayor", area: "n1", before: 0 }]
}

test "declaring a contest or a candidate again corrects the names, and keeps the votes" {
  var election = started()
  _ = election.receive("CONTEST|mayor|Lord Mayor|city; CANDIDATE|mayor|ng|Alys Ng|Red")
  mayor = election.contests["mayor"]
  expect mayor.name == "Lord Mayor" and mayor.candidates.keys() == ["ng", "roy"]
  expect mayor.candidates["ng"] == Candidate { name: "Alys Ng", party: "Red" }
  expect mayor.reports == started().contests["mayor"].reports
}

table Mistake   | lines: Str                                | reason: Str {
  contest       | "WITHDRAW|judge|n1"                       | "no CONTEST line has declared judge"
  candidate     | "AREA|mayor|n2; VOTE|li|1"                | "no CANDIDATE line has declared li"
  borrowed      | "CONTEST|c|C|north; AREA|c|n1; VOTE|ng|1" | "no CANDIDATE line has declared ng"
  region        | "CONTEST|c|C|west"                        | "west isn't in the geography"
  area          | "AREA|mayor|w1; VOTE|ng|1"                | "w1 isn't in the geography"
  whole_region  | "AREA|mayor|north; VOTE|ng|1"             | "north is a region, and not an area"
  outside       | "CONTEST|c|C|north; WITHDRAW|c|s1"        | "s1 is outside c"
  moved         | "CONTEST|mayor|Mayor|north"               | "mayor is already held in city"
  moved_at_once | "CONTEST|c|C|n1; CONTEST|c|C|n2"          | "c is already held in n1"
  twice         | "WITHDRAW|mayor|n1"                       | "n1 appears twice"
}

test "one mistake refuses the whole file, even the lines before it" {
  mistake = each(Mistake.all)
  var election = started()
  _ = election.receive("AREA|mayor|n1; VOTE|ng|99; {mistake.lines}") catch Refusal(refusal) {
    expect refusal.reason == mistake.reason and election == started()
    return
  }

  panic("the file was accepted")
}
