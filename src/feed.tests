const sample = """
  FILE|7
  CONTEST|mayor|Mayor|city
  CANDIDATE|mayor|ng|Zoë Ng|Green
  CANDIDATE|mayor|roy|Bo Roy|
  AREA|mayor|n1
  VOTE|ng|120
  VOTE|roy|85
  WITHDRAW|mayor|n2
  END|7|205
  """

fn refusal_of(text: [u8]) -> Text {
  _ = parse(7, text) catch refusal { return refusal.message() }
  "accepted"
}

test "each kind of line is read" {
  expect parse(7, sample) == [
    Entry { line: 2, contest: "mayor", change: :contest("Mayor", "city") },
    Entry {
      line: 3,
      contest: "mayor",
      change: :candidate("ng", Candidate { name: "Zoë Ng", party: "Green" }),
    },
    Entry {
      line: 4,
      contest: "mayor",
      change: :candidate("roy", Candidate { name: "Bo Roy", party: "" }),
    },
    Entry {
      line: 5,
      contest: "mayor",
      change: :report("n1", Report { figures: Map.of_pairs([("ng", 120), ("roy", 85)]) }),
    },
    Entry { line: 8, contest: "mayor", change: :withdraw("n2") },
  ]
}

test "CR LF, a byte-order mark, spaces around fields and blank lines make no difference" {
  untidy = "\u{feff}" + sample.replace("\n", "\r\n").replace("|", " | ") + "\r\n\r\n"
  expect parse(7, untidy) == parse(7, sample)
  expect parse(7, "\nFILE|007\n \nEND|0|0\n").is_empty()
}

test "a file that's cut short anywhere is refused" {
  expect parse(7, sample.bytes[..each(0..sample.size)]) fails Refusal { .. }
}

test "a file that has lost or repeated any line is refused" {
  var lines = sample.lines()
  at = each(0..lines.size)
  if each(true, false) { _ = lines.remove(at) } else { lines.insert(at, lines[at]) }
  expect parse(7, lines.join("\n")) fails Refusal { .. }
}

table Damage   | from: Str     | to: Str      | message: Str {
  other_number | "FILE|7"      | "FILE|8"     | "line 1: it calls itself file 8, but is named as file 7"
  no_header    | "FILE|7\n"    | ""           | "line 1: expected FILE|number"
  line_count   | "END|7"       | "END|6"      | "line 9: the trailer counts 6 lines, but there are 7"
  vote_sum     | "120"         | "121"        | "line 9: the trailer counts 205 votes, but there are 206"
  blank_count  | "|85"         | "|"          | "line 7: expected a count of up to ten digits, but got \"\""
  two_counts   | "VOTE|roy"    | "VOTE|ng"    | "line 7: n1 has two counts for ng"
  stray_vote   | "AREA|"       | "WITHDRAW|"  | "line 6: a VOTE line has to follow its AREA line"
  no_votes     | "WITHDRAW|"   | "AREA|"      | "line 8: n2 has no VOTE lines"
  no_name      | "Bo Roy"      | ""           | "line 4: expected CANDIDATE|contest|id|name|party"
  extra_field  | "|120"        | "|1|20"      | "line 6: expected VOTE|candidate|count"
  unsafe_id    | "mayor|Mayor" | "../x|Mayor" | "line 2: a contest's id must be 1 to 100 of a-z, 0-9, - and _"
  unknown_kind | "WITHDRAW"    | "RETRACT"    | "line 8: expected a CONTEST, CANDIDATE, AREA, VOTE or WITHDRAW line"
}

test "a refusal says where and why" {
  damage = each(Damage.all)
  expect refusal_of(sample.replace(damage.from, damage.to)) == damage.message
}

fn with_left(left: Str, sum: Int) -> Text {
  sample.replace("|n1", "|n1|{left}").replace("|205", "|{sum}")
}

test "the ballots left are read, and are part of the trailer's sum" {
  left = each(0, 40, 9_999_999_999)
  expect parse(7, with_left(" {left} ", 205 + left))[3].change is :report("n1", report)
    and report.left == left
    and report.total() == 205
}

expect refusal_of(with_left("40", 205))
  == "line 9: the trailer counts 205 votes, but there are 245, including 40 left to count"

expect refusal_of(with_left("4|0", 209))
  == "line 5: expected AREA|contest|area or AREA|contest|area|left"

test "the ballots left have to be a count" {
  left = each("", "-1", "+1", "n/a", "10000000000")
  expect refusal_of(with_left(left, 205))
    == "line 5: expected a count of up to ten digits, but got \"{left}\""
}

expect refusal_of([0xff]) == "it isn't UTF-8"
expect refusal_of("") == "it's empty or cut short"

test "a damaged byte never changes the sum of the votes" (position: u16, byte: u8) {
  var damaged = copy sample.bytes
  damaged[Int(position) % sample.size] = byte
  entries = parse(7, damaged) catch _ { return }
  expect entries.sum(entry => entry.ballots()) == 205
}
