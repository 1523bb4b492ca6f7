// Reads one numbered file of the feed, and verifies its trailer. README.md describes the lines.
import ./slug { Slug, is_slug }
import ./votes { Count, Report, parse_count }

part feed_rules, proofs/feed

pub data Candidate { name: Text, party: Text }  // The party is empty for an independent.

pub type Change =
  | contest(name: Text, region: Text)
  | candidate(id: Text, Candidate)
  | report(area: Text, Report)
  | withdraw(area: Text)

// One thing that a file says about a contest. A report is an AREA line with its VOTE lines.
pub data Entry { line: Int, contest: Slug, change: Change }

// Why a whole file can't be used.
pub data Refusal { line: Int?, reason: Text }

pub fn Refusal.message(self) -> Text {
  if @line is some(line) { "line {line}: {@reason}" } else { @reason }
}

// A line that isn't blank, with its number in the file.
data Line { number: Int, text: Str }

data Trailer { lines: Int, ballots: Int }  // Its ballots are the votes and those left to count.

pub fn parse(file_number: Int, contents: [u8]) -> List<Entry> {
  claim succeeds == (contents.utf8() is some(text) and is_sound(file_number, filled_lines(text)))

  // The counts that we go on to use add up to the trailer's, so none was lost or doubled on the
  // way.
  claim if succeeds and contents.utf8() is some(text) {
    agrees_with_trailer(filled_lines(text), result.sum(entry => ballots_in(entry)))
  }

  text = contents.utf8() else fail Refusal { line: none, reason: "it isn't UTF-8" }
  lines = filled_lines(text)
  [first, .., last] = lines else fail Refusal { line: none, reason: "it's empty or cut short" }
  check_header(first, file_number)
  trailer = parse_trailer(last)
  body = lines[1..lines.size - 1]
  entries = parse_body(body)
  if trailer_mismatch(trailer, body.size, entries) is some(reason) { fail last.refusal(reason) }
  entries
}

fn filled_lines(text: Str) -> List<Line> {
  claim result.map(line => line.text)
    == text.trim_prefix("\u{feff}").lines().filter(line => not line.is_blank())

  var lines = List<Line>()
  for index, line in text.trim_prefix("\u{feff}").lines() {
    if not line.is_blank() { lines.push(Line { number: index + 1, text: line }) }
  }

  lines
}

fn Line.fields(self) -> List<Str> {
  claim result.size == @text.parts('|').size
  claim every at, field in result { field.bytes == @field(at) }

  @text.split('|').map(field => field.trim())
}

fn Line.refusal(self, reason: Str) -> Refusal { Refusal { line: @number, reason } }

fn check_header(line: Line, file_number: Int) {
  ["FILE", number] = line.fields() else fail line.refusal("expected FILE|number")
  if number.parse_digits(10) != file_number {
    fail line.refusal("it calls itself file {number}, but is named as file {file_number}")
  }
}

fn parse_trailer(line: Line) -> Trailer {
  missing = line.refusal("expected END|lines|votes as the last line, so it may be cut short")
  ["END", lines, ballots] = line.fields() else fail missing
  Trailer {
    lines: lines.parse_digits(10) else fail missing,
    ballots: ballots.parse_digits(10) else fail missing,
  }
}

fn trailer_mismatch(trailer: Trailer, lines: Int, entries: [Entry]) -> Text? {
  claim (result is none)
    == (trailer.lines == lines and trailer.ballots == entries.sum(entry => ballots_in(entry)))

  ballots = entries.sum(entry => entry.ballots())
  if trailer.lines != lines {
    "the trailer counts {trailer.lines} lines, but there are {lines}"
  } else if trailer.ballots != ballots {
    left = entries.sum(entry => entry.left())
    note = if left > 0 { ", including {left} left to count" } else { "" }
    "the trailer counts {trailer.ballots} votes, but there are {ballots}{note}"
  } else {
    none
  }
}

// What the entry adds to the trailer's sum.
fn Entry.ballots(self) -> Int {
  claim result == ballots_in(self)

  if @change is :report(_, report) { report.total() + @left() } else { 0 }
}

fn Entry.left(self) -> Int {
  if @change is :report(_, report) { report.left else 0 } else { 0 }
}

fn parse_body(lines: [Line]) -> List<Entry> {
  claim succeeds == is_well_formed(lines)
  claim if succeeds {
    result.sum(entry => ballots_in(entry)) == lines.sum(line => line.count())
  }

  var entries = List<Entry>()
  for at, line in lines {
    invariant every i in 0..at { lines[i].may_follow(lines[..i]) }
    invariant are_read_from(entries, lines[..at])

    match line.fields() {
      ["VOTE", candidate, digits] =>
        add_vote(edit entries, line, candidate, read_count(line, digits))
      else => entries.push(parse_entry(line))
    }
  }

  // Taking such a report would show zero votes for an area that has given no figures.
  for entry in entries {
    if entry.change is :report(area, report) and report.figures.is_empty() {
      fail Refusal { line: entry.line, reason: "{area} has no VOTE lines" }
    }
  }

  entries
}

fn read_count(line: Line, digits: Str) -> Count {
  parse_count(digits)
    else fail line.refusal("expected a count of up to ten digits, but got \"{digits}\"")
}

fn add_vote(edit entries: List<Entry>, line: Line, candidate: Str, count: Count) {
  misplaced = line.refusal("a VOTE line has to follow its AREA line")
  edit entry = entries.last() else fail misplaced
  if edit entry.change is :report(area, report) {
    if report.figures.has(candidate) { fail line.refusal("{area} has two counts for {candidate}") }
    report.figures[candidate] = count
  } else {
    fail misplaced
  }
}

fn parse_entry(line: Line) -> Entry {
  claim succeeds == line.begins_an_entry()
  claim if succeeds { (result.change is :report(_, _)) == line.is_area() }

  claim if succeeds and result.change is :report(_, report) {
    report.figures.size == 0
      and (report.left is none) == line.has_layout("AREA", 3)
      and (report.left else 0) == line.count()
  }

  fields = line.fields()
  change: Change = match fields {
    ["CONTEST", _, name, region] if name != "" => :contest(name, region)
    ["CANDIDATE", _, id, name, party] if id != "" and name != "" => {
      :candidate(id, Candidate { name, party })
    }
    ["AREA", _, area] => :report(area, Report {})
    ["AREA", _, area, left] => :report(area, Report { left: read_count(line, left) })
    ["WITHDRAW", _, area] => :withdraw(area)
    else => fail line.refusal(expected_layout(fields[0]))
  }

  contest = fields[1]
  if not is_slug(contest) {
    fail line.refusal("a contest's id must be 1 to 100 of a-z, 0-9, - and _")
  }

  Entry { line: line.number, contest, change }
}

table expected_layout(kind: Str) -> Str {
  "CONTEST"   => "expected CONTEST|id|name|region"
  "CANDIDATE" => "expected CANDIDATE|contest|id|name|party"
  "AREA"      => "expected AREA|contest|area or AREA|contest|area|left"
  "VOTE"      => "expected VOTE|candidate|count"
  "WITHDRAW"  => "expected WITHDRAW|contest|area"
  else        => "expected a CONTEST, CANDIDATE, AREA, VOTE or WITHDRAW line"
}
