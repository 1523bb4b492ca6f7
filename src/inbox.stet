// Folds the folder of numbered files into an election. Every run starts again from file 1, so the
// order in which the files arrived makes no difference.
import io
import sha256
import ./alert { Alert }
import ./election { Election }
import ./feed { Entry, Refusal }
import ./geography { Geography }

// The number of the file that each area's latest report came in, by contest and then by area.
pub type Sources = Map<Text, Map<Text, Int>>

// The SHA-256 of a file's bytes.
pub type Digest = [u8; 32]

pub data AppliedFile { name: Text, digest: Digest }

pub data Night {
  election: Election,
  alerts: List<Alert> = [],
  applied: Map<Int, AppliedFile> = Map(),  // by number
  sources: Sources = Map(),
  held_back: Map<Int, Int> = Map(),  // how many files have each number that's above --through
}

// Holds back the files whose numbers are above `through`. Any other that can't be read fails the
// run, since that's a fault of this machine and not of the feed.
pub fn read(folder: Path, geography: Geography, through: Int) -> Night {
  // Only a file that's numbered up to `through` is opened, so no other can change a figure.
  claim before read_file(_, name) { file_number(name) is some(number) and number <= through }
  claim never uses files except [io.list, read_file]

  // Nothing above `through` is applied, and nothing else is held back.
  claim if succeeds {
    every number, _ in result.applied { number <= through }
  }

  claim if succeeds {
    every number, _ in result.held_back { number > through }
  }

  var night = Night { election: Election() }
  var numbered = List<(Int, Text)>()
  for entry in io.list(folder) {
    invariant every file in numbered { file_number(file.1) == file.0 and file.0 <= through }

    if entry.name.starts_with(".") { continue }
    if entry.stat.kind is :file and file_number(entry.name) is some(number) {
      if number <= through {
        numbered.push((number, entry.name))
      } else {
        night.held_back.increment(number)
      }
    } else {
      night.raise(entry.name, :file_ignored, "it isn't a plain file with a name such as 0001.txt")
    }
  }

  var last = 0
  for number, files in numbered.sorted().group_by(file => file.0) {
    invariant every applied, _ in night.applied { applied <= through }

    if gap_between(last, number) is some(gap) { night.raise("", :file_missing, gap) }
    last = number
    for (_, name) in files {
      if files.size > 1 {
        night.raise(name, :file_refused, "another file also has the number {number}")
      } else {
        night.receive(geography, number, name, read_file(folder, name))
      }
    }
  }

  // A file that's held back still shows that those before it were sent.
  if not night.held_back.is_empty() and gap_between(last, through + 1) is some(gap) {
    night.raise("", :file_missing, gap)
  }

  night
}

fn read_file(folder: Path, name: Str) -> List<u8> { io.read("{folder}/{name}") }

pub fn file_number(name: Str) -> Int? { parse_number(try name.strip_suffix(".txt")) }

pub fn parse_number(digits: Str) -> Int? {
  number = try digits.parse_digits(10)
  if number >= 1 { number } else { none }
}

// Says what's wrong with a file that wasn't applied.
pub fn Night.problem_with(self, number: Int) -> Text {
  raised = @alerts.last_where(each => file_number(each.file) == number) else return "it's missing"
  fate = if raised.kind is :file_ignored { "ignored" } else { "refused" }
  "{raised.file} is {fate}: {raised.detail}"
}

fn gap_between(last: Int, next: Int) -> Text? {
  match next - last {
    1 => none
    2 => "file {last + 1} hasn't arrived"
    else => "files {last + 1} to {next - 1} haven't arrived"
  }
}

fn Night.receive(edit self, geography: Geography, number: Int, name: Str, contents: [u8]) {
  require not @applied.has(number)

  // A file is either applied, or else changes nothing and raises an alert.
  claim @applied.size == old @applied.size + 1
    or (identical(@election, old @election)
      and @alerts.size == old @alerts.size + 1
      and @alerts.last() is some(raised)
      and raised.kind is :file_refused
      and raised.file == name)

  // It's applied exactly when its lines are sound and its entries fit the night so far.
  claim (@applied.size == old @applied.size + 1)
    == (feed.parse(number, contents) returns entries
      and (old @election).can_take(geography, entries))

  // The night keeps what an applied file says, and gains no alert that isn't true of that file.
  claim if @applied.size > old @applied.size {
    feed.parse(number, contents) returns entries
      and @election.follows_from(old @election, entries)
      and every raised in @alerts[old @alerts.size..] {
        raised.file == name and election.matches_reports(raised, old @election, @election)
      }
  }

  // Just an applied file is recorded, with its own name and bytes.
  claim @applied.has(number) == (@applied.size > old @applied.size)
  claim if @applied.get(number) is some(file) {
    file.name == name and file.digest == sha256.sha256(contents)
  }

  claim every other: Int {
    other == number or @applied.get(other) == (old @applied).get(other)
  }

  // No alert is lost on the way to the night's list.
  claim (old @alerts).is_prefix_of(@alerts)
    and election.warns_of_every_fall(@alerts[old @alerts.size..], old @election, @election)
    and election.warns_of_every_reopening(@alerts[old @alerts.size..], old @election, @election)

  {
    entries = feed.parse(number, contents)
    @alerts.append(@election.apply(geography, name, entries))
    add_sources(edit @sources, number, entries)
    @applied[number] = AppliedFile { name, digest: sha256.sha256(contents) }
  } catch Refusal(refusal) {
    @raise(name, :file_refused, refusal.message())
  }
}

fn add_sources(edit sources: Sources, number: Int, entries: [Entry]) {
  for entry in entries {
    :report(area, _) = entry.change else continue
    sources.get_or_insert(entry.contest, Map())[area] = number
  }
}

fn Night.raise(edit self, file: Str, kind: alert.Kind, detail: Str) {
  @alerts.push(Alert { file, kind, detail })
}
