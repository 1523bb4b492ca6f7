// Folds the folder of numbered files into an election. Every run starts again from file 1, so the
// order in which the files arrived makes no difference.
import io
import sha256
import ./alert { Alert }
import ./election { Election }
import ./feed { Entry, Refusal }
import ./geography { Geography }
import ./listing { Listing, file_number, is_above }

// The number of the file that each area's latest report came in, by contest and then by area.
pub type Sources = Map<Text, Map<Text, Int>>

// The SHA-256 of a file's bytes.
pub type Digest = [u8; 32]

pub data AppliedFile { name: Text, digest: Digest }

pub data Night {
  election: Election,
  alerts: List<Alert> = [],
  applied: Map<Int, AppliedFile> = Map(),  // by number
  sources: Sources = Map(),
  held_back: Map<Int, Int> = Map(),  // how many files have each number that's above --through
}

// Holds back the files whose numbers are above `through`, if it's given. Any other that can't be
// read fails the run, since that's a fault of this machine and not of the feed.
pub fn read(folder: Path, geography: Geography, through: Int?) -> Night {
  // Only a file that's numbered up to `through` is opened, so no other can change a figure.
  claim before read_file(_, name) {
    file_number(name) is some(number) and not is_above(number, through)
  }

  claim never uses files except [io.list, read_file]

  // Nothing above `through` is applied, and nothing else is held back.
  claim if succeeds {
    every number, _ in result.applied { not is_above(number, through) }
  }

  claim if succeeds {
    every number, _ in result.held_back { is_above(number, through) }
  }

  Listing { items, held_back } = Listing.of(io.list(folder), through)
  var night = Night { election: Election(), held_back }
  for item in items {
    match item {
      :file(number, name) => night.receive(geography, number, name, read_file(folder, name))
      :doubled(number, name) => {
        night.raise(name, :file_refused, "another file also has the number {number}")
      }
      :missing(lowest, highest) => night.raise("", :file_missing, describe_gap(lowest, highest))
      :ignored(name) => {
        night.raise(name, :file_ignored, "it isn't a plain file with a name such as 0001.txt")
      }
    }
  }

  night
}

fn read_file(folder: Path, name: Str) -> List<u8> { io.read("{folder}/{name}") }

// Says what's wrong with a file that wasn't applied.
pub fn Night.problem_with(self, number: Int) -> Text {
  raised = @alerts.last_where(each => file_number(each.file) == number) else return "it's missing"
  fate = if raised.kind is :file_ignored { "ignored" } else { "refused" }
  "{raised.file} is {fate}: {raised.detail}"
}

fn describe_gap(lowest: Int, highest: Int) -> Text {
  if lowest == highest { return "file {lowest} hasn't arrived" }
  "files {lowest} to {highest} haven't arrived"
}

fn Night.receive(edit self, geography: Geography, number: Int, name: Str, contents: [u8]) {
  require not @applied.has(number)

  // A file is either applied, or else changes nothing and raises an alert.
  claim @applied.size == old @applied.size + 1
    or (identical(@election, old @election)
      and @alerts.size == old @alerts.size + 1
      and @alerts.last() is some(raised)
      and raised.kind is :file_refused
      and raised.file == name)

  // It's applied exactly when its lines are sound and its entries fit the night so far.
  claim (@applied.size == old @applied.size + 1)
    == (feed.parse(number, contents) returns entries
      and (old @election).can_take(geography, entries))

  // The night keeps what an applied file says, and gains no alert that isn't true of that file.
  claim if @applied.size > old @applied.size {
    feed.parse(number, contents) returns entries
      and @election.follows_from(old @election, entries)
      and every raised in @alerts[old @alerts.size..] {
        raised.file == name and election.matches_reports(raised, old @election, @election)
      }
  }

  // Just an applied file is recorded, with its own name and bytes.
  claim @applied.has(number) == (@applied.size > old @applied.size)
  claim if @applied.get(number) is some(file) {
    file.name == name and file.digest == sha256.sha256(contents)
  }

  claim every other: Int {
    other == number or @applied.get(other) == (old @applied).get(other)
  }

  // No alert is lost on the way to the night's list.
  claim (old @alerts).is_prefix_of(@alerts)
    and election.warns_of_every_fall(@alerts[old @alerts.size..], old @election, @election)
    and election.warns_of_every_reopening(@alerts[old @alerts.size..], old @election, @election)

  {
    entries = feed.parse(number, contents)
    @alerts.append(@election.apply(geography, name, entries))
    add_sources(edit @sources, number, entries)
    @applied[number] = AppliedFile { name, digest: sha256.sha256(contents) }
  } catch Refusal(refusal) {
    @raise(name, :file_refused, refusal.message())
  }
}

fn add_sources(edit sources: Sources, number: Int, entries: [Entry]) {
  for entry in entries {
    :report(area, _) = entry.change else continue
    sources.get_or_insert(entry.contest, Map())[area] = number
  }
}

fn Night.raise(edit self, file: Str, kind: alert.Kind, detail: Str) {
  @alerts.push(Alert { file, kind, detail })
}
