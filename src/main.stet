// The command: reads the geography and the feed, and writes the tables.
import cli
import io
import ./alert { Alert }
import ./background { Background }
import ./baseline { Baseline }
import ./edition { Edition }
import ./geography { Geography }
import ./inbox { Night }
import ./messages { Failure, as_line }
import ./options { Options }
import ./outlook { Outlook }
import ./previous { Previous }
import ./publish
import ./rows { MapRow }
import ./unused_rows { Listed, unheld_contests, unmatched_areas }

// A slip in a row's ids leaves it out, which changes an estimate or the other parties' shares.
fn warn_of_unused_rows(file: cli.File, listed: Listed, places: Geography, night: Night) {
  unmatched = unmatched_areas(listed, places)
  if unmatched.first() is some(id) {
    count = unmatched.size.with_noun("id that isn't", "ids that aren't")
    Log.line(as_line("{file.text()} has {count} among the geography's areas, such as {id}"))
  }

  unheld = unheld_contests(listed, places, night.election)
  if unheld.first() is some((contest, area)) {
    count = unheld.size.with_noun("result", "results")
    problem = "whose contest the feed hasn't declared in its area"
    Log.line(as_line("{file.text()} has {count} {problem}, such as \"{contest}\" in {area}"))
  }
}

fn warn_of_parties_with_no_past(file: cli.File, last: Previous, night: Night) {
  for party, contest in last.parties_with_no_past(night.election) {
    Log.line(
      as_line("{file.text()} has no row for \"{party}\" in {contest}, so its change is blank")
    )
  }
}

// The tables' folder is replaced whole, so it mustn't hold anything but an earlier run's tables.
fn check_replaceable(options: Options, tables: Path) {
  var inputs: List<cli.File> = [options.feed, options.geography]
  if options.previous is some(file) { inputs.push(file) }
  if options.expected is some(file) { inputs.push(file) }
  for input in inputs {
    if io.is_within(input.path(), tables) {
      fail Failure.bad_input("{input.text()} is in the folder that the tables replace")
    }
  }

  if io.exists(tables)
      and not io.list_names(tables).is_empty()
      and not (io.exists("{tables}/alerts.csv") and io.exists("{tables}/contests.csv")) {
    fail Failure.bad_input("{options.out.text()}/tables holds other files, so it wasn't replaced")
  }
}

fn check_for_lost_files(shown: Baseline, night: Night, tables: Path) {
  number = shown.first_lost_file(night) else return
  fail Failure.bad_input(
    "file {number} was applied earlier, but now {night.problem_with(number)}. To go on, put it"
      + " back, replace it with a file of only its header and trailer, or remove {tables}"
  )
}

fn prepare_edition(options: Options, background: Background, tables: Path) -> Edition {
  through = options.through?.number else Int.max_value()
  night = inbox.read(options.feed.path(), background.geography, through)
  shown = publish.read_baseline(tables)
  check_for_lost_files(shown, night, tables)
  Edition(background, night, shown)
}

fn run(options: Options) -> Edition {
  // The tables are never replaced by a run that has lost one of their files.
  claim before publish.save(_, _, _) { Baseline.first_lost_file returned none }

  // Whatever a run read before its turn could be half replaced, or out of date by then.
  claim before take_turn(_, _) { io.lock returned _ }
  claim never uses files except [io.is_within, io.make_folders, io.lock, take_turn]

  out = options.out.path()
  is_in_feed = io.is_within(out, options.feed.path()) catch e {
    fail Failure.bad_input(e.unquoted())
  }

  if is_in_feed {
    fail Failure.bad_input("--out can't be in the feed's folder")
  }

  io.make_folders(out) catch e {
    if e.reason is :not_folder { fail Failure.bad_input(e.unquoted()) }
    fail Failure.write_failed(e.unquoted())
  }

  lock = io.lock("{out}/") catch e { fail Failure.write_failed(e.unquoted()) }
  take_turn(options, lock)
}

// This borrows the lock on --out, so that it's held throughout.
fn take_turn(options: Options, _lock: io.Lock) -> Edition {
  out = options.out.path()
  tables: Path = "{out}/tables"
  publish.recover(out) catch e { fail Failure.write_failed(e.unquoted()) }
  check_replaceable(options, tables) catch io.Error(e) { fail Failure.bad_input(e.unquoted()) }
  background = Background.read(options)
  edition = prepare_edition(options, background, tables) catch io.Error(e) {
    fail Failure.bad_input(e.unquoted())
  }

  if options.previous is some(file) {
    warn_of_unused_rows(file, background.previous.listed(), background.geography, edition.night)
    warn_of_parties_with_no_past(file, background.previous, edition.night)
  }

  if options.expected is some(file) {
    warn_of_unused_rows(file, background.expected.listed(), background.geography, edition.night)
  }

  publish.save(tables, background, edition) catch e {
    fail Failure.write_failed("couldn't write the tables: {e}")
  }

  edition
}

fn describe(left_out: Alert) -> Text {
  if left_out.file.is_empty() { return left_out.detail }
  "{left_out.file} was left out: {left_out.detail}"
}

fn count_outlooks(standings: [MapRow]) -> Text {
  counts = Outlook.all.map(each => {
    "{standings.count(row => row.outlook == each).with_commas()} {each.name}"
  })

  counts.join(", ")
}

fn print_summary(edition: Edition, through: Int?) {
  night = edition.night
  files = night.applied.size.with_noun("file", "files")
  contests = night.election.contests.size.with_noun("contest", "contests")
  Console.print("{files} applied, {contests}, {night.alerts.size.with_noun("alert", "alerts")}")
  Console.print("outlook: {count_outlooks(edition.standings)}")
  if through is some(number) {
    later = night.held_back.values().sum().with_noun("later file", "later files")
    Console.print("through file {number.with_commas()}: {later} held back")
  }
}

fn main() -> u8 {
  options = cli.read<Options>("returns") catch e { return cli.report(e) }
  edition = run(options) catch failure {
    return match failure {
      :bad_input(message) => io.report(2, as_line(message))
      :write_failed(message) => io.report(3, as_line(message))
    }
  }

  left_out = edition.night.alerts.filter(raised => raised.kind.leaves_out_a_file)
  for raised in left_out { Log.line(as_line(describe(raised))) }
  print_summary(edition, options.through?.number)
  if left_out.is_empty() { 0 } else { 1 }
}
