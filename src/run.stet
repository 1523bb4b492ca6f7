// The steps of a run, in order: it waits its turn, reads its inputs and replaces the tables.
import cli
import io
import ./background { Background }
import ./baseline { Baseline }
import ./edition { Edition }
import ./inbox { Night }
import ./messages { Failure }
import ./options { Options }
import ./publish
import ./warnings { warn_of_mismatches }

// Returns the edition that it published.
pub fn update_tables(options: Options) -> Edition {
  // The tables are never replaced by a run that has lost one of their files.
  claim before publish.save(_, _, _) { Baseline.first_lost_file returned none }

  // Whatever a run read before its turn could be half replaced, or out of date by then.
  claim before take_turn(_, _) { io.lock returned _ }
  claim never uses files except [io.is_within, io.make_folders, io.lock, take_turn]

  out = options.out.path()
  is_in_feed = io.is_within(out, options.feed.path()) catch e {
    fail Failure.bad_input(e.unquoted())
  }

  if is_in_feed {
    fail Failure.bad_input("--out can't be in the feed's folder")
  }

  io.make_folders(out) catch e {
    if e.reason is :not_folder { fail Failure.bad_input(e.unquoted()) }
    fail Failure.write_failed(e.unquoted())
  }

  lock = io.lock("{out}/") catch e { fail Failure.write_failed(e.unquoted()) }
  take_turn(options, lock)
}

// This borrows the lock on --out, so that it's held throughout.
fn take_turn(options: Options, _lock: io.Lock) -> Edition {
  out = options.out.path()
  tables: Path = "{out}/tables"
  publish.recover(out) catch e { fail Failure.write_failed(e.unquoted()) }
  check_replaceable(options, tables) catch io.Error(e) { fail Failure.bad_input(e.unquoted()) }
  background = Background.read(options)
  edition = prepare_edition(options, background, tables) catch io.Error(e) {
    fail Failure.bad_input(e.unquoted())
  }

  warn_of_mismatches(options, background, edition.night.election)
  publish.save(tables, background, edition) catch e {
    fail Failure.write_failed("couldn't write the tables: {e}")
  }

  edition
}

// The tables' folder is replaced whole, so it mustn't hold anything but an earlier run's tables.
fn check_replaceable(options: Options, tables: Path) {
  var inputs: List<cli.File> = [options.feed, options.geography]
  if options.previous is some(file) { inputs.push(file) }
  if options.expected is some(file) { inputs.push(file) }
  for input in inputs {
    if io.is_within(input.path(), tables) {
      fail Failure.bad_input("{input.text()} is in the folder that the tables replace")
    }
  }

  if io.exists(tables)
      and not io.list_names(tables).is_empty()
      and not (io.exists("{tables}/alerts.csv") and io.exists("{tables}/contests.csv")) {
    fail Failure.bad_input("{options.out.text()}/tables holds other files, so it wasn't replaced")
  }
}

fn prepare_edition(options: Options, background: Background, tables: Path) -> Edition {
  night = inbox.read(options.feed.path(), background.geography, options.through?.number)
  shown = publish.read_baseline(tables)
  check_for_lost_files(shown, night, tables)
  Edition(background, night, shown)
}

fn check_for_lost_files(shown: Baseline, night: Night, tables: Path) {
  number = shown.first_lost_file(night) else return
  fail Failure.bad_input(
    "file {number} was applied earlier, but now {night.problem_with(number)}. To go on, put it"
      + " back, replace it with a file of only its header and trailer, or remove {tables}"
  )
}
