// What the desk knows before any returns come in, from its three CSV files.
import cli
import csv
import io
import ./expected { Expected }
import ./geography { Geography }
import ./messages { Failure }
import ./options { Options }
import ./previous { Previous }

// `previous` and `expected` have no contests if their files weren't given.
pub data Background {
  geography: Geography,
  previous: Previous = Previous {},
  expected: Expected = Expected {},
}

pub fn Background.read(options: Options) -> Background {
  var background = Background { geography: read_csv(options.geography, geography.parse) }
  if options.previous is some(file) { background.previous = read_csv(file, previous.parse) }
  if options.expected is some(file) { background.expected = read_csv(file, expected.parse) }
  background
}

fn read_csv<T: Owned, E: Shown>(file: cli.File, parse: fn(Str) -> T fails E) -> T {
  var text = io.read_text(file.path()) catch e { fail Failure.bad_input(e.unquoted()) }

  // The parsers trim each field, but would refuse a space outside its quotes. Dropping those here
  // changes no line's number.
  text = csv.repair(text, ',', csv.Leniency { trim_around_quotes: true })
  parse(text) catch e { fail Failure.bad_input("{file.text()}: {e}") }
}
