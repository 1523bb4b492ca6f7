// The tests in this folder run the real main on a simulated machine, and each file has one subject.
// This is how they set up a night, run the command, read its tables and word what they expect.
import csv
import io
import server/scenarios { CommandResult, read_file, run_command, write_file }
import ../alert { Alert }
import ../main
import ../samples { ballot, feed_file, riverton, unquoted_rows }

pub const command = "feed --geography places.csv --out out"
pub const with_previous = "{command} --previous last.csv"
pub const with_every_input = "{with_previous} --expected expected.csv"

// Starts with one file in the feed, in which North 1 reports 10 for Ng and 5 for Roy.
pub fn with_tool(scene: fn()) {
  first = feed_file(1, "{ballot}; AREA|mayor|n1; VOTE|ng|10; VOTE|roy|5")
  files: List<(Str, [u8])> = [("places.csv", riverton), ("feed/0001.txt", first)]
  scenarios.run(main.main, autostart: false, files: files, scene)
}

pub const example_places: [u8] = embed "../../example/places.csv"
pub const example_last: [u8] = embed "../../example/last.csv"
pub const example_first: [u8] = embed "../../example/feed/0001.txt"
pub const example_second: [u8] = embed "../../example/feed/0002.txt"

pub fn write_example() {
  write_file("places.csv", example_places)
  write_file("last.csv", example_last)
  write_file("feed/0001.txt", example_first)
  write_file("feed/0002.txt", example_second)
}

pub fn file_name(number: Int) -> Text { "{number.zero_pad(4)}.txt" }

// Puts a sound file in the feed, or overwrites the one that was sent with that number.
pub fn send(number: Int, body: Str) {
  write_file("feed/{file_name(number)}", feed_file(number, body))
}

// Leaves only the header and the trailer, which is how the desk gives up a lost file.
pub fn blank_out(number: Int) { send(number, "") }

pub fn south_report(ng: Int, roy: Int, left: Int? = none) -> Text {
  "AREA|mayor|s1{left.map(count => "|{count}") else ""}; VOTE|ng|{ng}; VOTE|roy|{roy}"
}

pub const south_again = "AREA|mayor|s1; VOTE|ng|50; VOTE|roy|60"

// Roy leads after file 1, and Ng after file 2. After file 3 her lead is final.
pub fn write_three_files() {
  write_example()
  send(3, south_again)
}

// Applies three files, and then goes back to the second.
pub fn with_third_held_back(scene: fn()) {
  with_tool(() => {
    write_three_files()
    _ = run_command(with_previous)
    expect run_command("{with_previous} --through 2") == CommandResult {
      stdout: summary("2 files applied, 1 contest, 5 alerts", open: 1)
        + "through file 2: 1 later file held back\n",
    }

    scene()
  })
}

pub fn remove_tables() { io.remove_tree("out/tables") }

// What a run printed, and the rows of its alerts.csv.
pub data Output { summary: Text, alerts: List<Text> }

// Sends a file and runs the command, which has to succeed with no warning.
pub fn run_after(number: Int, body: Str, arguments: Str = command) -> Output {
  send(number, body)
  outcome = run_command(arguments)
  expect outcome.exit_code == 0 and outcome.stderr == ""
  Output { summary: outcome.stdout, alerts: rows_of("alerts.csv") }
}

fn table_text(name: Str) -> Text {
  read_file("out/tables/{name}") else panic("{name} wasn't written")
}

// Returns a table's rows, without its header.
pub fn rows_of(name: Str) -> List<Text> { copy unquoted_rows(table_text(name))[1..] }

// Returns cells of a place's first row in a table. Commas separate both the columns and the cells.
pub fn cells_of(name: Str, place: Str, columns: Str) -> Text {
  rows = csv.rows(table_text(name), ',')
  row = rows.first_where(each => each[position_of("place", rows[0])] == place)
    else panic("{name} has no row for {place}")
  columns.split(',').map(column => row[position_of(column, rows[0])]).join(",")
}

fn position_of(column: Str, header: [Text]) -> Int {
  header.find(column) else panic("no column is called {column}")
}

pub fn city_cells(columns: Str) -> Text { cells_of("contests.csv", "city", columns) }

// The columns about the vote still out.
pub const still_out = "areas_partial,votes_out,percent_counted,outlook"

pub fn decoded_alerts() -> List<Alert> { csv.decode<Alert>(table_text("alerts.csv"), ',') }

pub fn falls_between_runs() -> List<Text> {
  rows_of("alerts.csv")
    .filter(row => row.starts_with(",held_back,") or row.starts_with(",unexplained_fall,"))
}

pub fn summary(
  first_line: Str,
  final: Int = 0,
  safe: Int = 0,
  open: Int = 0,
  unknown: Int = 0,
) -> Text {
  "{first_line}\noutlook: {final} final, {safe} safe, {open} open, {unknown} unknown\n"
}

pub fn refused(message: Str) -> CommandResult {
  CommandResult { exit_code: 2, stderr: "returns: {message}\n" }
}

pub fn stopped_for(number: Int, problem: Str) -> CommandResult {
  refused(
    "file {number} was applied earlier, but now {problem}. To go on, put it back, replace it with"
      + " a file of only its header and trailer, or remove out/tables"
  )
}

// The rest are rows of alerts.csv. `figures` are the area, the candidate, before and after.
pub fn changed(name: Str) -> Text {
  "{name},file_changed,,,,,,its contents changed after an earlier run had applied it"
}

pub fn unexplained(figures: Str) -> Text {
  ",unexplained_fall,mayor,{figures},the last tables showed more and no new correction says why"
}

pub fn held_back(figures: Str, number: Int) -> Text {
  ",held_back,mayor,{figures},the higher count came from file {number} and that file is held back"
}

pub fn undone(candidate: Str) -> Text {
  ",lead_undone,mayor,,{candidate},,,one run showed this lead as safe or final and the next didn't"
}

pub fn undone_again(candidate: Str, time: Int) -> Text { "{undone(candidate)} (time {time})" }
