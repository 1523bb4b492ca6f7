// Lays the rows out as CSV files.
import csv
import ./alert { Alert }
import ./background { Background }
import ./election { Contest, Election }
import ./expected { Turnout }
import ./geography { Position }
import ./previous { Results }
import ./rows { CandidateRow, ChangeRow, MapRow, Rows }

const no_results = Results()
const no_turnout: Turnout = Map()

pub data Table { name: Text, text: Text }

// Returns a map table for each level inside the contest's region, the candidates' votes, and the
// parties' change if the contest was held last time.
pub fn for_contest(background: Background, contest: Contest) -> List<Table> {
  var maps = Map<Text, csv.Writer>(), candidates = start_table<CandidateRow>()
  var changes = start_table<ChangeRow>()
  for position in background.geography.places_in(contest.region) {
    found = rows_at(background, contest, position)
    level = background.geography.places[position].level
    edit map = maps.get_or_insert_by(level, () => start_table<MapRow>())
    add_row(edit map, found.map)
    for row in found.candidates { add_row(edit candidates, row) }
    for row in found.changes { add_row(edit changes, row) }
  }

  var tables: List<Table> = [Table { name: "candidates.csv", text: candidates.take_text() }]
  if background.previous.contests.has(contest.id) {
    tables.push(Table { name: "change.csv", text: changes.take_text() })
  }

  for level, edit map in maps {
    tables.push(Table { name: "map-{level}.csv", text: map.take_text() })
  }

  tables
}

// Returns one map row for each contest, for the whole of its region.
pub fn standings_of(background: Background, election: Election) -> List<MapRow> {
  election.contests.map((_, contest) => rows_at(background, contest, contest.region).map)
}

pub fn contests(standings: [MapRow]) -> Table {
  var writer = start_table<MapRow>()
  for row in standings { add_row(edit writer, row) }
  Table { name: "contests.csv", text: writer.take_text() }
}

pub fn alerts(raised: [Alert]) -> Table {
  var writer = start_table<Alert>()
  for row in raised { add_row(edit writer, row) }
  Table { name: "alerts.csv", text: writer.take_text() }
}

fn rows_at(background: Background, contest: Contest, position: Position) -> Rows {
  // The rows are of this place's own areas, and of this contest's own last results and estimates.
  claim result.are_right(
    contest,
    (background.previous.contests.get(contest.id) else no_results).reports,
    background.expected.contests.get(contest.id) else no_turnout,
    background.geography.places[position],
    background.geography.areas_in(position),
  )

  past = background.previous.contests.get(contest.id) else no_results
  turnout = background.expected.contests.get(contest.id) else no_turnout
  place = background.geography.places[position]
  rows.for_place(contest, past, turnout, place, background.geography.areas_in(position))
}

// Names come from outside, so a spreadsheet mustn't run one as a formula. But every column is
// :general, since the other formats would mark an id such as 01001, which a map has to match.
fn start_table<Row: csv.Csv>() -> csv.Writer {
  formats = csv.column_names<Row>().map(_ => csv.ColumnFormat.general)
  var writer = csv.Writer.for_people(',', formats, line_ending: :lf)
  writer.write_header<Row>()
  writer
}

fn add_row<Row: csv.Csv>(edit writer: csv.Writer, row: Row) {
  writer.write_record(row) catch e { panic("every field of a row fits in a cell: {e}") }
}
