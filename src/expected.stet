// The turnout that the desk expects.
import csv
import ./unused_rows { Listed }
import ./votes { Count }

// One contest's expected votes, by area.
pub type Turnout = Map<Text, Count>

pub data Expected { contests: Map<Text, Turnout> = Map() }

data Row { contest: Text, area: Text, votes: Count }

Row is csv.Csv

pub type Problem = no_estimates | repeated(contest: Text, area: Text)

pub Problem is Shown {
  fn text(self) -> LogLine {
    match self {
      :no_estimates => "it lists no estimates"
      :repeated(contest, area) => "{area} is listed twice for {contest}"
    }
  }
}

// Reads a CSV file with the columns contest, area and votes.
pub fn parse(text: Str) -> Expected {
  var expected = Expected {}
  var reader = csv.named_reader(text, ',')
  while reader.next() {
    row = reader.decode<Row>(csv.RecordOptions { trim_cells: true })
    edit turnout = expected.contests.get_or_insert(row.contest, Map())
    if turnout.has(row.area) { fail Problem.repeated(row.contest, row.area) }
    turnout[row.area] = row.votes
  }

  if expected.contests.is_empty() { fail Problem.no_estimates }
  expected
}

pub fn Expected.listed(self) -> Listed {
  Map.of_pairs(@contests.map((contest, turnout) => (contest, turnout.keys())))
}
