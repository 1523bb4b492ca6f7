// The last election's results. They're by party, since the candidates have changed since then.
import csv
import ./election { Election }
import ./unused_rows { Listed }
import ./votes { Count, Report, Reports }

pub data Previous { contests: Map<Text, Results> = Map() }

// One contest's rows, and the parties that they name. No area has ballots left.
pub type Results { pub readonly reports: Reports, parties: Set<Text> }
  claim every party: Text { @parties.has(party) == has_row(@reports, party) }
  claim every _, report in @reports { report.left is none }

pub spec fn has_row(reports: Reports, party: Text) -> Bool {
  any _, report in reports { report.figures.has(party) }
}

pub fn Results.new() -> Results { Results { reports: Map(), parties: Set() } }

// A party with no row may be new, or only spelled differently, so its change isn't known.
// Independents have no name to misspell.
pub fn Results.lacks(self, party: Str) -> Bool { party != "" and not @parties.has(party) }

// Rows for the same party in the same area are added together, since it may have had several
// candidates there, and all independents have a blank party.
data Row { contest: Text, area: Text, party: Text, votes: Count }

Row is csv.Csv

pub type Problem = no_results | too_many_votes(area: Text)

pub Problem is Shown {
  fn text(self) -> LogLine {
    match self {
      :no_results => "it lists no results"
      :too_many_votes(area) => "a party's votes in {area} add up to more than ten digits"
    }
  }
}

fn Results.add(edit self, row: Row) {
  @parties.add(row.party)
  edit count = @reports.get_or_insert(row.area, Report {}).figures.get_or_insert(row.party, 0)
  count = Count.of(count + row.votes) else fail Problem.too_many_votes(row.area)
}

// Reads a CSV file with the columns contest, area, party and votes.
pub fn parse(text: Str) -> Previous {
  var previous = Previous {}
  var reader = csv.named_reader(text, ',')
  while reader.next() {
    row = reader.decode<Row>(csv.RecordOptions { trim_cells: true })
    previous.contests.get_or_insert(row.contest, Results()).add(row)
  }

  if previous.contests.is_empty() { fail Problem.no_results }
  previous
}

pub fn Previous.listed(self) -> Listed {
  Map.of_pairs(@contests.map((contest, past) => (contest, past.reports.keys())))
}

// Returns each party that's standing in a contest whose results lack it, with the first such
// contest.
pub fn Previous.parties_with_no_past(self, election: Election) -> Map<Text, Text> {
  var found = Map<Text, Text>()
  for id, contest in election.contests {
    past = @contests.get(id) else continue
    for _, candidate in contest.candidates {
      if past.lacks(candidate.party) and not found.has(candidate.party) {
        found[candidate.party] = id
      }
    }
  }

  found
}
