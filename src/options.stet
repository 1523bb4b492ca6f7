// The command line. The comments on Options are its --help.
import cli
import ./listing

// Folds a folder of numbered election returns into chart-ready tables.
pub data Options {
  feed: cli.File,       // the folder of numbered files
  geography: cli.File,  // a CSV file with the columns id, name, level and parent
  previous: cli.File?,  // last time's results: a CSV file of contest, area, party and votes
  expected: cli.File?,  // the turnout that's expected: a CSV file of contest, area and votes
  through: Through?,    // use only the files numbered 1 to N, and hold back the rest
  out: cli.File,        // the tables are written to FOLDER/tables
}

pub Options is cli.Cli {
  feed as "FEED",
  geography as "--geography FILE",
  previous as "--previous FILE",
  expected as "--expected FILE",
  through as "--through N",
  out as "--out FOLDER"
}

// The number of the last file to use. It's written as in a file's name, so unlike an Int it can't
// have a sign.
pub data Through { number: Int }

pub Through is Shown {
  fn text(self) -> Text { "{@number}" }
}

pub Through is FromText {
  misfit = "must be a file's number, such as 2 or 0002"
  fn read(text: Str) -> Through? { Through { number: try listing.parse_number(text) } }
}
