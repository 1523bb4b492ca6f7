import bytes { Bytes }
import csv

// Something that the desk should look into. Each is a row of alerts.csv.
pub data Alert {
  file: Text,
  kind: Kind,
  contest: Text = "",
  area: Text = "",
  candidate: Text = "",
  before: Int? = none,
  after: Int? = none,
  detail: Text = "",
  held_file: Int? = none,  // for a held_back, the number of the file that had the higher count
}

// This is 0 for an alert that isn't about votes.
pub fn Alert.votes_lost(self) -> Int { (@before else 0) - (@after else 0) }

// How long an alert stays in alerts.csv.
pub type Lifetime =
  | one_run          // Each run raises it afresh, for as long as the feed tells of it.
  | while_held_back  // The baseline keeps it while its `held_file` is held back.
  | lasting          // The baseline keeps it, since the feed alone couldn't raise it again.

pub table Kind        | leaves_out_a_file: Bool | lifetime: Lifetime {
  count_fell          | false                   | :one_run
  withdrawn           | false                   | :one_run
  nothing_to_withdraw | false                   | :one_run
  file_refused        | true                    | :one_run
  file_missing        | true                    | :one_run
  file_ignored        | true                    | :one_run
  unexplained_fall    | false                   | :lasting
  baseline_lost       | false                   | :lasting
  file_changed        | false                   | :lasting
  reopened            | false                   | :one_run
  lead_undone         | false                   | :lasting
  held_back           | false                   | :while_held_back
}

pub Alert is csv.Csv { skip held_file }
pub Alert is Bytes
