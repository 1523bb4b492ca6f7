import bytes { Bytes }
import csv

// Something that the desk should look into. Each is a row of alerts.csv.
pub data Alert {
  file: Text,
  kind: Kind,
  contest: Text = "",
  area: Text = "",
  candidate: Text = "",
  before: Int? = none,
  after: Int? = none,
  detail: Text = "",
  held_file: Int? = none,  // A held_back alert lasts while the file with this number is held back.
}

// This is 0 for an alert that isn't about votes.
pub fn Alert.votes_lost(self) -> Int { (@before else 0) - (@after else 0) }

// An alert is carried over from run to run if the feed alone couldn't raise it again.
pub table Kind        | leaves_out_a_file: Bool | is_carried_over: Bool {
  count_fell          | false                   | false
  withdrawn           | false                   | false
  nothing_to_withdraw | false                   | false
  file_refused        | true                    | false
  file_missing        | true                    | false
  file_ignored        | true                    | false
  unexplained_fall    | false                   | true
  baseline_lost       | false                   | true
  file_changed        | false                   | true
  reopened            | false                   | false
  lead_undone         | false                   | true
  held_back           | false                   | true
}

pub Alert is csv.Csv { skip held_file }
pub Alert is Bytes
