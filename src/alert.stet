import csv

// Something that the desk should look into. Each is a row of alerts.csv.
pub data Alert {
  file: Text,
  kind: Kind,
  contest: Text = "",
  area: Text = "",
  candidate: Text = "",
  before: Int? = none,
  after: Int? = none,
  detail: Text = "",
}

pub table Kind        | leaves_out_a_file: Bool {
  count_fell          | false
  withdrawn           | false
  nothing_to_withdraw | false
  file_refused        | true
  file_missing        | true
  file_ignored        | true
}

pub Alert is csv.Csv
