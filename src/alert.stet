import csv

// Something that the desk should look into. Each is a row of alerts.csv.
pub data Alert {
  file: Text,
  kind: Kind,
  contest: Text = "",
  area: Text = "",
  candidate: Text = "",
  before: Int? = none,
  after: Int? = none,
  detail: Text = "",
}

pub type Kind = count_fell | withdrawn | nothing_to_withdraw

pub Alert is csv.Csv
