// Ten digits is more than any electorate, and leaves room to add up 900 million counts.
pub type Count = Int where 0 <= it <= 9_999_999_999

// One area's votes, by candidate, or by party for the last election.
pub type Figures = Map<Text, Count>

// Takes only digits, so that a blank or a dash is never read as zero.
pub fn parse_count(digits: Str) -> Count? { Count.of(try digits.parse_digits(10)) }

expect parse_count("0") == 0 and parse_count("9999999999") == 9_999_999_999
expect parse_count(each("", "-", "-1", "+1", "1,000", "1.0", "10000000000")) is none

// `left` is the number of ballots still uncounted in the area, if the report gives one.
pub data Report { figures: Figures = Map(), left: Count? = none }

pub fn Report.total(self) -> Int { @figures.values().sum() }

pub fn Report.has_votes(self) -> Bool {
  claim result == (@figures.values().sum() > 0)

  @figures.any((_, count) => count > 0)
}

spec fn is_placeholder(report: Report) -> Bool {
  report.figures.values().sum() == 0 and (report.left is none or (report.left else 0) > 0)
}

// It's partial, or a placeholder.
pub spec fn is_unfinished(report: Report) -> Bool {
  (report.left else 0) > 0 or is_placeholder(report)
}

// Feeds send zeros before they've counted anything, so no votes only means that nobody voted if the
// report says that no ballots are left.
pub fn Report.is_placeholder(self) -> Bool {
  claim result == is_placeholder(self)

  not @has_votes() and @left != 0
}

pub fn Report.is_final(self) -> Bool {
  claim result == not is_unfinished(self)

  if @left is some(left) { left == 0 } else { @has_votes() }
}

// One contest's reports, by area. An area that hasn't reported has no entry, or has a placeholder.
pub type Reports = Map<Text, Report>

pub spec fn has_reported(reports: Reports, area: Text) -> Bool {
  reports.get(area) is some(report) and not is_placeholder(report)
}

pub spec fn is_final_in(reports: Reports, area: Text) -> Bool {
  reports.get(area) is some(report) and not is_unfinished(report)
}

pub spec fn is_partial_in(reports: Reports, area: Text) -> Bool {
  has_reported(reports, area) and not is_final_in(reports, area)
}
