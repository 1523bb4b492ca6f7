// The votes that are still out, and whether they could change who leads.
import ./expected { Turnout }
import ./tally { reported_total }
import ./votes { Reports, is_final_in }

// The summary counts the contests in this order.
pub type Outlook = final | safe | open | unknown

// `margin` is none if nobody leads, and `votes_out` is none if it isn't known.
pub fn Outlook.new(is_final: Bool, margin: Int?, votes_out: Int?) -> Outlook {
  if is_final { return :final }
  out = votes_out else return :unknown
  if margin is some(lead) and lead > out { :safe } else { :open }
}

// One area's votes out, or none if they're unknown.
pub spec fn still_out(
  current: Reports,
  turnout: Turnout,
  past_reports: Reports,
  area: Text,
) -> Int? {
  if is_final_in(current, area) { return 0 }
  if current.get(area)?.left is some(left) { return left }
  if turnout.get(area) is some(votes) { return votes }
  if reported_total(past_reports, area) > 0 { reported_total(past_reports, area) } else { none }
}

pub spec fn is_votes_out(
  shown: Int?,
  current: Reports,
  turnout: Turnout,
  past_reports: Reports,
  areas: [Text],
) -> Bool {
  is_known = every area in areas { still_out(current, turnout, past_reports, area) is not none }
  out = shown else return not is_known
  is_known and out == areas.sum(area => still_out(current, turnout, past_reports, area) else 0)
}

// Returns none if any area's are unknown.
pub fn votes_out(current: Reports, turnout: Turnout, past_reports: Reports, areas: [Text]) -> Int? {
  claim is_votes_out(result, current, turnout, past_reports, areas)

  var sum = 0
  for area in areas {
    sum += try (left_in(current, area) else estimate(turnout, past_reports, area))
  }

  sum
}

// Returns none if the feed doesn't say.
fn left_in(current: Reports, area: Str) -> Int? {
  report = try current.get(area)
  if report.is_final() { 0 } else { try report.left }
}

fn estimate(turnout: Turnout, past_reports: Reports, area: Str) -> Int? {
  if turnout.get(area) is some(votes) { return votes }
  total = (try past_reports.get(area)).total()
  if total > 0 { total } else { none }
}
