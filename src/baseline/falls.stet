// Finds the counts that are lower than the last tables showed, with no alert from the feed to say
// why.
part of baseline

// Returns a held_back or an unexplained_fall for each fall that the feed's own alerts don't tell
// of.
fn Baseline.untold_falls(self, night: Night) -> List<Alert> {
  claim @has_no_silent_fall(night, result)
  claim every raised in result { @is_real_fall(raised, night) }

  news = @news_by_area(night.alerts)
  @contests.flat_map(contest => contest.areas.flat_map(area => {
    untold_falls_in(contest, area, night, news.get(area.id) else [])
  }))
}

// Leaves out the alerts that the last tables already had.
fn Baseline.news_by_area(self, alerts: [Alert]) -> Map<Text, List<Alert>> {
  claim every _, group in result {
    every raised in group { alerts.has(raised) and not @alerts.has(raised) }
  }

  seen = Set.of(@alerts)
  alerts.filter(raised => not seen.has(raised)).group_by(raised => raised.area)
}

fn untold_falls_in(
  contest: ContestCounts,
  area: AreaCounts,
  night: Night,
  news: [Alert],
) -> List<Alert> {
  claim every at, candidate in contest.candidates {
    if area.counts.get(at) is some(count)
        and night.election.count(contest.id, area.id, candidate) < count {
      (any raised in result { covers(raised, contest.id, area.id, candidate, count) })
        or any raised in news {
          area.precedes(raised) and covers(raised, contest.id, area.id, candidate, count)
        }
    }
  }

  claim every raised in result { contest.is_real_fall(area, raised, night) }

  since = news.filter(raised => raised.contest == contest.id and area.precedes(raised))

  // A withdrawal's alert has only a total, so it's compared with the total that was shown.
  accounts_for_all = since.sum(raised => raised.votes_lost()) >= area.counts.sum()
  reasons = since.filter(raised => raised.kind is not :withdrawn or accounts_for_all)
  falls_in(contest, area, night).filter(fall => not reasons.any(raised => explains(raised, fall)))
}

// An alert from an earlier file is about figures that these counts had already replaced.
fn AreaCounts.precedes(self, raised: Alert) -> Bool {
  file_number(raised.file) is some(number) and @source <= number
}

// An alert that starts from a lower count than the tables showed tells of only part of the fall.
fn explains(raised: Alert, fall: Alert) -> Bool {
  raised.contest == fall.contest
    and raised.area == fall.area
    and (raised.kind is :withdrawn
      or (raised.kind is :count_fell and raised.candidate == fall.candidate))
    and raised.before is some(from)
    and fall.before is some(shown)
    and from >= shown
}

// `after` is blank, and not zero, if the area no longer has a report.
fn falls_in(contest: ContestCounts, area: AreaCounts, night: Night) -> List<Alert> {
  require area.counts.size == contest.candidates.size
  claim every at, candidate in contest.candidates {
    if night.election.count(contest.id, area.id, candidate) < area.counts[at] {
      any raised in result {
        covers(raised, contest.id, area.id, candidate, area.counts[at])
      }
    }
  }

  claim every raised in result { contest.is_real_fall(area, raised, night) }

  current = night.election.contests.get(contest.id)?.reports.get(area.id)
  var falls = List<Alert>()
  for at, candidate in contest.candidates {
    after: Int? = if current is some(report) { report.figures.get(candidate) else 0 } else { none }
    if (after else 0) < area.counts[at] {
      falls.push(Alert {
        ..area.cause_of_fall(night),
        contest: contest.id,
        area: area.id,
        candidate,
        before: area.counts[at],
        after,
      })
    }
  }

  falls
}

// Returns the alert for a fall from these counts, without its ids and figures.
fn AreaCounts.cause_of_fall(self, night: Night) -> Alert {
  if night.held_back.has(@source) {
    detail = "the higher count came from file {@source} and that file is held back"
    Alert { file: "", kind: :held_back, detail, held_file: @source }
  } else {
    detail = "the last tables showed more and no new correction says why"
    Alert { file: "", kind: :unexplained_fall, detail }
  }
}
