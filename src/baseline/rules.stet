// What a baseline shows, and what the alerts from comparing a run with it have to tell.
part of baseline

spec fn ContestCounts.shows(self, area: Text, candidate: Text, count: Int) -> Bool {
  any each in @areas {
    each.id == area and any at, id in @candidates {
      id == candidate and each.counts.get(at) is some(shown) and shown == count
    }
  }
}

spec fn Baseline.shows(self, contest: Text, area: Text, candidate: Text, count: Int) -> Bool {
  any each in @contests { each.id == contest and each.shows(area, candidate, count) }
}

spec fn has_count(contest: Contest, area: Text, candidate: Text, count: Int) -> Bool {
  contest.candidates.has(candidate)
    and contest.reports.get(area) is some(report)
    and count == (report.figures.get(candidate) else 0)
}

spec fn is_shown(lead: FirmLead, standings: [MapRow]) -> Bool {
  any row in standings {
    row.contest == lead.contest and row.leader == lead.candidate and row.outlook is :safe | :final
  }
}

// Lost and changed files

spec fn is_lost(number: Int, night: Night) -> Bool {
  not night.applied.has(number) and not night.held_back.has(number)
}

spec fn Baseline.is_altered(self, night: Night, number: Int) -> Bool {
  @files.get(number) is some(digest)
    and night.applied.get(number) is some(file)
    and file.digest != digest
}

spec fn tells_of_change(raised: Alert, number: Int) -> Bool {
  raised.kind is :file_changed and file_number(raised.file) == number
}

spec fn Baseline.has_no_silent_change(self, night: Night, alerts: [Alert]) -> Bool {
  every number: Int {
    if @is_altered(night, number) {
      any raised in alerts { tells_of_change(raised, number) }
    }
  }
}

spec fn Baseline.is_new_change(self, raised: Alert, night: Night) -> Bool {
  raised.kind is :file_changed
    and file_number(raised.file) is some(number)
    and @is_altered(night, number)
    and not any seen in @alerts { tells_of_change(seen, number) }
}

// Falls

// A count that's lower than the tables showed has an alert in `added`, or a new one from the feed.
spec fn Baseline.has_no_silent_fall(self, night: Night, added: [Alert]) -> Bool {
  every contest: Text, area: Text, candidate: Text, count: Int {
    if @shows(contest, area, candidate, count)
        and night.election.count(contest, area, candidate) < count {
      (any raised in added { covers(raised, contest, area, candidate, count) })
        or any raised in night.alerts {
          not @alerts.has(raised) and covers(raised, contest, area, candidate, count)
        }
    }
  }
}

// The alert tells of a fall from at least this count.
spec fn covers(raised: Alert, contest: Text, area: Text, candidate: Text, count: Int) -> Bool {
  raised.contest == contest
    and raised.area == area
    and (raised.kind is :withdrawn
      or (raised.kind is :count_fell | :unexplained_fall | :held_back
        and raised.candidate == candidate))
    and raised.before is some(before)
    and before >= count
}

// The alert goes from a count that the tables showed to the lower one now, and gives the right
// cause.
spec fn Baseline.is_real_fall(self, raised: Alert, night: Night) -> Bool {
  any contest in @contests {
    any area in contest.areas { contest.is_real_fall(area, raised, night) }
  }
}

spec fn ContestCounts.is_real_fall(self, area: AreaCounts, raised: Alert, night: Night) -> Bool {
  raised.contest == @id
    and raised.area == area.id
    and ends_lower(raised, night.election)
    and gives_cause(raised, area.source, night)
    and any at, id in @candidates {
      id == raised.candidate and area.counts.get(at) is some(shown) and raised.before == shown
    }
}

// `source` is the number of the file that had the higher count.
spec fn gives_cause(raised: Alert, source: Int, night: Night) -> Bool {
  if night.held_back.has(source) {
    raised.kind is :held_back and raised.held_file == source
  } else {
    raised.kind is :unexplained_fall
  }
}

spec fn ends_lower(raised: Alert, election: Election) -> Bool {
  now = election.count(raised.contest, raised.area, raised.candidate)
  (raised.after is none) == (election.report(raised.contest, raised.area) is none)
    and (raised.after else 0) == now
    and now < (raised.before else 0)
}

// Undone leads

spec fn tells_of_undoing(raised: Alert, lead: FirmLead) -> Bool {
  raised.kind is :lead_undone
    and raised.contest == lead.contest
    and raised.candidate == lead.candidate
}

// An alert that the last tables already had tells the desk nothing.
spec fn Baseline.has_no_silent_undoing(self, standings: [MapRow], alerts: [Alert]) -> Bool {
  every lead in @leads {
    is_shown(lead, standings)
      or any raised in alerts { tells_of_undoing(raised, lead) and not @alerts.has(raised) }
  }
}

spec fn Baseline.is_new_undoing(self, raised: Alert, standings: [MapRow]) -> Bool {
  not @alerts.has(raised) and any lead in @leads {
    tells_of_undoing(raised, lead) and not is_shown(lead, standings)
  }
}
