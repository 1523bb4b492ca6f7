// The current version of every area's report, and the alerts raised on the way there.
import ./alert { Alert }
import ./feed { Candidate, Entry, Refusal }
import ./geography { Geography, Position }
import ./slug { Slug }
import ./votes { Figures, Report, Reports, is_unfinished }

pub data Contest {
  id: Slug,
  name: Text,
  region: Position,
  candidates: Map<Text, Candidate> = Map(),
  reports: Reports = Map(),
}

pub type Election { pub readonly contests: Map<Text, Contest> }

pub fn Election.new() -> Election { Election { contests: Map() } }

pub spec fn Election.report(self, contest: Text, area: Text) -> Report? {
  try (try @contests.get(contest)).reports.get(area)
}

// What an area's report should be after these entries: the last one that names it decides.
spec fn latest(entries: [Entry], contest: Text, area: Text, before: Report?) -> Report? {
  claim if not is_named(entries, contest, area) { identical(result, before) }

  last = entries.last() else return before
  if last.contest == contest {
    if last.change is :report(named, report) and named == area { return report }
    if last.change is :withdraw(named) and named == area { return none }
  }

  latest(entries[..entries.size - 1], contest, area, before)
}

pub spec fn Election.follows_from(self, before: Election, entries: [Entry]) -> Bool {
  every contest: Text {
    every area: Text {
      identical(
        @report(contest, area),
        latest(entries, contest, area, before.report(contest, area)),
      )
    }
  }
}

pub spec fn Election.count(self, contest: Text, area: Text, candidate: Text) -> Int {
  report = @report(contest, area) else return 0
  report.figures.get(candidate) else 0
}

spec fn warns(alerts: [Alert], contest: Text, area: Text, candidate: Text) -> Bool {
  any raised in alerts {
    raised.contest == contest
      and raised.area == area
      and (raised.kind is :withdrawn
        or (raised.kind is :count_fell and raised.candidate == candidate))
  }
}

pub spec fn warns_of_every_fall(alerts: [Alert], before: Election, after: Election) -> Bool {
  every contest: Text, area: Text, candidate: Text {
    if after.count(contest, area, candidate) < before.count(contest, area, candidate) {
      warns(alerts, contest, area, candidate)
    }
  }
}

spec fn reopens(earlier: Report?, later: Report?) -> Bool {
  earlier is some(before)
    and later is some(after)
    and not is_unfinished(before)
    and is_unfinished(after)
}

pub spec fn warns_of_every_reopening(alerts: [Alert], before: Election, after: Election) -> Bool {
  every contest: Text, area: Text {
    if reopens(before.report(contest, area), after.report(contest, area)) {
      any raised in alerts {
        raised.kind is :reopened and raised.contest == contest and raised.area == area
      }
    }
  }
}

// The file did reopen the alert's area, or else lowered its figures just as the alert says.
pub spec fn matches_reports(raised: Alert, before: Election, after: Election) -> Bool {
  earlier = before.report(raised.contest, raised.area)
  later = after.report(raised.contest, raised.area) else return tells_of_withdrawal(raised, earlier)
  if raised.kind is :reopened { return reopens(earlier, later) }
  earlier is some(report) and tells_of_fall(raised, report.figures, later.figures)
}

spec fn tells_of_fall(raised: Alert, earlier: Figures, later: Figures) -> Bool {
  raised.kind is :count_fell
    and raised.before is some(before)
    and raised.after is some(after)
    and before == (earlier.get(raised.candidate) else 0)
    and after == (later.get(raised.candidate) else 0)
    and after < before
}

spec fn tells_of_withdrawal(raised: Alert, earlier: Report?) -> Bool {
  if raised.after is not none or raised.candidate != "" { return false }
  report = earlier else return raised.kind is :nothing_to_withdraw and raised.before is none
  raised.kind is :withdrawn
    and raised.before is some(total)
    and total == report.figures.values().sum()
}

spec fn names(entry: Entry, contest: Text, area: Text) -> Bool {
  entry.contest == contest
    and entry.change is :report(named, _) | :withdraw(named)
    and named == area
}

spec fn is_named(entries: [Entry], contest: Text, area: Text) -> Bool {
  any entry in entries { names(entry, contest, area) }
}

// Where a contest is held, once these entries have been read.
spec fn Election.held_in(self, geography: Geography, earlier: [Entry], contest: Text) -> Position? {
  last = earlier.last() else return @contests.get(contest)?.region
  if last.contest == contest and last.change is :contest(_, id) { return geography.find(id) }
  @held_in(geography, earlier[..earlier.size - 1], contest)
}

spec fn declares(entries: [Entry], contest: Text, candidate: Text) -> Bool {
  any entry in entries {
    entry.contest == contest and entry.change is :candidate(id, _) and id == candidate
  }
}

// `entry` may follow `earlier` in one file.
spec fn Election.allows(self, geography: Geography, earlier: [Entry], entry: Entry) -> Bool {
  held = @held_in(geography, earlier, entry.contest)
  if entry.change is :contest(_, id) {
    return geography.find(id) is some(region) and (held is none or held == region)
  }

  region = held else return false
  if entry.change is :report(id, _) | :withdraw(id) {
    if not geography.has_area(region, id) { return false }
    if is_named(earlier, entry.contest, id) { return false }
  }

  :report(_, report) = entry.change else return true
  every id, _ in report.figures {
    (@contests.get(entry.contest) is some(known) and known.candidates.has(id))
      or declares(earlier, entry.contest, id)
  }
}

pub spec fn Election.can_take(self, geography: Geography, entries: [Entry]) -> Bool {
  every at, entry in entries { @allows(geography, entries[..at], entry) }
}

// Applies all of a file, or none of it.
pub fn Election.apply(edit self, geography: Geography, file: Str, entries: [Entry]) -> List<Alert> {
  claim succeeds == (old self).can_take(geography, entries)
  claim if fails { identical(self, old self) }
  claim if succeeds {
    every raised in result {
      raised.file == file and matches_reports(raised, old self, self)
    }
  }

  claim if succeeds { warns_of_every_fall(result, old self, self) }
  claim if succeeds { warns_of_every_reopening(result, old self, self) }
  claim if succeeds { @follows_from(old self, entries) }

  @check(geography, entries)
  var alerts = List<Alert>()
  for at, entry in entries {
    invariant warns_of_every_fall(alerts, old self, self)
    invariant warns_of_every_reopening(alerts, old self, self)
    invariant every raised in alerts {
      raised.file == file
        and matches_reports(raised, old self, self)
        and is_named(entries[..at], raised.contest, raised.area)
    }

    invariant every contest: Text {
      every area: Text {
        identical(
          @report(contest, area),
          latest(entries[..at], contest, area, (old self).report(contest, area)),
        )
      }
    }

    alerts.append(@apply_entry(geography, file, entry))
  }

  alerts
}

// Fails unless each entry names only what the geography, an earlier file or an earlier line gave.
fn Election.check(self, geography: Geography, entries: [Entry]) {
  claim succeeds == @can_take(geography, entries)

  var regions = Map<Text, Position>()
  var candidates = Set<(Text, Text)>(), areas = Set<(Text, Text)>()
  for at, entry in entries {
    invariant every i in 0..at { @allows(geography, entries[..i], entries[i]) }
    invariant every contest: Text {
      (@region_of(contest) else regions.get(contest)) == @held_in(geography, entries[..at], contest)
    }

    invariant every contest: Text, id: Text {
      candidates.has((contest, id)) == declares(entries[..at], contest, id)
    }

    invariant every contest: Text, id: Text {
      areas.has((contest, id)) == is_named(entries[..at], contest, id)
    }

    declared = @region_of(entry.contest) else regions.get(entry.contest)
    if entry.change is :contest(_, id) {
      region = geography.find(id) else fail refusal(entry, "{id} isn't in the geography")
      if declared is some(earlier) and earlier != region {
        fail refusal(entry, "{entry.contest} is already held in {geography.places[earlier].id}")
      }

      regions[entry.contest] = region
      continue
    }

    region = declared else fail refusal(entry, "no CONTEST line has declared {entry.contest}")
    if entry.change is :candidate(id, _) { candidates.add((entry.contest, id)) }
    if entry.change is :report(area, _) | :withdraw(area) {
      check_area(geography, entry, area, region)

      // The second may be a slip for another area, or one half of a count, so don't guess.
      if areas.has((entry.contest, area)) { fail refusal(entry, "{area} appears twice") }
      areas.add((entry.contest, area))
    }

    if entry.change is :report(_, report) {
      for id, _ in report.figures {
        if not @has_candidate(entry.contest, id) and not candidates.has((entry.contest, id)) {
          fail refusal(entry, "no CANDIDATE line has declared {id}")
        }
      }
    }
  }
}

fn Election.region_of(self, contest: Str) -> Position? { (try @contests.get(contest)).region }

fn Election.has_candidate(self, contest: Str, id: Str) -> Bool {
  @contests.has(contest) and @contests[contest].candidates.has(id)
}

fn check_area(geography: Geography, entry: Entry, id: Str, region: Position) {
  claim succeeds == geography.has_area(region, id)

  area = geography.find(id) else fail refusal(entry, "{id} isn't in the geography")
  if not geography.is_area(area) { fail refusal(entry, "{id} is a region, and not an area") }
  if not geography.is_within(area, region) {
    fail refusal(entry, "{id} is outside {entry.contest}")
  }
}

fn refusal(entry: Entry, reason: Str) -> Refusal { Refusal { line: entry.line, reason } }

fn Election.apply_entry(edit self, geography: Geography, file: Str, entry: Entry) -> List<Alert> {
  claim warns_of_every_fall(result, old self, self)
  claim warns_of_every_reopening(result, old self, self)
  claim every raised in result {
    raised.file == file
      and names(entry, raised.contest, raised.area)
      and matches_reports(raised, old self, self)
  }

  claim every contest: Text, area: Text {
    identical(
      @report(contest, area),
      latest([entry], contest, area, (old self).report(contest, area)),
    )
  }

  if entry.change is :contest(name, id) and not @contests.has(entry.contest) {
    region = geography.find(id) else panic("the file was checked")
    @contests[entry.contest] = Contest { id: entry.contest, name, region }
  }

  edit contest = @contests.get(entry.contest) else panic("the file was checked")
  var alerts = List<Alert>()
  match entry.change {
    :contest(name, _) => contest.name = name
    :candidate(id, candidate) => contest.candidates[id] = candidate
    :report(area, report) => if contest.reports.put(area, report) is some(before) {
      alerts = falls(file, entry.contest, area, before.figures, report.figures)
      if before.is_final() and not report.is_final() {
        alerts.push(Alert { file, kind: :reopened, contest: entry.contest, area })
      }
    }
    :withdraw(area) => {
      before = contest.reports.swap_remove(area).map(report => report.total())
      kind: alert.Kind = if before is none { :nothing_to_withdraw } else { :withdrawn }
      alerts.push(Alert { file, kind, contest: entry.contest, area, before })
    }
  }

  alerts
}

// A candidate whom a correction leaves out has fallen to zero.
fn falls(file: Str, contest: Str, area: Str, earlier: Figures, later: Figures) -> List<Alert> {
  claim every raised in result {
    raised.file == file
      and raised.contest == contest
      and raised.area == area
      and tells_of_fall(raised, earlier, later)
  }

  claim every candidate, before in earlier {
    if (later.get(candidate) else 0) < before { warns(result, contest, area, candidate) }
  }

  var alerts = List<Alert>()
  for candidate, before in earlier {
    after = later.get(candidate) else 0
    if after < before {
      alerts.push(Alert { file, kind: :count_fell, contest, area, candidate, before, after })
    }
  }

  alerts
}
