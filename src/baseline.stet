// What the last tables showed. The feed only explains the falls that its files tell of, so each run
// also compares with this, in case a file was changed or removed. No figure ever comes from it.
import bytes { Bytes }
import crc
import ./alert { Alert }
import ./election { Contest, Election }
import ./inbox { Digest, Night, Sources, file_number }
import ./rows { MapRow }
import ./votes { Count }

part baseline/rules

pub type Baseline {
  contests: List<ContestCounts>,
  alerts: List<Alert>,
  files: Map<Int, Digest> = Map(),  // those that were applied, even if now held back, by number
  leads: List<FirmLead> = [],
}

// A lead that contests.csv showed as safe or final, so the desk may have published a winner.
data FirmLead { contest: Text, candidate: Text }

// Each area has a count for each candidate, in order, which takes far less room than its report.
data ContestCounts { id: Text, candidates: List<Text>, areas: List<AreaCounts> }
  where every area in areas { area.counts.size == candidates.size }

// `source` is the number of the file that the counts came in.
data AreaCounts { id: Text, counts: List<Count>, source: Int = 0 }

pub Baseline is Bytes { is_saved = true }

// For the night's first run.
pub fn Baseline.empty() -> Baseline { Baseline { contests: [], alerts: [] } }

// For tables whose baseline can't be found. The night goes on, but the desk has to know.
pub fn Baseline.lost() -> Baseline {
  detail = "the last run's baseline was missing or damaged, so a fall, an undone lead or a lost or"
    + " changed file since then may have no alert, and the earlier lasting alerts"
    + " (unexplained_fall, file_changed, lead_undone and baseline_lost) have gone with it"
  Baseline { contests: [], alerts: [Alert { file: "", kind: :baseline_lost, detail }] }
}

const checksum_size = 8

// The bytes begin with a checksum of the rest.
pub fn Baseline.encode(self) -> List<u8> {
  body = bytes.encode(self)
  concat([crc.crc64(0, body).be_bytes(), body])
}

// Returns none if the bytes are damaged, or are from a build that wrote no checksum.
pub fn Baseline.decode(saved: [u8]) -> Baseline? {
  checksum = try saved.be64(0)
  body = saved[checksum_size..]
  if crc.crc64(0, body) != checksum { return none }
  bytes.try_decode<Baseline>(body)
}

// `set_aside` has the files that an earlier run applied and this night holds back.
pub fn Baseline.of(night: Night, standings: [MapRow], set_aside: Map<Int, Digest>) -> Baseline {
  // It has the count of each candidate in each area that has reported, and no others.
  claim every contest: Text, area: Text, candidate: Text, count: Int {
    result.shows(contest, area, candidate, count)
      == (night.election.contests.get(contest) is some(held)
        and has_count(held, area, candidate, count))
  }

  claim result.alerts == night.alerts
  claim every number: Int {
    result.files.get(number) == (night.applied.get(number)?.digest else set_aside.get(number))
  }

  claim every lead: FirmLead { result.leads.has(lead) == is_shown(lead, standings) }

  contests = night.election.contests.map((id, contest) => counts_of(id, contest, night.sources))
  var files = copy set_aside
  for number, file in night.applied { files[number] = file.digest }
  Baseline { contests, alerts: night.alerts, files, leads: firm_leads(standings) }
}

fn firm_leads(standings: [MapRow]) -> List<FirmLead> {
  claim every lead: FirmLead { result.has(lead) == is_shown(lead, standings) }

  standings.filter_map(row => {
    if row.outlook is not :safe | :final { return none }
    some(FirmLead { contest: row.contest, candidate: try row.leader })
  })
}

fn counts_of(id: Str, contest: Contest, sources: Sources) -> ContestCounts {
  claim result.id == id
  claim every area: Text, candidate: Text, count: Int {
    result.shows(area, candidate, count) == has_count(contest, area, candidate, count)
  }

  candidates = contest.candidates.keys()
  areas = contest.reports.map((area, report) => AreaCounts {
    id: area,
    counts: candidates.map(candidate => report.figures.get(candidate) else 0),
    source: sources[id][area],
  })

  ContestCounts { id, candidates, areas }
}

// Returns the lowest number that was applied earlier, and that this night neither applies nor holds
// back.
pub fn Baseline.first_lost_file(self, night: Night) -> Int? {
  claim (result is none) == every number, _ in @files { not is_lost(number, night) }
  claim if result is some(lost) {
    @files.has(lost)
      and is_lost(lost, night)
      and every number, _ in @files { number >= lost or not is_lost(number, night) }
  }

  @files.keys()
    .filter(number => not (night.applied.has(number) or night.held_back.has(number)))
    .min()
}

// Returns the files that were applied earlier and are now held back. They aren't read, so the next
// baseline has to keep them, or they could be lost or changed in the meantime without a word.
pub fn Baseline.set_aside_by(self, night: Night) -> Map<Int, Digest> {
  claim every number: Int {
    result.get(number) == if night.held_back.has(number) { @files.get(number) } else { none }
  }

  var files = copy @files
  files.retain((number, _) => night.held_back.has(number))
  files
}

// Returns the alerts to add to those of the feed: what earlier runs found, then the files that have
// newly changed, the new falls, and the leads that have newly come undone.
pub fn Baseline.alerts_for(self, night: Night, standings: [MapRow]) -> List<Alert> {
  require every number, file in night.applied { file_number(file.name) == number }
  claim @has_no_silent_fall(night, result)
  claim @has_no_silent_change(night, result)
  claim @has_no_silent_undoing(standings, result)
  claim every raised in result {
    @alerts.has(raised)
      or @is_new_change(raised, night)
      or @is_true(raised, night)
      or @is_new_undoing(raised, standings)
  }

  claim every raised in @alerts {
    if raised.kind is :unexplained_fall | :baseline_lost | :file_changed | :lead_undone {
      result.has(raised)
    }
  }

  // A held_back alert stays for just as long as its file is held back.
  claim every raised in @alerts {
    if raised.kind is :held_back {
      result.has(raised) == (raised.held_file is some(number) and night.held_back.has(number))
    }
  }

  @alerts.filter(raised => lasts_into(night, raised))
    + @changed_files(night)
    + @unexplained_falls(night)
    + @undone_leads(standings)
}

fn lasts_into(night: Night, raised: Alert) -> Bool {
  if raised.kind is not :held_back { return raised.kind.is_carried_over }
  raised.held_file is some(number) and night.held_back.has(number)
}

fn Baseline.undone_leads(self, standings: [MapRow]) -> List<Alert> {
  claim @has_no_silent_undoing(standings, result)
  claim every raised in result { @is_new_undoing(raised, standings) }

  holding = Set.of(firm_leads(standings))
  earlier = Set.of(@alerts.filter(raised => raised.kind is :lead_undone))
  @leads.filter(lead => not holding.has(lead)).map(lead => lead.next_undoing(earlier))
}

// Each earlier time has its alert, so this is the first that has none.
fn FirmLead.next_undoing(self, earlier: Set<Alert>) -> Alert {
  claim tells_of_undoing(result, self) and not earlier.has(result)

  var time = 1
  while earlier.has(@undoing(time)) { time += 1 }
  @undoing(time)
}

fn FirmLead.undoing(self, time: Int) -> Alert {
  var detail = "one run showed this lead as safe or final and the next didn't"
  if time > 1 { detail.add(" (time {time})") }
  Alert { file: "", kind: :lead_undone, contest: @contest, candidate: @candidate, detail }
}

// A number gets only one alert, even if its file has been renamed since.
fn Baseline.changed_files(self, night: Night) -> List<Alert> {
  require every number, file in night.applied { file_number(file.name) == number }
  claim every number, _ in night.applied {
    if @is_altered(night, number) and not any seen in @alerts { tells_of_change(seen, number) } {
      any raised in result { tells_of_change(raised, number) }
    }
  }

  claim every raised in result { @is_new_change(raised, night) }

  earlier = @alerts.filter(raised => raised.kind is :file_changed)
  told = Set.of(earlier.filter_map(raised => file_number(raised.file)))
  detail = "its contents changed after an earlier run had applied it"
  night.applied.filter_map((number, file) => {
    if (try @files.get(number)) == file.digest or told.has(number) { return none }
    some(Alert { file: file.name, kind: :file_changed, detail })
  })
}

// The falls that none of the feed's own alerts explains, including those from held-back files.
fn Baseline.unexplained_falls(self, night: Night) -> List<Alert> {
  claim @has_no_silent_fall(night, result)
  claim every raised in result { @is_true(raised, night) }

  news = @news_by_area(night.alerts)
  @contests.flat_map(contest => contest.areas.flat_map(area => {
    unexplained_in(contest, area, night, news.get(area.id) else [])
  }))
}

fn unexplained_in(
  contest: ContestCounts,
  area: AreaCounts,
  night: Night,
  news: [Alert],
) -> List<Alert> {
  claim every at, candidate in contest.candidates {
    if area.counts.get(at) is some(count)
        and night.election.count(contest.id, area.id, candidate) < count {
      (any raised in result { covers(raised, contest.id, area.id, candidate, count) })
        or any raised in news {
          area.precedes(raised) and covers(raised, contest.id, area.id, candidate, count)
        }
    }
  }

  claim every raised in result { contest.is_true(area, raised, night) }

  since = news.filter(raised => raised.contest == contest.id and area.precedes(raised))

  // A withdrawal's alert has only a total, so it's compared with the total that was shown.
  accounts_for_all = since.sum(raised => raised.votes_lost()) >= area.counts.sum()
  reasons = since.filter(raised => raised.kind is not :withdrawn or accounts_for_all)
  falls_in(contest, area, night).filter(fall => not reasons.any(raised => explains(raised, fall)))
}

// An alert from an earlier file is about figures that these counts had already replaced.
fn AreaCounts.precedes(self, raised: Alert) -> Bool {
  file_number(raised.file) is some(number) and @source <= number
}

// Leaves out the alerts that the last tables already had.
fn Baseline.news_by_area(self, alerts: [Alert]) -> Map<Text, List<Alert>> {
  claim every _, group in result {
    every raised in group { alerts.has(raised) and not @alerts.has(raised) }
  }

  seen = Set.of(@alerts)
  alerts.filter(raised => not seen.has(raised)).group_by(raised => raised.area)
}

// An alert that starts from a lower count than the tables showed tells of only part of the fall.
fn explains(raised: Alert, fall: Alert) -> Bool {
  raised.contest == fall.contest
    and raised.area == fall.area
    and (raised.kind is :withdrawn
      or (raised.kind is :count_fell and raised.candidate == fall.candidate))
    and raised.before is some(from)
    and fall.before is some(shown)
    and from >= shown
}

// `after` is blank, and not zero, if the area no longer has a report.
fn falls_in(contest: ContestCounts, area: AreaCounts, night: Night) -> List<Alert> {
  require area.counts.size == contest.candidates.size
  claim every at, candidate in contest.candidates {
    if night.election.count(contest.id, area.id, candidate) < area.counts[at] {
      any raised in result {
        covers(raised, contest.id, area.id, candidate, area.counts[at])
      }
    }
  }

  claim every raised in result { contest.is_true(area, raised, night) }

  current = night.election.contests.get(contest.id)?.reports.get(area.id)
  var falls = List<Alert>()
  for at, candidate in contest.candidates {
    after: Int? = if current is some(report) { report.figures.get(candidate) else 0 } else { none }
    if (after else 0) < area.counts[at] {
      falls.push(Alert {
        ..area.cause_of_fall(night),
        contest: contest.id,
        area: area.id,
        candidate,
        before: area.counts[at],
        after,
      })
    }
  }

  falls
}

// Returns the alert for a fall from these counts, without its ids and figures.
fn AreaCounts.cause_of_fall(self, night: Night) -> Alert {
  if night.held_back.has(@source) {
    detail = "the higher count came from file {@source} and that file is held back"
    Alert { file: "", kind: :held_back, detail, held_file: @source }
  } else {
    detail = "the last tables showed more and no new correction says why"
    Alert { file: "", kind: :unexplained_fall, detail }
  }
}
