// What the last tables showed. The feed only explains the falls that its files tell of, so each run
// also compares with this, in case a file was changed or removed. No figure ever comes from it.
import bytes { Bytes }
import ./alert { Alert }
import ./election { Contest, Election }
import ./inbox { Night }
import ./votes { Count }

pub type Baseline { contests: List<ContestCounts>, alerts: List<Alert> }

// Each area has a count for each candidate, in order, which takes far less room than its report.
data ContestCounts { id: Text, candidates: List<Text>, areas: List<AreaCounts> }
  where every area in areas { area.counts.size == candidates.size }

data AreaCounts { id: Text, counts: List<Count> }

pub Baseline is Bytes { is_saved = true }

// For the night's first run.
pub fn Baseline.empty() -> Baseline { Baseline { contests: [], alerts: [] } }

// For tables whose baseline can't be found. The night goes on, but the desk has to know.
pub fn Baseline.lost() -> Baseline {
  detail = "the last run's counts were missing or damaged, so a fall since then may have no alert"
  Baseline { contests: [], alerts: [Alert { file: "", kind: :baseline_lost, detail }] }
}

pub fn Baseline.of(night: Night) -> Baseline {
  contests = night.election.contests.map((id, contest) => counts_of(id, contest))
  Baseline { contests, alerts: night.alerts }
}

fn counts_of(id: Str, contest: Contest) -> ContestCounts {
  candidates = contest.candidates.keys()
  areas = contest.reports.map((area, figures) => AreaCounts {
    id: area,
    counts: candidates.map(candidate => figures.get(candidate) else 0),
  })

  ContestCounts { id, candidates, areas }
}

// Returns the alerts to add to those of the feed: what earlier runs found, and then the new falls.
pub fn Baseline.alerts_for(self, night: Night) -> List<Alert> {
  seen = Set.of(@alerts)
  news = night.alerts.filter(raised => not seen.has(raised)).group_by(raised => raised.area)
  unexplained = @falls(night.election).filter(fall => {
    not (news.get(fall.area) is some(nearby) and nearby.any(raised => explains(raised, fall)))
  })

  @alerts.filter(raised => raised.kind.is_carried_over) + unexplained
}

// An alert that starts from a lower count than the tables showed tells of only part of the fall.
fn explains(raised: Alert, fall: Alert) -> Bool {
  raised.contest == fall.contest
    and raised.area == fall.area
    and (raised.kind is :withdrawn
      or (raised.kind is :count_fell and raised.candidate == fall.candidate))
    and raised.before is some(from)
    and fall.before is some(shown)
    and from >= shown
}

fn Baseline.falls(self, election: Election) -> List<Alert> {
  @contests.flat_map(contest => contest.areas.flat_map(area => falls_in(contest, area, election)))
}

// `after` is blank, and not zero, if the area no longer has a report.
fn falls_in(contest: ContestCounts, area: AreaCounts, election: Election) -> List<Alert> {
  report = election.contests.get(contest.id)?.reports.get(area.id)
  var falls = List<Alert>()
  for at, candidate in contest.candidates {
    after: Int? = if report is some(figures) { figures.get(candidate) else 0 } else { none }
    if (after else 0) < area.counts[at] {
      falls.push(Alert {
        file: "",
        kind: :unexplained_fall,
        contest: contest.id,
        area: area.id,
        candidate,
        before: area.counts[at],
        after,
        detail: "the last tables showed more and no new correction says why",
      })
    }
  }

  falls
}
