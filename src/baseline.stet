// What the last tables showed. The feed only explains the falls that its files tell of, so each run
// also compares with this, in case a file was changed or removed. No figure ever comes from it.
// This file has the form that it's saved in, and the parts in baseline/ do the comparing.
import bytes { Bytes }
import crc
import ./alert { Alert }
import ./election { Contest, Election }
import ./inbox { Digest, Night, Sources }
import ./listing { file_number }
import ./rows { MapRow }
import ./votes { Count }

part baseline/alerts, baseline/files, baseline/falls, baseline/leads, baseline/rules

// `files`, `leads` and an area's `source` have defaults because they were added after the first
// layout in saved/, and every layout there has to stay readable. A baseline with no `leads` still
// opens, as of tables that showed none. One that lacks either of the others has no checksum, so
// it's lost.
pub type Baseline {
  contests: List<ContestCounts>,
  alerts: List<Alert>,
  files: Map<Int, Digest> = Map(),  // those that were applied, even if now held back, by number
  leads: List<FirmLead> = [],
}

// A lead that contests.csv showed as safe or final, so the desk may have published a winner.
data FirmLead { contest: Text, candidate: Text }

// Each area has a count for each candidate, in order, which takes far less room than its report.
data ContestCounts { id: Text, candidates: List<Text>, areas: List<AreaCounts> }
  where every area in areas { area.counts.size == candidates.size }

// `source` is the number of the file that the counts came in.
data AreaCounts { id: Text, counts: List<Count>, source: Int = 0 }

pub Baseline is Bytes { is_saved = true }

// For the night's first run.
pub fn Baseline.empty() -> Baseline { Baseline { contests: [], alerts: [] } }

// For tables whose baseline can't be found. The night goes on, but the desk has to know.
pub fn Baseline.lost() -> Baseline {
  detail = "the last run's baseline was missing or damaged, so a fall, an undone lead or a lost or"
    + " changed file since then may have no alert, and the earlier lasting alerts"
    + " (unexplained_fall, file_changed, lead_undone and baseline_lost) have gone with it"
  Baseline { contests: [], alerts: [Alert { file: "", kind: :baseline_lost, detail }] }
}

const checksum_size = 8

// The bytes begin with a checksum of the rest.
pub fn Baseline.encode(self) -> List<u8> {
  body = bytes.encode(self)
  concat([crc.crc64(0, body).be_bytes(), body])
}

// Returns none if the bytes are damaged, or are from a build that wrote no checksum.
pub fn Baseline.decode(saved: [u8]) -> Baseline? {
  checksum = try saved.be64(0)
  body = saved[checksum_size..]
  if crc.crc64(0, body) != checksum { return none }
  bytes.try_decode<Baseline>(body)
}

// `held_back_digests` has the files that an earlier run applied and this night holds back.
pub fn Baseline.of(
  night: Night,
  standings: [MapRow],
  held_back_digests: Map<Int, Digest>,
) -> Baseline {
  // It has the count of each candidate in each area that has reported, and no others.
  claim every contest: Text, area: Text, candidate: Text, count: Int {
    result.shows(contest, area, candidate, count)
      == (night.election.contests.get(contest) is some(held)
        and has_count(held, area, candidate, count))
  }

  claim result.alerts == night.alerts
  claim every number: Int {
    result.files.get(number)
      == (night.applied.get(number)?.digest else held_back_digests.get(number))
  }

  claim every lead: FirmLead { result.leads.has(lead) == is_shown(lead, standings) }

  contests = night.election.contests.map((id, contest) => counts_of(id, contest, night.sources))
  var files = copy held_back_digests
  for number, file in night.applied { files[number] = file.digest }
  Baseline { contests, alerts: night.alerts, files, leads: firm_leads(standings) }
}

fn counts_of(id: Str, contest: Contest, sources: Sources) -> ContestCounts {
  claim result.id == id
  claim every area: Text, candidate: Text, count: Int {
    result.shows(area, candidate, count) == has_count(contest, area, candidate, count)
  }

  candidates = contest.candidates.keys()
  areas = contest.reports.map((area, report) => AreaCounts {
    id: area,
    counts: candidates.map(candidate => report.figures.get(candidate) else 0),
    source: sources[id][area],
  })

  ContestCounts { id, candidates, areas }
}
