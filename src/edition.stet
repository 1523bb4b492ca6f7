// All that one run has to publish, once its night has been compared with the last tables.
import ./background { Background }
import ./baseline { Baseline }
import ./inbox { Digest, Night }
import ./rows { MapRow }
import ./tables { standings_of }

pub type Edition {
  pub readonly night: Night,             // Its alerts include those from the comparison.
  pub readonly standings: List<MapRow>,  // the rows of contests.csv
  held_back_digests: Map<Int, Digest>,   // of the files applied earlier and now held back
}

// `shown` is the baseline of the last tables.
pub fn Edition.new(background: Background, take night: Night, shown: Baseline) -> Edition {
  standings = standings_of(background, night.election)
  since_last_run = shown.alerts_for(night, standings)
  night.alerts.append(since_last_run)
  held_back_digests = shown.held_back_digests(night)
  Edition { night, standings, held_back_digests }
}

// Returns what the next run will be compared with.
pub fn Edition.baseline(self) -> Baseline { Baseline.of(@night, @standings, @held_back_digests) }
