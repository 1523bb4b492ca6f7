// All that one run has to publish, once its night has been compared with the last tables.
import ./background { Background }
import ./baseline { Baseline }
import ./inbox { Digest, Night }
import ./rows { MapRow }
import ./tables { standings_of }

pub type Edition {
  pub readonly night: Night,             // Its alerts include those from the comparison.
  pub readonly standings: List<MapRow>,  // the rows of contests.csv
  set_aside: Map<Int, Digest>,           // of the files applied earlier and now held back
}

// `shown` is the baseline of the last tables.
pub fn Edition.new(background: Background, take night: Night, shown: Baseline) -> Edition {
  standings = standings_of(background, night.election)
  since_last_run = shown.alerts_for(night, standings)
  night.alerts.append(since_last_run)
  set_aside = shown.set_aside_by(night)
  Edition { night, standings, set_aside }
}

// Returns what the next run will be compared with.
pub fn Edition.baseline(self) -> Baseline { Baseline.of(@night, @standings, @set_aside) }
