// Gathers the alerts from comparing a run with the baseline, and keeps the earlier ones that last.
part of baseline

// Returns the alerts to add to those of the feed: what earlier runs found, then the files that have
// newly changed, the new falls, and the leads that have newly come undone.
pub fn Baseline.alerts_for(self, night: Night, standings: [MapRow]) -> List<Alert> {
  require every number, file in night.applied { file_number(file.name) == number }
  claim @has_no_silent_fall(night, result)
  claim @has_no_silent_change(night, result)
  claim @has_no_silent_undoing(standings, result)
  claim every raised in result {
    @alerts.has(raised)
      or @is_new_change(raised, night)
      or @is_real_fall(raised, night)
      or @is_new_undoing(raised, standings)
  }

  claim every raised in @alerts {
    if raised.kind is :unexplained_fall | :baseline_lost | :file_changed | :lead_undone {
      result.has(raised)
    }
  }

  // A held_back alert stays for just as long as its file is held back.
  claim every raised in @alerts {
    if raised.kind is :held_back {
      result.has(raised) == (raised.held_file is some(number) and night.held_back.has(number))
    }
  }

  @alerts.filter(raised => lasts_into(night, raised))
    + @changed_files(night)
    + @untold_falls(night)
    + @undone_leads(standings)
}

fn lasts_into(night: Night, raised: Alert) -> Bool {
  match raised.kind.lifetime {
    :one_run => false
    :while_held_back => raised.held_file is some(number) and night.held_back.has(number)
    :lasting => true
  }
}
