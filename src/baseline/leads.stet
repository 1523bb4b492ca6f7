// Finds the leads that the last tables showed as safe or final, and that are now neither.
part of baseline

fn firm_leads(standings: [MapRow]) -> List<FirmLead> {
  claim every lead: FirmLead { result.has(lead) == is_shown(lead, standings) }

  standings.filter_map(row => {
    if row.outlook is not :safe | :final { return none }
    some(FirmLead { contest: row.contest, candidate: try row.leader })
  })
}

fn Baseline.undone_leads(self, standings: [MapRow]) -> List<Alert> {
  claim @has_no_silent_undoing(standings, result)
  claim every raised in result { @is_new_undoing(raised, standings) }

  holding = Set.of(firm_leads(standings))
  earlier = Set.of(@alerts.filter(raised => raised.kind is :lead_undone))
  @leads.filter(lead => not holding.has(lead)).map(lead => lead.next_undoing(earlier))
}

// Each earlier time has its alert, so this is the first that has none.
fn FirmLead.next_undoing(self, earlier: Set<Alert>) -> Alert {
  claim tells_of_undoing(result, self) and not earlier.has(result)

  var time = 1
  while earlier.has(@undoing(time)) { time += 1 }
  @undoing(time)
}

fn FirmLead.undoing(self, time: Int) -> Alert {
  var detail = "one run showed this lead as safe or final and the next didn't"
  if time > 1 { detail.add(" (time {time})") }
  Alert { file: "", kind: :lead_undone, contest: @contest, candidate: @candidate, detail }
}
