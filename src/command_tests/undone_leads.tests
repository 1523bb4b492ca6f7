// Leads that one run shows as safe or final, and the next doesn't.
import random
import server/scenarios { run_command, write_file }
import ../alert { Alert }
import ../samples { ballot, riverton }
import ./helpers {
  blank_out, cells_of, command, decoded_alerts, remove_tables, rows_of, run_after, send,
  south_report, still_out, summary, undone, undone_again, with_previous, with_tool, write_example,
}

// Ng leads by 5 in North, which is final, and South 1 has only votes for Roy.
fn rest_of_city(roy: Int, left: Int) -> Text {
  "AREA|mayor|n2|0; VOTE|ng|0; AREA|mayor|s1|{left}; VOTE|roy|{roy}"
}

test "a lead that comes undone has a lasting alert each time, which says which time it is"
    with scenarios {
  with_tool(() => {
    expect run_after(2, rest_of_city(roy: 0, left: 4)).alerts.is_empty()
    expect run_after(3, rest_of_city(roy: 0, left: 5)).alerts == [undone("ng")]
    expect run_after(4, rest_of_city(roy: 0, left: 4)).alerts == [undone("ng")]
    twice: List<Text> = [undone("ng"), undone_again("ng", 2)]
    expect run_after(5, rest_of_city(roy: 9, left: 1)).alerts == twice
    expect run_after(6, rest_of_city(roy: 9, left: 4)).alerts == twice + [undone("roy")]
    expect run_after(7, rest_of_city(roy: 0, left: 4)).alerts.last() == undone("roy")
    expect run_after(8, rest_of_city(roy: 0, left: 5)).alerts.last() == undone_again("ng", 3)
    remove_tables()
    expect run_after(9, "").alerts == ["0007.txt,count_fell,mayor,s1,roy,9,0,"]
  })
}

test "a safe lead holds if it becomes final, but not if it ends in a tie or a loss" with scenarios {
  with_tool(() => {
    _ = run_after(2, rest_of_city(roy: 0, left: 4))
    roy = each(4, 5, 6)
    expect run_after(3, rest_of_city(roy, left: 0)).alerts
      == if roy == 4 { [] } else { [undone("ng")] }
  })
}

test "a final lead comes undone if the city gains an area, or the contest goes" with scenarios {
  with_tool(() => {
    _ = run_after(2, rest_of_city(roy: 0, left: 0))
    if each(true, false) {
      write_file("places.csv", riverton + "\ns2,South 2,ward,south")
    } else {
      send(1, "")
      blank_out(2)
    }

    expect run_after(3, "").alerts.last() == undone("ng")
  })
}

test "a safe lead comes undone without its estimates, even after a run that stops" with scenarios {
  with_tool(() => {
    write_file("expected.csv", "contest,area,votes\nmayor,n2,2\nmayor,s1,2\n")
    _ = run_command("{command} --expected expected.csv")
    write_file("empty/.keep", "")
    expect run_command("empty --geography places.csv --out out").exit_code == 2
    expect run_after(2, "").alerts == [undone("ng")]
  })
}

fn south_cells() -> Text {
  cells_of("mayor/map-ward.csv", "s1", "status,votes,{still_out}")
}

fn undone_candidates() -> List<Text> {
  rows_of("alerts.csv")
    .filter_map(row => some((try row.strip_prefix(",lead_undone,mayor,,")).cut(',').0))
}

test "the example's night, whose winner changes after her lead has once come undone"
    with scenarios {
  with_tool(() => {
    write_example()
    expect run_after(3, south_report(ng: 0, roy: 0), with_previous).summary
      == summary("3 files applied, 1 contest, 2 alerts", open: 1)
    expect south_cells() == "waiting,,0,800,0.00,open" and undone_candidates().is_empty()

    expect run_after(4, south_report(ng: 0, roy: 0, left: 79), with_previous).summary
      == summary("4 files applied, 1 contest, 2 alerts", safe: 1)
    expect south_cells() == "waiting,,0,79,0.00,open" and undone_candidates().is_empty()

    expect run_after(5, south_report(ng: 10, roy: 10, left: 90), with_previous).summary
      == summary("5 files applied, 1 contest, 3 alerts", open: 1)
    expect south_cells() == "tied,20,1,90,18.18,open" and undone_candidates() == ["ng"]

    expect run_after(6, south_report(ng: 50, roy: 60, left: 0), with_previous).summary
      == summary("6 files applied, 1 contest, 3 alerts", final: 1)
    expect south_cells() == "leading,110,0,0,100.00,final" and undone_candidates() == ["ng"]

    // The second run finds nothing new.
    for _ in 0..2 {
      expect run_after(7, south_report(ng: 50, roy: 600, left: 0), with_previous).summary
        == summary("7 files applied, 1 contest, 4 alerts", final: 1)
      expect south_cells() == "leading,650,0,0,100.00,final" and undone_candidates() == ["ng", "ng"]
    }

    expect run_after(8, south_report(ng: 0, roy: 0), with_previous).summary
      == summary("8 files applied, 1 contest, 8 alerts", open: 1)
    expect south_cells() == "waiting,,0,800,0.00,open"
      and undone_candidates() == ["ng", "ng", "roy"]
    expect rows_of("alerts.csv")[2..5] == [
      "0008.txt,count_fell,mayor,s1,ng,50,0,",
      "0008.txt,count_fell,mayor,s1,roy,600,0,",
      "0008.txt,reopened,mayor,s1,,,,",
    ]

    expect run_after(9, south_report(ng: 0, roy: 0, left: 0), with_previous).summary
      == summary("9 files applied, 1 contest, 8 alerts", final: 1)
    expect south_cells() == "no_votes,0,0,0,,final" and undone_candidates() == ["ng", "ng", "roy"]
  })
}

// The report of a contest's only area.
data Standing { ng: Int, roy: Int, left: Int }

fn Standing.winner(self) -> Text? {
  if @ng > @roy + @left { return "ng" }
  if @roy > @ng + @left { "roy" } else { none }
}

// Runs after each file of a night. Its two contests have the same ids for their candidates.
fn check_leads(seed: Int) {
  var rng = random.new(seed)
  contests: List<Text> = ["mayor", "judge"]
  ballots = contests.map(id => ballot.replace("mayor", id).replace("city", "n1"))
  with_tool(() => {
    send(1, ballots.join("\n"))
    var latest = Map<Text, Standing>(), undone = List<(Text, Text)>(), seen = List<Alert>()
    for number in 2..14 {
      var reports = List<Text>()
      for id in contests {
        if rng.chance(0.2) { continue }
        now = Standing { ng: rng.below(4), roy: rng.below(4), left: rng.below(2) }
        reports.push("AREA|{id}|n1|{now.left}; VOTE|ng|{now.ng}; VOTE|roy|{now.roy}")
        if latest.put(id, now)?.winner() is some(winner) and now.winner() != winner {
          undone.push((id, winner))
        }
      }

      _ = run_after(number, reports.join("; "))
      told = decoded_alerts().filter(raised => raised.kind is :lead_undone)
      expect told.map(raised => (raised.contest, raised.candidate)) == undone
      expect told[..seen.size] == seen and Set.of(told).size == told.size
      seen = told
    }
  })
}

test "each time that a lead comes undone has its own lasting alert" (seed: Int) with scenarios {
  check_leads(seed)
}
