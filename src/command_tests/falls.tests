// Counts that are lower than the last tables showed. through.tests has those from going back.
import random { Rng }
import server/scenarios { CommandResult, remove_file, run_command }
import ../alert { Alert }
import ../samples { ballot }
import ./helpers {
  blank_out, changed, city_cells, command, decoded_alerts, file_name, rows_of, run_after, send,
  summary, unexplained, with_tool,
}

test "a count that falls because its file was overwritten has an alert, which stays"
    with scenarios {
  with_tool(() => {
    expect run_after(2, "AREA|mayor|s1; VOTE|ng|500").alerts.is_empty()
    fall = unexplained("s1,ng,500,50")
    told: List<Text> = [changed("0002.txt"), fall]
    expect run_after(2, "AREA|mayor|s1; VOTE|ng|50").alerts == told and city_cells("votes") == "65"
    expect run_after(2, "AREA|mayor|s1; VOTE|ng|50").alerts == told
    expect run_after(2, "AREA|mayor|s1; VOTE|ng|500").alerts == told
    expect run_after(2, "AREA|mayor|s1; VOTE|ng|50").alerts == told + [fall]
  })
}

test "a report that goes with its file has an alert, which doesn't show it as zero" with scenarios {
  with_tool(() => {
    _ = run_after(2, "AREA|mayor|s1; VOTE|ng|500")
    blank_out(2)
    expect run_command(command)
      == CommandResult { stdout: summary("2 files applied, 1 contest, 2 alerts", unknown: 1) }
    expect rows_of("alerts.csv") == [changed("0002.txt"), unexplained("s1,ng,500,")]
      and city_cells("votes") == "15"
  })
}

test "an alert that the desk has already seen doesn't explain a new fall" with scenarios {
  with_tool(() => {
    seen = run_after(2, "AREA|mayor|n1; VOTE|ng|1; VOTE|roy|5").alerts
    expect run_after(3, "AREA|mayor|n1; VOTE|ng|9; VOTE|roy|5").alerts == seen
    expect run_after(3, "AREA|mayor|n1; VOTE|ng|2; VOTE|roy|5").alerts
      == seen + [changed("0003.txt"), unexplained("n1,ng,9,2")]
  })
}

test "a small correction doesn't explain a large fall" with scenarios {
  with_tool(() => {
    _ = run_after(2, "AREA|mayor|n1; VOTE|ng|500; VOTE|roy|5")
    expect run_after(2, "AREA|mayor|n1; VOTE|ng|9; VOTE|roy|5").alerts
      == ["0002.txt,count_fell,mayor,n1,ng,10,9,", changed("0002.txt"), unexplained("n1,ng,500,9")]
  })
}

test "a late file's correction of an earlier report doesn't explain a fall" with scenarios {
  with_tool(() => {
    for number, count in Map.of_pairs([(3, 8), (4, 1), (5, 7)]) {
      send(number, "AREA|mayor|n1; VOTE|ng|{count}")
    }

    _ = run_command(command)
    blank_out(5)
    expect run_after(2, "AREA|mayor|n1; VOTE|ng|9").alerts.last() == unexplained("n1,ng,7,1")
  })
}

test "the withdrawal of an earlier report doesn't explain a fall" with scenarios {
  with_tool(() => {
    send(3, "WITHDRAW|mayor|n1")
    send(4, "AREA|mayor|n1; VOTE|ng|400")
    _ = run_command(command)
    send(4, "AREA|mayor|n1; VOTE|ng|40")
    expect run_after(2, "AREA|mayor|n1; VOTE|ng|650; VOTE|roy|5").alerts
      == ["0003.txt,withdrawn,mayor,n1,,655,,", changed("0004.txt"), unexplained("n1,ng,400,40")]
  })
}

test "a withdrawal of fewer votes than the tables showed doesn't explain a fall" with scenarios {
  with_tool(() => {
    _ = run_after(2, "AREA|mayor|s1; VOTE|ng|500; VOTE|roy|500")
    send(3, "WITHDRAW|mayor|s1")
    expect run_after(2, "AREA|mayor|s1; VOTE|ng|5; VOTE|roy|500").alerts == [
      "0003.txt,withdrawn,mayor,s1,,505,,",
      changed("0002.txt"),
      unexplained("s1,ng,500,"),
      unexplained("s1,roy,500,"),
    ]
  })
}

// What one file says about North 1.
type Sent = missing | withdrawal | report(ng: Int, roy: Int)

fn any_file(edit rng: Rng) -> Sent {
  match rng.below(4) {
    0 => :missing
    1 => :withdrawal
    else => :report(rng.below(10), rng.below(10))
  }
}

// File 1 is the ballot.
fn number_of(position: Int) -> Int { position + 2 }

// Each of the `earlier` files that's now missing stops a run, and is then replaced by a blank one.
fn run_with(files: [Sent], earlier: [Sent] = []) -> List<Alert> {
  for at, sent in files {
    number = number_of(at)
    match sent {
      :missing => remove_file("feed/{file_name(number)}")
      :withdrawal => send(number, "WITHDRAW|mayor|n1")
      :report(ng, roy) => send(number, "AREA|mayor|n1; VOTE|ng|{ng}; VOTE|roy|{roy}")
    }
  }

  for at, sent in earlier {
    if sent is not :missing and files[at] is :missing {
      expect run_command(command).exit_code == 2
      blank_out(number_of(at))
    }
  }

  _ = run_command(command)
  decoded_alerts()
}

fn votes_told_of(alerts: [Alert]) -> Int {
  alerts.sum(raised => (raised.before else 0) - (raised.after else 0))
}

fn check_two_runs(earlier: [Sent], later: [Sent]) {
  seen = run_with(earlier)
  news = run_with(later, earlier).filter(raised => not seen.has(raised))
  source = earlier.find_last_where(sent => sent is not :missing) else return
  :report(ng, roy) = earlier[source] else return

  // If the report that the tables showed is still in the feed, later files explain any fall.
  if later[source] == earlier[source] {
    expect not news.any(raised => raised.kind is :unexplained_fall)
  }

  (ng_lost, roy_lost) = match later.last_where(sent => sent is not :missing) {
    some(:report(ng_now, roy_now)) => (max(ng - ng_now, 0), max(roy - roy_now, 0))
    else => (ng, roy)
  }

  // Every lost vote is told of. A file from before that report can't be telling of its votes.
  older_files = List.filled_by(source, at => file_name(number_of(at)))
  told = news.filter(raised => not older_files.has(raised.file))
  expect votes_told_of(told) >= ng_lost + roy_lost
  expect votes_told_of(told.filter(raised => raised.candidate != "roy")) >= ng_lost
  expect votes_told_of(told.filter(raised => raised.candidate != "ng")) >= roy_lost
}

// Changes the files about one area in any way between two runs, and checks what the desk is told.
fn check_feed(seed: Int) {
  var rng = random.new(seed)
  earlier = List.filled_by(4, _ => any_file(edit rng)) + [Sent.missing]
  later = earlier.map(sent => if rng.chance(0.6) { any_file(edit rng) } else { sent })
  with_tool(() => {
    send(1, ballot)
    check_two_runs(earlier, later)
  })
}

test "every vote that's lost between two runs is told of, on fixed feeds" with scenarios {
  check_feed(each(0..60))
}

test "every vote that's lost between two runs is told of" (seed: Int) with scenarios {
  check_feed(seed)
}
