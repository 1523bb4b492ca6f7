// Changes the files about one area in any way between two runs, and checks what the desk is told.
import csv
import random { Rng }
import server/scenarios { read_file, read_file_bytes, remove_file, run_command, write_file }
import ./main
import ./samples { ballot, feed_file, riverton }

// What one file says about North 1.
type Sent = missing | withdrawal | report(ng: Int, roy: Int)

fn any_file(edit rng: Rng) -> Sent {
  match rng.below(4) {
    0 => :missing
    1 => :withdrawal
    else => :report(rng.below(10), rng.below(10))
  }
}

// File 1 is the ballot.
fn number_of(position: Int) -> Int { position + 2 }

const command = "feed --geography places.csv --out out"

// Each of the `earlier` files that's now missing stops a run, and is then replaced by a blank one.
fn run_with(files: [Sent], earlier: [Sent] = []) -> List<Alert> {
  for at, sent in files {
    number = number_of(at)
    path = "feed/{number}.txt"
    match sent {
      :missing => remove_file(path)
      :withdrawal => write_file(path, feed_file(number, "WITHDRAW|mayor|n1"))
      :report(ng, roy) => {
        write_file(path, feed_file(number, "AREA|mayor|n1; VOTE|ng|{ng}; VOTE|roy|{roy}"))
      }
    }
  }

  for at, sent in earlier {
    if sent is not :missing and files[at] is :missing {
      expect run_command(command).exit_code == 2
      write_file("feed/{number_of(at)}.txt", feed_file(number_of(at), ""))
    }
  }

  _ = run_command(command)
  csv.decode<Alert>(read_file("out/tables/alerts.csv") else panic("it wasn't written"), ',')
}

fn votes_told_of(alerts: [Alert]) -> Int {
  alerts.sum(raised => (raised.before else 0) - (raised.after else 0))
}

fn check_two_runs(earlier: [Sent], later: [Sent]) {
  seen = run_with(earlier)
  news = run_with(later, earlier).filter(raised => not seen.has(raised))
  source = earlier.find_last_where(sent => sent is not :missing) else return
  :report(ng, roy) = earlier[source] else return

  // If the report that the tables showed is still in the feed, later files explain any fall.
  if later[source] == earlier[source] {
    expect not news.any(raised => raised.kind is :unexplained_fall)
  }

  (ng_lost, roy_lost) = match later.last_where(sent => sent is not :missing) {
    some(:report(ng_now, roy_now)) => (max(ng - ng_now, 0), max(roy - roy_now, 0))
    else => (ng, roy)
  }

  // Every lost vote is told of. A file from before that report can't be telling of its votes.
  older_files = List.filled_by(source, at => "{number_of(at)}.txt")
  told = news.filter(raised => not older_files.has(raised.file))
  expect votes_told_of(told) >= ng_lost + roy_lost
  expect votes_told_of(told.filter(raised => raised.candidate != "roy")) >= ng_lost
  expect votes_told_of(told.filter(raised => raised.candidate != "ng")) >= roy_lost
}

fn check_feed(seed: Int) {
  var rng = random.new(seed)
  earlier = List.filled_by(4, _ => any_file(edit rng)) + [Sent.missing]
  later = earlier.map(sent => if rng.chance(0.6) { any_file(edit rng) } else { sent })
  scenarios.run(main.main, autostart: false, () => {
    write_file("places.csv", riverton)
    write_file("feed/1.txt", feed_file(1, ballot))
    check_two_runs(earlier, later)
  })
}

test "every vote that's lost between two runs is told of, on fixed feeds" with scenarios {
  check_feed(each(0..60))
}

test "every vote that's lost between two runs is told of" (seed: Int) with scenarios {
  check_feed(seed)
}

const saved_path = "out/tables/baseline.bin"

// Passes on a real baseline, which has files, counts and alerts.
fn with_saved(scene: fn([u8])) {
  scenarios.run(main.main, autostart: false, () => {
    write_file("places.csv", riverton)
    write_file("feed/1.txt", feed_file(1, ballot))
    _ = run_with([:report(9, 5)])
    expect run_with([:report(4, 5)]).size == 2
    scene(read_file_bytes(saved_path) else panic("it wasn't written"))
  })
}

fn with_bit_changed(saved: [u8], bit: Int) -> List<u8> {
  var damaged = copy saved
  damaged[bit / 8] ^= u8(1 << (bit % 8))
  damaged
}

test "a baseline isn't read if any bit has changed, or it's cut short or has no checksum"
    with scenarios {
  with_saved(saved => {
    intact = Baseline.decode(saved) else panic("it's intact")
    for bit in 0..saved.size * 8 { expect Baseline.decode(with_bit_changed(saved, bit)) is none }
    for size in 0..saved.size { expect Baseline.decode(saved[..size]) is none }
    expect Baseline.decode(bytes.encode(intact)) is none
  })
}

test "a changed bit raises baseline_lost in place of the lasting alerts" (pick: u16)
    with scenarios {
  with_saved(saved => {
    write_file(saved_path, with_bit_changed(saved, Int(pick) % (saved.size * 8)))
    [lost] = run_with([:report(4, 5)]) else panic("expected one alert")
    expect lost.kind is :baseline_lost and lost.detail.contains("lasting alerts")
  })
}

// The report of a contest's only area.
data Standing { ng: Int, roy: Int, left: Int }

fn Standing.winner(self) -> Text? {
  if @ng > @roy + @left { return "ng" }
  if @roy > @ng + @left { "roy" } else { none }
}

// Runs after each file of a night. Its two contests have the same ids for their candidates.
fn check_leads(seed: Int) {
  var rng = random.new(seed)
  contests: List<Text> = ["mayor", "judge"]
  ballots = contests.map(id => ballot.replace("mayor", id).replace("city", "n1"))
  scenarios.run(main.main, autostart: false, () => {
    write_file("places.csv", riverton)
    write_file("feed/1.txt", feed_file(1, ballots.join("\n")))
    var latest = Map<Text, Standing>(), undone = List<(Text, Text)>(), seen = List<Alert>()
    for number in 2..14 {
      var reports = List<Text>()
      for id in contests {
        if rng.chance(0.2) { continue }
        now = Standing { ng: rng.below(4), roy: rng.below(4), left: rng.below(2) }
        reports.push("AREA|{id}|n1|{now.left}; VOTE|ng|{now.ng}; VOTE|roy|{now.roy}")
        if latest.put(id, now)?.winner() is some(winner) and now.winner() != winner {
          undone.push((id, winner))
        }
      }

      write_file("feed/{number}.txt", feed_file(number, reports.join("; ")))
      told = run_with([]).filter(raised => raised.kind is :lead_undone)
      expect told.map(raised => (raised.contest, raised.candidate)) == undone
      expect told[..seen.size] == seen and Set.of(told).size == told.size
      seen = told
    }
  })
}

test "each time that a lead comes undone has its own lasting alert" (seed: Int) with scenarios {
  check_leads(seed)
}
