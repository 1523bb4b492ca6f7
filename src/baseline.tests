// Lost baselines and undone leads.
import random
import server/scenarios { read_file_bytes, run_command, write_file }
import ./samples { ballot }
import ./command_tests/helpers { command, run_after, send, with_tool, written_alerts }

const saved_path = "out/tables/baseline.bin"

// Passes on a real baseline, which has files, counts and alerts.
fn with_saved(scene: fn([u8])) {
  with_tool(() => {
    send(1, ballot)
    _ = run_after(2, "AREA|mayor|n1; VOTE|ng|9; VOTE|roy|5")
    expect run_after(2, "AREA|mayor|n1; VOTE|ng|4; VOTE|roy|5").alerts.size == 2
    scene(read_file_bytes(saved_path) else panic("it wasn't written"))
  })
}

fn with_bit_changed(saved: [u8], bit: Int) -> List<u8> {
  var damaged = copy saved
  damaged[bit / 8] ^= u8(1 << (bit % 8))
  damaged
}

test "a baseline isn't read if any bit has changed, or it's cut short or has no checksum"
    with scenarios {
  with_saved(saved => {
    intact = Baseline.decode(saved) else panic("it's intact")
    for bit in 0..saved.size * 8 { expect Baseline.decode(with_bit_changed(saved, bit)) is none }
    for size in 0..saved.size { expect Baseline.decode(saved[..size]) is none }
    expect Baseline.decode(bytes.encode(intact)) is none
  })
}

test "a changed bit raises baseline_lost in place of the lasting alerts" (pick: u16)
    with scenarios {
  with_saved(saved => {
    write_file(saved_path, with_bit_changed(saved, Int(pick) % (saved.size * 8)))
    _ = run_command(command)
    [lost] = written_alerts() else panic("expected one alert")
    expect lost.kind is :baseline_lost and lost.detail.contains("lasting alerts")
  })
}

// The report of a contest's only area.
data Standing { ng: Int, roy: Int, left: Int }

fn Standing.winner(self) -> Text? {
  if @ng > @roy + @left { return "ng" }
  if @roy > @ng + @left { "roy" } else { none }
}

// Runs after each file of a night. Its two contests have the same ids for their candidates.
fn check_leads(seed: Int) {
  var rng = random.new(seed)
  contests: List<Text> = ["mayor", "judge"]
  ballots = contests.map(id => ballot.replace("mayor", id).replace("city", "n1"))
  with_tool(() => {
    send(1, ballots.join("\n"))
    var latest = Map<Text, Standing>(), undone = List<(Text, Text)>(), seen = List<Alert>()
    for number in 2..14 {
      var reports = List<Text>()
      for id in contests {
        if rng.chance(0.2) { continue }
        now = Standing { ng: rng.below(4), roy: rng.below(4), left: rng.below(2) }
        reports.push("AREA|{id}|n1|{now.left}; VOTE|ng|{now.ng}; VOTE|roy|{now.roy}")
        if latest.put(id, now)?.winner() is some(winner) and now.winner() != winner {
          undone.push((id, winner))
        }
      }

      _ = run_after(number, reports.join("; "))
      told = written_alerts().filter(raised => raised.kind is :lead_undone)
      expect told.map(raised => (raised.contest, raised.candidate)) == undone
      expect told[..seen.size] == seen and Set.of(told).size == told.size
      seen = told
    }
  })
}

test "each time that a lead comes undone has its own lasting alert" (seed: Int) with scenarios {
  check_leads(seed)
}
