// Baselines that are missing or damaged, and those that older builds wrote.
import bytes
import codec
import server/scenarios { read_file_bytes, remove_file, run_command, write_file }
import ../baseline { Baseline }
import ../samples { ballot, written_files }
import ./helpers {
  changed, city_cells, command, decoded_alerts, falls_between_runs, held_back, rows_of, run_after,
  send, south_report, undone, undone_again, unexplained, with_previous, with_third_held_back,
  with_tool, write_example,
}

const saved_path = "out/tables/baseline.bin"

test "a lost baseline is an alert, and the next run has one again" with scenarios {
  with_tool(() => {
    _ = run_command(command)
    if each(true, false) {
      remove_file(saved_path)
    } else {
      write_file(saved_path, each("", "damaged"))
    }

    [lost] = run_after(2, "AREA|mayor|s1; VOTE|ng|500").alerts else panic("expected one alert")
    expect lost.starts_with(",baseline_lost,") and city_cells("votes") == "515"
    expect run_after(2, "AREA|mayor|s1; VOTE|ng|50").alerts
      == [lost, changed("0002.txt"), unexplained("s1,ng,500,50")]
  })
}

test "held_back alerts go with a lost baseline" with scenarios {
  with_third_held_back(() => {
    remove_file(saved_path)
    expect run_command("{with_previous} --through 2").exit_code == 0
      and falls_between_runs().is_empty()
  })
}

// Passes on a real baseline, which has files, counts and alerts.
fn with_saved(scene: fn([u8])) {
  with_tool(() => {
    send(1, ballot)
    _ = run_after(2, "AREA|mayor|n1; VOTE|ng|9; VOTE|roy|5")
    expect run_after(2, "AREA|mayor|n1; VOTE|ng|4; VOTE|roy|5").alerts.size == 2
    scene(read_file_bytes(saved_path) else panic("it wasn't written"))
  })
}

fn with_bit_changed(saved: [u8], bit: Int) -> List<u8> {
  var damaged = copy saved
  damaged[bit / 8] ^= u8(1 << (bit % 8))
  damaged
}

test "a baseline isn't read if any bit has changed, or it's cut short or has no checksum"
    with scenarios {
  with_saved(saved => {
    intact = Baseline.decode(saved) else panic("it's intact")
    for bit in 0..saved.size * 8 { expect Baseline.decode(with_bit_changed(saved, bit)) is none }
    for size in 0..saved.size { expect Baseline.decode(saved[..size]) is none }
    expect Baseline.decode(bytes.encode(intact)) is none
  })
}

test "a changed bit raises baseline_lost in place of the lasting alerts" (pick: u16)
    with scenarios {
  with_saved(saved => {
    write_file(saved_path, with_bit_changed(saved, Int(pick) % (saved.size * 8)))
    _ = run_command(command)
    [lost] = decoded_alerts() else panic("expected one alert")
    expect lost.kind is :baseline_lost and lost.detail.contains("lasting alerts")
  })
}

fn write_baseline(base64: Str) {
  saved = codec.from_base64(base64.replace("\n", "")) else panic("it's base64")
  write_file(saved_path, saved)
}

// The example's baseline.bin in base64, from the last build that had no outlook.
const older_baseline = """
  vnAqT6m1Y42Dd366s3P+ZAFYIGWPSSFgJBCK8aB3SbTZYQMwe8ZHovIQg32J6Q8GR6ZlAlggabozkJdnhNv5uYLGYv+Y4c5H
  j9g/ePuTfw2PnEvTD8aiCKA4UDu9ZKdmSJpLunvHqf1AwFThRW1heW9yGFBDcm95Qm4xGSADSDAwMDIudHh0QMCWYUVtYXlv
  cuBAQnMxGGRIMDAwMi50eHShA0QGMSjYXaIDFzLYXXriAkJuMUJ4UAJCbjJCRh5iQm5nQ3JveUVtYXlvcg==
  """

test "a baseline from before the outlook is still read" with scenarios {
  with_tool(() => {
    write_example()
    _ = run_command(with_previous)
    before = written_files()
    write_baseline(older_baseline)
    expect run_command(with_previous).exit_code == 0 and written_files() == before
  })
}

// The next test's baseline.bin after file 6, from the last build that gave a lead only one alert.
const baseline_with_lead = """
  VfllvB9QKryEd366s0L0c/5sAVggZY9JIWAkEIrxoHdJtNlhAzB7xkei8hCDfYnpDwZHpmUCWCBpujOQl2eE2/m5gsZi/5jh
  zkeP2D94+5N/DY+cS9MPxgNYINp31/DYXEw1JN+jwXblCdRdDr8uBHnjcGn0qbyrj0c2BFggxpMEzhCr1wSbwymzPedbMiZ+
  bCScQ7hHVnPkp7ikJLsFWCAzbnSOo+kLnPl9CwAVOFwYAK5AhfYZrdFUVNUhPwSLBgZYIDkd9cNSeH1g39Z/yBmpdZk1h1B9
  TEORwABuc3kUZGYbowigOFA7vWSnZkiaS7p7x6n9QMBU4UVtYXlvchhQQ3JveUJuMRkgA0gwMDAyLnR4dEDAlmFFbWF5b3Lg
  QEJzMRhkSDAwMDIudHh0WD1vbmUgcnVuIHNob3dlZCB0aGlzIGxlYWQgYXMgc2FmZSBvciBmaW5hbCBhbmQgdGhlIG5leHQg
  ZGlkbid0wH7PRW1heW9y4EJuZ0DgQKECvWRImkVtYXlvckJuZ6EDRAYxKNhdowMXMthdeuICQm4xQnhQAkJuMkJGHgZCczFC
  MjxiQm5nQ3JveUVtYXlvcg==
  """

test "a baseline from before undoings were numbered keeps its alert and its lead" with scenarios {
  with_tool(() => {
    write_example()
    _ = run_after(3, south_report(ng: 0, roy: 0), with_previous)
    _ = run_after(4, south_report(ng: 0, roy: 0, left: 79), with_previous)
    _ = run_after(5, south_report(ng: 10, roy: 10, left: 90), with_previous)
    _ = run_after(6, south_report(ng: 50, roy: 60, left: 0), with_previous)
    write_baseline(baseline_with_lead)
    _ = run_after(7, south_report(ng: 50, roy: 600, left: 0), with_previous)
    expect rows_of("alerts.csv")[2..] == [undone("ng"), undone_again("ng", 2)]
  })
}

// The baseline.bin of `with_third_held_back`, from the last build that had no held_back alerts.
const baseline_after_going_back = """
  PYeLoocLmMWEd366s0L0c/5mA1ggs4TaOzdEnSIAgIjktnrRETIgeRg+4WB9XgSOWINCdlYBWCBlj0khYCQQivGgd0m02WED
  MHvGR6LyEIN9iekPBkemZQJYIGm6M5CXZ4Tb+bmCxmL/mOHOR4/YP3j7k38Nj5xL0w/GpQigOFA7vWSnZkiaS7p7x6n9QMBU
  4UVtYXlvchhQQ3JveUJuMRkgA0gwMDAyLnR4dEDAlmFFbWF5b3LgQEJzMRhkSDAwMDIudHh0WDp0aGUgbGFzdCB0YWJsZXMg
  c2hvd2VkIG1vcmUgYW5kIG5vIG5ldyBjb3JyZWN0aW9uIHNheXMgd2h5wHbSRW1heW9y4EJuZ0JzMRgyQFg6dGhlIGxhc3Qg
  dGFibGVzIHNob3dlZCBtb3JlIGFuZCBubyBuZXcgY29ycmVjdGlvbiBzYXlzIHdoecB20kVtYXlvcuBDcm95QnMxGDxAWD1v
  bmUgcnVuIHNob3dlZCB0aGlzIGxlYWQgYXMgc2FmZSBvciBmaW5hbCBhbmQgdGhlIG5leHQgZGlkbid0wH7PRW1heW9y4EJu
  Z0DgQGChA0QGMSjYXaIDFzLYXXriAkJuMUJ4UAJCbjJCRh5iQm5nQ3JveUVtYXlvcg==
  """

test "a baseline from before held_back keeps the alerts that going back raised" with scenarios {
  with_third_held_back(() => {
    write_baseline(baseline_after_going_back)
    kept: List<Text> = [unexplained("s1,ng,50,"), unexplained("s1,roy,60,"), undone("ng")]
    expect run_command("{with_previous} --through 1").exit_code == 0
    expect rows_of("alerts.csv") == kept + [held_back("n2,ng,70,", 2), held_back("n2,roy,30,", 2)]
    expect run_command(with_previous).exit_code == 0 and rows_of("alerts.csv")[2..] == kept
  })
}
