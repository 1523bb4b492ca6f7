// These tests run the real main on a simulated machine.
import codec
import file_details
import io
import sim
import server/scenarios {
  CommandResult, check_all_or_nothing, check_concurrent, main_host, read_file, remove_file,
  run_command, start_command, write_file,
}
import ./samples { ballot, feed_file, riverton, written_files }
import ./command_tests/helpers {
  blank_out, cells_of, changed, city_cells, command, example_last, example_second,
  falls_between_runs, held_back, refused, remove_tables, rows_of, run_after, send, south_again,
  south_report, still_out, stopped_for, summary, undone, undone_again, unexplained,
  with_every_input, with_previous, with_third_held_back, with_tool, write_example,
  write_three_files,
}

test "a night of reports, a correction and a withdrawal" with scenarios {
  with_tool(() => {
    expect run_command(command)
      == CommandResult { stdout: summary("1 file applied, 1 contest, 0 alerts", unknown: 1) }
    expect city_cells("votes") == "15" and rows_of("alerts.csv").is_empty()
    send(2, "AREA|mayor|s1; VOTE|ng|100; VOTE|roy|200")
    send(3, "AREA|mayor|s1; VOTE|ng|100; VOTE|roy|20")
    send(4, "WITHDRAW|mayor|n1")
    expect run_command(command).exit_code == 0 and city_cells("votes") == "120"
    expect rows_of("alerts.csv")
      == ["0003.txt,count_fell,mayor,s1,roy,200,20,", "0004.txt,withdrawn,mayor,n1,,15,,"]
  })
}

test "the summary has commas in thousands" {
  row = MapRow {
    contest: "mayor",
    contest_name: "Mayor",
    place: "n1",
    place_name: "North 1",
    areas_reported: 0,
    areas: 1,
    percent_reported: 0.00,
    status: :waiting,
    areas_partial: 0,
    votes_out: none,
    percent_counted: none,
    outlook: :unknown,
  }

  expect count_outlooks(List.filled(1200, row)) == "0 final, 0 safe, 0 open, 1,200 unknown"
}

// Ng leads by 5 in North, which is final, and South 1 has only votes for Roy.
fn rest_of_city(roy: Int, left: Int) -> Text {
  "AREA|mayor|n2|0; VOTE|ng|0; AREA|mayor|s1|{left}; VOTE|roy|{roy}"
}

test "a lead that comes undone has a lasting alert each time, which says which time it is"
    with scenarios {
  with_tool(() => {
    expect run_after(2, rest_of_city(roy: 0, left: 4)).alerts.is_empty()
    expect run_after(3, rest_of_city(roy: 0, left: 5)).alerts == [undone("ng")]
    expect run_after(4, rest_of_city(roy: 0, left: 4)).alerts == [undone("ng")]
    twice: List<Text> = [undone("ng"), undone_again("ng", 2)]
    expect run_after(5, rest_of_city(roy: 9, left: 1)).alerts == twice
    expect run_after(6, rest_of_city(roy: 9, left: 4)).alerts == twice + [undone("roy")]
    expect run_after(7, rest_of_city(roy: 0, left: 4)).alerts.last() == undone("roy")
    expect run_after(8, rest_of_city(roy: 0, left: 5)).alerts.last() == undone_again("ng", 3)
    remove_tables()
    expect run_after(9, "").alerts == ["0007.txt,count_fell,mayor,s1,roy,9,0,"]
  })
}

test "a safe lead holds if it becomes final, but not if it ends in a tie or a loss" with scenarios {
  with_tool(() => {
    _ = run_after(2, rest_of_city(roy: 0, left: 4))
    roy = each(4, 5, 6)
    expect run_after(3, rest_of_city(roy, left: 0)).alerts
      == if roy == 4 { [] } else { [undone("ng")] }
  })
}

test "a final lead comes undone if the city gains an area, or the contest goes" with scenarios {
  with_tool(() => {
    _ = run_after(2, rest_of_city(roy: 0, left: 0))
    if each(true, false) {
      write_file("places.csv", riverton + "\ns2,South 2,ward,south")
    } else {
      send(1, "")
      blank_out(2)
    }

    expect run_after(3, "").alerts.last() == undone("ng")
  })
}

test "a safe lead comes undone without its estimates, even after a run that stops" with scenarios {
  with_tool(() => {
    write_file("expected.csv", "contest,area,votes\nmayor,n2,2\nmayor,s1,2\n")
    _ = run_command("{command} --expected expected.csv")
    write_file("empty/.keep", "")
    expect run_command("empty --geography places.csv --out out").exit_code == 2
    expect run_after(2, "").alerts == [undone("ng")]
  })
}

test "a lost baseline is an alert, and the next run has one again" with scenarios {
  with_tool(() => {
    _ = run_command(command)
    path = "out/tables/baseline.bin"
    if each(true, false) { remove_file(path) } else { write_file(path, each("", "damaged")) }
    [lost] = run_after(2, "AREA|mayor|s1; VOTE|ng|500").alerts else panic("expected one alert")
    expect lost.starts_with(",baseline_lost,") and city_cells("votes") == "515"
    expect run_after(2, "AREA|mayor|s1; VOTE|ng|50").alerts
      == [lost, changed("0002.txt"), unexplained("s1,ng,500,50")]
  })
}

test "a contest that has left the feed leaves no table behind" with scenarios {
  with_tool(() => {
    _ = run_command(command)
    send(1, "CONTEST|judge|Judge|city")
    expect run_command(command).exit_code == 0
    expect read_file("out/tables/mayor/candidates.csv") is none
  })
}

test "the tables never replace an input, or a folder of other files" with scenarios {
  with_tool(() => {
    write_file("out/tables/places.csv", riverton)
    expect run_command("feed --geography out/tables/places.csv --out out")
      == refused("out/tables/places.csv is in the folder that the tables replace")
    expect run_command(command) == refused("out/tables holds other files, so it wasn't replaced")
    expect run_command("feed --geography places.csv --out feed/out")
      == refused("--out can't be in the feed's folder")
    expect read_file("out/tables/places.csv") == riverton
  })
}

test "an --out that's a file is a wrong option" with scenarios {
  with_tool(() => {
    expect run_command("feed --geography places.csv --out places.csv")
      == refused("places.csv: it isn't a folder")
  })
}

test "whatever fails, the tables are all old or all new" with scenarios {
  set_time_limit(120s)
  with_tool(() => {
    if each(true, false) { _ = run_command(command) }
    send(2, "AREA|mayor|n1; VOTE|ng|9; VOTE|roy|50")
    check_all_or_nothing(command)
  })
}

test "whatever fails, a fall between runs gets just one alert" with scenarios {
  set_time_limit(120s)
  with_tool(() => {
    _ = run_after(2, "AREA|mayor|s1; VOTE|ng|500")
    blank_out(2)
    check_all_or_nothing(command)
  })
}

// Applies two files, on a disk that can't swap two folders.
fn without_swaps(scene: fn()) {
  with_tool(() => {
    main_host().edit_disk(disk => { disk.supports_swaps = false })
    _ = run_after(2, "AREA|mayor|s1; VOTE|ng|500")
    scene()
  })
}

test "on a disk that can't swap two folders, no failure hides a fall" with scenarios {
  set_time_limit(120s)
  without_swaps(() => {
    blank_out(2)
    simulate(() => { _ = run_command(command) })
    expect run_command(command).exit_code == 0
    expect rows_of("alerts.csv") == [changed("0002.txt"), unexplained("s1,ng,500,")]
      and city_cells("votes") == "15"
  })
}

test "whatever fails, a run that has lost a file leaves the tables" with scenarios {
  with_tool(() => {
    _ = run_after(2, "WITHDRAW|mayor|n1")
    before = written_files()
    remove_file("feed/0002.txt")
    simulate(() => { _ = run_command(command) })
    expect run_command(command) == stopped_for(2, "it's missing") and written_files() == before
  })
}

test "a run that can't put the old tables back doesn't go on without them" with scenarios {
  without_swaps(() => {
    blank_out(2)

    // The first run can move neither folder into place, and the second fails to recover.
    faults = [1, 2, 3].map(call => "error(FileControl.rename_new_in, {call}, failed(other))")
    simulate(replay: faults.join(", "), () => {
      for _ in 0..2 { expect run_command(command).exit_code == 3 }
    })

    expect run_command(command).exit_code == 0
    expect rows_of("alerts.csv") == [changed("0002.txt"), unexplained("s1,ng,500,")]
  })
}

// The first of these renames puts the new tables in place.
fn run_until_rename(call: Int) {
  simulate(replay: "crash(FileControl.rename_new_in, {call})", () => { _ = run_command(command) })
}

const fresh_start = CommandResult {
  stdout: summary("1 file applied, 1 contest, 0 alerts", unknown: 1),
}

test "removing the tables starts afresh, after a run that's killed once they're in place"
    with scenarios {
  without_swaps(() => {
    run_until_rename(2)
    remove_tables()
    remove_file("feed/0002.txt")
    expect run_command(command) == fresh_start
  })
}

// What an earlier run may have left. Others can read a leftover folder that has been `opened`.
type Leftover = nothing | tables_missing | tables_replaced | opened

// This can't use `run_until_rename`, since a test that replays a fault tries no others.
fn leave_behind(leftover: Leftover) {
  for _ in 0..2 { FileControl.rename_new_in.answer_next(:failed(:other)) }
  expect run_command(command).exit_code == 3 and not io.exists("out/tables")
  if leftover is :tables_missing { return }
  stage: Path = "out/.partial-tree-of-tables"
  io.rename("{stage}/{io.list_names(stage)[0]}", "out/tables")
  if leftover is :opened { file_details.chmod(stage, 0o755) }
}

test "whatever fails, missing tables come back just if a run left them missing" with scenarios {
  set_time_limit(120s)
  without_swaps(() => {
    before = written_files()
    leftover = each(Leftover.all)
    if leftover is not :nothing { leave_behind(leftover) }
    simulate(() => { _ = run_command(command) })
    was_left_missing = not io.exists("out/tables")
    remove_tables()
    remove_file("feed/0002.txt")
    if was_left_missing {
      expect run_command(command) == stopped_for(2, "it's missing") and written_files() == before
    } else {
      expect run_command(command) == fresh_start
    }
  })
}

test "removing --out starts afresh, even if a run left the tables missing" with scenarios {
  without_swaps(() => {
    run_until_rename(each(1, 2))
    io.remove_tree("out")
    remove_file("feed/0002.txt")
    expect run_command(command) == fresh_start
  })
}

test "two runs at once act as if one ran after the other" with scenarios {
  set_time_limit(120s)
  with_tool(() => {
    write_file("later/0001.txt", feed_file(1, "{ballot}; AREA|mayor|s1; VOTE|ng|9"))
    check_concurrent(command, "later --geography places.csv --out out")
  })
}

test "a run with a shorter feed can't undo one that's under way" with scenarios {
  set_time_limit(120s)
  with_tool(() => {
    write_file("empty/.keep", "")
    check_concurrent("empty --geography places.csv --out out", command)
  })
}

test "the README's example" with scenarios {
  with_tool(() => {
    write_example()
    expect run_command("{command} --previous last.csv")
      == CommandResult { stdout: summary("2 files applied, 1 contest, 2 alerts", open: 1) }
    expect rows_of("mayor/change.csv")[0] == "city,city,Green,1,120,90,60.00,45.00,15.00"
  })
}

fn write_baseline(base64: Str) {
  saved = codec.from_base64(base64.replace("\n", "")) else panic("it's base64")
  write_file("out/tables/baseline.bin", saved)
}

// The example's baseline.bin in base64, from the last build that had no outlook.
const older_baseline = """
  vnAqT6m1Y42Dd366s3P+ZAFYIGWPSSFgJBCK8aB3SbTZYQMwe8ZHovIQg32J6Q8GR6ZlAlggabozkJdnhNv5uYLGYv+Y4c5H
  j9g/ePuTfw2PnEvTD8aiCKA4UDu9ZKdmSJpLunvHqf1AwFThRW1heW9yGFBDcm95Qm4xGSADSDAwMDIudHh0QMCWYUVtYXlv
  cuBAQnMxGGRIMDAwMi50eHShA0QGMSjYXaIDFzLYXXriAkJuMUJ4UAJCbjJCRh5iQm5nQ3JveUVtYXlvcg==
  """

test "a baseline from before the outlook is still read" with scenarios {
  with_tool(() => {
    write_example()
    _ = run_command(with_previous)
    before = written_files()
    write_baseline(older_baseline)
    expect run_command(with_previous).exit_code == 0 and written_files() == before
  })
}

fn south_cells() -> Text {
  cells_of("mayor/map-ward.csv", "s1", "status,votes,{still_out}")
}

fn undone_candidates() -> List<Text> {
  rows_of("alerts.csv")
    .filter_map(row => some((try row.strip_prefix(",lead_undone,mayor,,")).cut(',').0))
}

test "the example's night, whose winner changes after her lead has once come undone"
    with scenarios {
  with_tool(() => {
    write_example()
    expect run_after(3, south_report(ng: 0, roy: 0), with_previous).summary
      == summary("3 files applied, 1 contest, 2 alerts", open: 1)
    expect south_cells() == "waiting,,0,800,0.00,open" and undone_candidates().is_empty()

    expect run_after(4, south_report(ng: 0, roy: 0, left: 79), with_previous).summary
      == summary("4 files applied, 1 contest, 2 alerts", safe: 1)
    expect south_cells() == "waiting,,0,79,0.00,open" and undone_candidates().is_empty()

    expect run_after(5, south_report(ng: 10, roy: 10, left: 90), with_previous).summary
      == summary("5 files applied, 1 contest, 3 alerts", open: 1)
    expect south_cells() == "tied,20,1,90,18.18,open" and undone_candidates() == ["ng"]

    expect run_after(6, south_report(ng: 50, roy: 60, left: 0), with_previous).summary
      == summary("6 files applied, 1 contest, 3 alerts", final: 1)
    expect south_cells() == "leading,110,0,0,100.00,final" and undone_candidates() == ["ng"]

    // The second run finds nothing new.
    for _ in 0..2 {
      expect run_after(7, south_report(ng: 50, roy: 600, left: 0), with_previous).summary
        == summary("7 files applied, 1 contest, 4 alerts", final: 1)
      expect south_cells() == "leading,650,0,0,100.00,final" and undone_candidates() == ["ng", "ng"]
    }

    expect run_after(8, south_report(ng: 0, roy: 0), with_previous).summary
      == summary("8 files applied, 1 contest, 8 alerts", open: 1)
    expect south_cells() == "waiting,,0,800,0.00,open"
      and undone_candidates() == ["ng", "ng", "roy"]
    expect rows_of("alerts.csv")[2..5] == [
      "0008.txt,count_fell,mayor,s1,ng,50,0,",
      "0008.txt,count_fell,mayor,s1,roy,600,0,",
      "0008.txt,reopened,mayor,s1,,,,",
    ]

    expect run_after(9, south_report(ng: 0, roy: 0, left: 0), with_previous).summary
      == summary("9 files applied, 1 contest, 8 alerts", final: 1)
    expect south_cells() == "no_votes,0,0,0,,final" and undone_candidates() == ["ng", "ng", "roy"]
  })
}

// That night's baseline.bin after file 6, from the last build that gave a lead only one alert.
const baseline_with_lead = """
  VfllvB9QKryEd366s0L0c/5sAVggZY9JIWAkEIrxoHdJtNlhAzB7xkei8hCDfYnpDwZHpmUCWCBpujOQl2eE2/m5gsZi/5jh
  zkeP2D94+5N/DY+cS9MPxgNYINp31/DYXEw1JN+jwXblCdRdDr8uBHnjcGn0qbyrj0c2BFggxpMEzhCr1wSbwymzPedbMiZ+
  bCScQ7hHVnPkp7ikJLsFWCAzbnSOo+kLnPl9CwAVOFwYAK5AhfYZrdFUVNUhPwSLBgZYIDkd9cNSeH1g39Z/yBmpdZk1h1B9
  TEORwABuc3kUZGYbowigOFA7vWSnZkiaS7p7x6n9QMBU4UVtYXlvchhQQ3JveUJuMRkgA0gwMDAyLnR4dEDAlmFFbWF5b3Lg
  QEJzMRhkSDAwMDIudHh0WD1vbmUgcnVuIHNob3dlZCB0aGlzIGxlYWQgYXMgc2FmZSBvciBmaW5hbCBhbmQgdGhlIG5leHQg
  ZGlkbid0wH7PRW1heW9y4EJuZ0DgQKECvWRImkVtYXlvckJuZ6EDRAYxKNhdowMXMthdeuICQm4xQnhQAkJuMkJGHgZCczFC
  MjxiQm5nQ3JveUVtYXlvcg==
  """

test "a baseline from before undoings were numbered keeps its alert and its lead" with scenarios {
  with_tool(() => {
    write_example()
    _ = run_after(3, south_report(ng: 0, roy: 0), with_previous)
    _ = run_after(4, south_report(ng: 0, roy: 0, left: 79), with_previous)
    _ = run_after(5, south_report(ng: 10, roy: 10, left: 90), with_previous)
    _ = run_after(6, south_report(ng: 50, roy: 60, left: 0), with_previous)
    write_baseline(baseline_with_lead)
    _ = run_after(7, south_report(ng: 50, roy: 600, left: 0), with_previous)
    expect rows_of("alerts.csv")[2..] == [undone("ng"), undone_again("ng", 2)]
  })
}

test "--through shows the night as it stood at each file" with scenarios {
  with_tool(() => {
    write_three_files()
    expect run_command("{with_previous} --through 1") == CommandResult {
      stdout: summary("1 file applied, 1 contest, 0 alerts", unknown: 1)
        + "through file 1: 2 later files held back\n",
    }

    expect city_cells("votes,leader") == "1020,roy"

    expect run_command("{with_previous} --through 0002") == CommandResult {
      stdout: summary("2 files applied, 1 contest, 2 alerts", open: 1)
        + "through file 2: 1 later file held back\n",
    }

    expect city_cells("votes,leader") == "300,ng"

    whole = summary("3 files applied, 1 contest, 2 alerts", final: 1)
    expect run_command(with_previous) == CommandResult { stdout: whole }
      and city_cells("votes,leader") == "410,ng"
    before = written_files()
    for (number, shown) in [
      ("1000", "1,000"),
      ("9223372036854775807", "9,223,372,036,854,775,807"),
    ] {
      expect run_command("{with_previous} --through {number}")
        == CommandResult { stdout: whole + "through file {shown}: 0 later files held back\n" }
      expect written_files() == before
    }
  })
}

test "damage, doubles and gaps are told of only up to --through" with scenarios {
  with_tool(() => {
    write_example()
    write_file("feed/0003.txt", feed_file(3, south_again).replace("END|3|110", "END|3|111"))
    sixth = feed_file(6, "AREA|mayor|s1; VOTE|ng|50; VOTE|roy|600")
    for name in ["0006.txt", "6.txt"] { write_file("feed/{name}", sixth) }
    expect run_command("{with_previous} --through 2") == CommandResult {
      stdout: summary("2 files applied, 1 contest, 2 alerts", open: 1)
        + "through file 2: 3 later files held back\n",
    }

    expect city_cells("votes,leader") == "300,ng"

    third =
      "returns: 0003.txt was left out: line 5: the trailer counts 111 votes, but there are 110\n"
    expect run_command("{with_previous} --through 4") == CommandResult {
      exit_code: 1,
      stdout: summary("2 files applied, 1 contest, 4 alerts", open: 1)
        + "through file 4: 2 later files held back\n",
      stderr: third + "returns: file 4 hasn't arrived\n",
    }

    expect city_cells("votes,leader") == "300,ng"
    expect run_command("{with_previous} --through 5").stderr
      == third + "returns: files 4 to 5 haven't arrived\n"
  })
}

test "what isn't a numbered file is ignored, and not held back" with scenarios {
  with_tool(() => {
    write_example()
    write_file("feed/0003.part", "FILE|3\n")
    expect run_command("{with_previous} --through 1") == CommandResult {
      exit_code: 1,
      stdout: summary("1 file applied, 1 contest, 1 alert", unknown: 1)
        + "through file 1: 1 later file held back\n",
      stderr: "returns: 0003.part was left out: it isn't a plain file with a name such as 0001.txt\n",
    }
  })
}

test "a file that's held back isn't read" with scenarios {
  with_tool(() => {
    write_three_files()
    file_details.chmod("feed/0003.txt", 0)
    expect run_command(with_previous) == refused("feed/0003.txt: access is denied")
    expect run_command("{with_previous} --through 2").exit_code == 0
  })
}

test "the count of files held back has commas in thousands" with scenarios {
  with_tool(() => {
    for number in 2..=1001 { write_file("feed/{number}.txt", "") }
    expect run_command("{command} --through 1").stdout.lines().last()
      == "through file 1: 1,000 later files held back"
  })
}

test "a --through that isn't a file's number writes nothing" with scenarios {
  with_tool(() => {
    number = each("0", "000", "-1", "+2", "2.txt", "2.0", "1,000", "1_0", "9223372036854775808", "")
    outcome = run_command("{command} --through={number}")
    expect outcome.exit_code == 2 and outcome.stdout == "" and outcome.stderr.contains("--through")
    expect not main_host().edit_disk(disk => disk.is_folder("out"))
  })
}

test "going back has alerts for its counts until they're back, and a lasting one for a lead"
    with scenarios {
  with_third_held_back(() => {
    told = rows_of("alerts.csv")
    expect told[2..] == [held_back("s1,ng,50,", 3), held_back("s1,roy,60,", 3), undone("ng")]
    expect city_cells("votes,leader") == "300,ng"
    expect run_command(with_previous).exit_code == 0 and city_cells("votes,leader") == "410,ng"
    expect rows_of("alerts.csv") == told[..2] + [undone("ng")]
  })
}

test "held_back alerts go with a lost baseline" with scenarios {
  with_third_held_back(() => {
    remove_file("out/tables/baseline.bin")
    expect run_command("{with_previous} --through 2").exit_code == 0
      and falls_between_runs().is_empty()
  })
}

// The baseline.bin of `with_third_held_back`, from the last build that had no held_back alerts.
const baseline_after_going_back = """
  PYeLoocLmMWEd366s0L0c/5mA1ggs4TaOzdEnSIAgIjktnrRETIgeRg+4WB9XgSOWINCdlYBWCBlj0khYCQQivGgd0m02WED
  MHvGR6LyEIN9iekPBkemZQJYIGm6M5CXZ4Tb+bmCxmL/mOHOR4/YP3j7k38Nj5xL0w/GpQigOFA7vWSnZkiaS7p7x6n9QMBU
  4UVtYXlvchhQQ3JveUJuMRkgA0gwMDAyLnR4dEDAlmFFbWF5b3LgQEJzMRhkSDAwMDIudHh0WDp0aGUgbGFzdCB0YWJsZXMg
  c2hvd2VkIG1vcmUgYW5kIG5vIG5ldyBjb3JyZWN0aW9uIHNheXMgd2h5wHbSRW1heW9y4EJuZ0JzMRgyQFg6dGhlIGxhc3Qg
  dGFibGVzIHNob3dlZCBtb3JlIGFuZCBubyBuZXcgY29ycmVjdGlvbiBzYXlzIHdoecB20kVtYXlvcuBDcm95QnMxGDxAWD1v
  bmUgcnVuIHNob3dlZCB0aGlzIGxlYWQgYXMgc2FmZSBvciBmaW5hbCBhbmQgdGhlIG5leHQgZGlkbid0wH7PRW1heW9y4EJu
  Z0DgQGChA0QGMSjYXaIDFzLYXXriAkJuMUJ4UAJCbjJCRh5iQm5nQ3JveUVtYXlvcg==
  """

test "a baseline from before held_back keeps the alerts that going back raised" with scenarios {
  with_third_held_back(() => {
    write_baseline(baseline_after_going_back)
    kept: List<Text> = [unexplained("s1,ng,50,"), unexplained("s1,roy,60,"), undone("ng")]
    expect run_command("{with_previous} --through 1").exit_code == 0
    expect rows_of("alerts.csv") == kept + [held_back("n2,ng,70,", 2), held_back("n2,roy,30,", 2)]
    expect run_command(with_previous).exit_code == 0 and rows_of("alerts.csv")[2..] == kept
  })
}

test "going back and on again leaves only the real falls" with scenarios {
  with_tool(() => {
    write_three_files()
    expect run_command(with_previous)
      == CommandResult { stdout: summary("3 files applied, 1 contest, 2 alerts", final: 1) }

    expect run_command("{with_previous} --through 1") == CommandResult {
      stdout: summary("1 file applied, 1 contest, 4 alerts", unknown: 1)
        + "through file 1: 2 later files held back\n",
    }

    south = held_back("s1,roy,60,30", 3)
    expect falls_between_runs() == [held_back("n2,ng,70,", 2), held_back("n2,roy,30,", 2), south]

    third_held = "through file 2: 1 later file held back\n"
    expect run_command("{with_previous} --through 2") == CommandResult {
      stdout: summary("2 files applied, 1 contest, 4 alerts", open: 1) + third_held,
    }

    expect falls_between_runs() == [south]

    expect run_command(with_previous)
      == CommandResult { stdout: summary("3 files applied, 1 contest, 3 alerts", final: 1) }
    expect falls_between_runs().is_empty()

    write_file("feed/0002.txt", example_second.replace("ng|70", "ng|60").replace("|300", "|290"))
    expect run_command("{with_previous} --through 2") == CommandResult {
      stdout: summary("2 files applied, 1 contest, 8 alerts", open: 1) + third_held,
    }

    real = unexplained("n2,ng,70,60")
    expect falls_between_runs() == [real, held_back("s1,ng,50,", 3), held_back("s1,roy,60,", 3)]

    expect run_command(with_previous)
      == CommandResult { stdout: summary("3 files applied, 1 contest, 6 alerts", final: 1) }
    expect falls_between_runs() == [real]
  })
}

test "a file that changes while it's held back has an alert once it's applied again"
    with scenarios {
  with_third_held_back(() => {
    before = written_files()
    send(3, "AREA|mayor|s1; VOTE|ng|50; VOTE|roy|600")
    expect run_command("{with_previous} --through 2").exit_code == 0 and written_files() == before
    expect run_command("{with_previous} --through 1").exit_code == 0
    expect run_command("{with_previous} --through 3").exit_code == 0
      and city_cells("votes,leader") == "950,roy"
    expect rows_of("alerts.csv").filter(row => row.contains("file_changed"))
      == [changed("0003.txt")]
  })
}

test "a file that's damaged or doubled while it's held back stops the run that reaches it"
    with scenarios {
  with_third_held_back(() => {
    before = written_files()
    (name, problem) =
      each(("0003.txt", "it's empty or cut short"), ("3.txt", "another file also has the number 3"))

    write_file("feed/{name}", "")
    expect run_command("{with_previous} --through 2").exit_code == 0 and written_files() == before
    expect run_command(with_previous) == stopped_for(3, "{name} is refused: {problem}")
    expect written_files() == before
  })
}

test "an applied file that has gone stops the run, even if it's above --through" with scenarios {
  with_third_held_back(() => {
    if each(true, false) { _ = run_command(with_previous) }
    before = written_files()
    remove_file("feed/0003.txt")
    expect run_command("{with_previous} --through {each("2", "3")}")
      == stopped_for(3, "it's missing")
    expect written_files() == before
  })
}

test "a file that has only ever been held back may change or go" with scenarios {
  with_tool(() => {
    write_three_files()
    _ = run_command("{with_previous} --through 2")
    told = rows_of("alerts.csv")
    remove_file("feed/0003.txt")
    if each(true, false) { blank_out(3) }
    expect run_command(with_previous).exit_code == 0 and rows_of("alerts.csv") == told
  })
}

test "a run that goes back and one that goes on act as if one ran after the other" with scenarios {
  set_time_limit(120s)
  with_tool(() => {
    send(2, south_again)
    check_concurrent("{command} --through 1", command)
  })
}

// Starts a run while another has --out, and lets it have its turn after `meanwhile`.
fn run_after_waiting(arguments: Str, meanwhile: fn()) -> Int? {
  lock = io.lock("out/")
  waiting = start_command(arguments)
  expect waiting.wait_for_exit(1s) is none
  meanwhile()
  _ = take lock
  waiting.wait_for_exit(1m)
}

test "an estimate that's mended while a run waits doesn't leave a false safe" with scenarios {
  with_tool(() => {
    write_example()
    _ = run_command(with_previous)
    write_file("expected.csv", "contest,area,votes\nmayor,s1,8\n")
    exit_code = run_after_waiting(with_every_input, () => {
      write_file("expected.csv", "contest,area,votes\nmayor,s1,800\n")
    })

    expect exit_code == 0 and city_cells("votes_out,percent_counted,outlook") == "800,27.27,open"
  })
}

test "a waiting run uses each input as it stands when its turn comes" with scenarios {
  with_tool(() => {
    write_example()
    write_file("expected.csv", "contest,area,votes\nmayor,s1,8\n")
    _ = run_command(with_every_input)
    before = written_files()
    (path, edited) = each(
      ("places.csv", riverton + "\ns2,South 2,ward,south"),
      ("last.csv", example_last.utf8_lossy().replace("110", "1100")),
      ("expected.csv", "contest,area,votes\nmayor,s1,800\n"),
      ("feed/0002.txt", feed_file(2, south_again)),
    )

    // The run may start before the input is there at all.
    if each(true, false) { remove_file(path) }
    is_sound = each(true, false)
    exit_code = run_after_waiting(with_every_input, () => {
      write_file(path, if is_sound { edited } else { "damaged" })
    })

    after = written_files()
    if is_sound {
      expect exit_code == 0 and after != before
      expect run_command(with_every_input).exit_code == 0 and written_files() == after
    } else {
      expect exit_code == 2 and after == before
    }
  })
}

test "a run that starts just as another replaces the tables waits its turn" with scenarios {
  with_tool(() => {
    write_example()
    _ = run_command(with_previous)
    send(3, "AREA|mayor|s1; VOTE|roy|900")

    // The test plays the other run, which takes the tables away before each of this one's steps.
    lock = io.lock("out/")
    ((waiting, early_exit), _) = sim.pause_at_file_operation(
      each(1..=40),
      1m,
      () => {
        started = start_command("{command} --previous last.csv")
        (started, started.wait_for_exit(1s))
      },
      _ => io.rename("out/tables", "out/aside") catch e { panic("{e}") },
    )

    expect early_exit is none
    io.rename("out/aside", "out/tables")
    _ = take lock
    expect waiting.wait_for_exit(1m) == 0
    expect city_cells("votes,leader,outlook") == "1200,roy,final"
  })
}
