// These tests run the real main on a simulated machine.
import file_details
import io
import sim
import server/scenarios {
  CommandResult, check_all_or_nothing, check_concurrent, main_host, read_file, remove_file,
  run_command, start_command, write_file,
}
import ./samples { ballot, feed_file, riverton, written_files }
import ./command_tests/helpers {
  blank_out, changed, city_cells, command, example_last, example_second, falls_between_runs,
  held_back, refused, remove_tables, rows_of, run_after, send, south_again, stopped_for, summary,
  undone, unexplained, with_every_input, with_previous, with_third_held_back, with_tool,
  write_example, write_three_files,
}

test "a night of reports, a correction and a withdrawal" with scenarios {
  with_tool(() => {
    expect run_command(command)
      == CommandResult { stdout: summary("1 file applied, 1 contest, 0 alerts", unknown: 1) }
    expect city_cells("votes") == "15" and rows_of("alerts.csv").is_empty()
    send(2, "AREA|mayor|s1; VOTE|ng|100; VOTE|roy|200")
    send(3, "AREA|mayor|s1; VOTE|ng|100; VOTE|roy|20")
    send(4, "WITHDRAW|mayor|n1")
    expect run_command(command).exit_code == 0 and city_cells("votes") == "120"
    expect rows_of("alerts.csv")
      == ["0003.txt,count_fell,mayor,s1,roy,200,20,", "0004.txt,withdrawn,mayor,n1,,15,,"]
  })
}

test "the summary has commas in thousands" {
  row = MapRow {
    contest: "mayor",
    contest_name: "Mayor",
    place: "n1",
    place_name: "North 1",
    areas_reported: 0,
    areas: 1,
    percent_reported: 0.00,
    status: :waiting,
    areas_partial: 0,
    votes_out: none,
    percent_counted: none,
    outlook: :unknown,
  }

  expect count_outlooks(List.filled(1200, row)) == "0 final, 0 safe, 0 open, 1,200 unknown"
}

test "a contest that has left the feed leaves no table behind" with scenarios {
  with_tool(() => {
    _ = run_command(command)
    send(1, "CONTEST|judge|Judge|city")
    expect run_command(command).exit_code == 0
    expect read_file("out/tables/mayor/candidates.csv") is none
  })
}

test "the tables never replace an input, or a folder of other files" with scenarios {
  with_tool(() => {
    write_file("out/tables/places.csv", riverton)
    expect run_command("feed --geography out/tables/places.csv --out out")
      == refused("out/tables/places.csv is in the folder that the tables replace")
    expect run_command(command) == refused("out/tables holds other files, so it wasn't replaced")
    expect run_command("feed --geography places.csv --out feed/out")
      == refused("--out can't be in the feed's folder")
    expect read_file("out/tables/places.csv") == riverton
  })
}

test "an --out that's a file is a wrong option" with scenarios {
  with_tool(() => {
    expect run_command("feed --geography places.csv --out places.csv")
      == refused("places.csv: it isn't a folder")
  })
}

test "whatever fails, the tables are all old or all new" with scenarios {
  set_time_limit(120s)
  with_tool(() => {
    if each(true, false) { _ = run_command(command) }
    send(2, "AREA|mayor|n1; VOTE|ng|9; VOTE|roy|50")
    check_all_or_nothing(command)
  })
}

test "whatever fails, a fall between runs gets just one alert" with scenarios {
  set_time_limit(120s)
  with_tool(() => {
    _ = run_after(2, "AREA|mayor|s1; VOTE|ng|500")
    blank_out(2)
    check_all_or_nothing(command)
  })
}

// Applies two files, on a disk that can't swap two folders.
fn without_swaps(scene: fn()) {
  with_tool(() => {
    main_host().edit_disk(disk => { disk.supports_swaps = false })
    _ = run_after(2, "AREA|mayor|s1; VOTE|ng|500")
    scene()
  })
}

test "on a disk that can't swap two folders, no failure hides a fall" with scenarios {
  set_time_limit(120s)
  without_swaps(() => {
    blank_out(2)
    simulate(() => { _ = run_command(command) })
    expect run_command(command).exit_code == 0
    expect rows_of("alerts.csv") == [changed("0002.txt"), unexplained("s1,ng,500,")]
      and city_cells("votes") == "15"
  })
}

test "whatever fails, a run that has lost a file leaves the tables" with scenarios {
  with_tool(() => {
    _ = run_after(2, "WITHDRAW|mayor|n1")
    before = written_files()
    remove_file("feed/0002.txt")
    simulate(() => { _ = run_command(command) })
    expect run_command(command) == stopped_for(2, "it's missing") and written_files() == before
  })
}

test "a run that can't put the old tables back doesn't go on without them" with scenarios {
  without_swaps(() => {
    blank_out(2)

    // The first run can move neither folder into place, and the second fails to recover.
    faults = [1, 2, 3].map(call => "error(FileControl.rename_new_in, {call}, failed(other))")
    simulate(replay: faults.join(", "), () => {
      for _ in 0..2 { expect run_command(command).exit_code == 3 }
    })

    expect run_command(command).exit_code == 0
    expect rows_of("alerts.csv") == [changed("0002.txt"), unexplained("s1,ng,500,")]
  })
}

// The first of these renames puts the new tables in place.
fn run_until_rename(call: Int) {
  simulate(replay: "crash(FileControl.rename_new_in, {call})", () => { _ = run_command(command) })
}

const fresh_start = CommandResult {
  stdout: summary("1 file applied, 1 contest, 0 alerts", unknown: 1),
}

test "removing the tables starts afresh, after a run that's killed once they're in place"
    with scenarios {
  without_swaps(() => {
    run_until_rename(2)
    remove_tables()
    remove_file("feed/0002.txt")
    expect run_command(command) == fresh_start
  })
}

// What an earlier run may have left. Others can read a leftover folder that has been `opened`.
type Leftover = nothing | tables_missing | tables_replaced | opened

// This can't use `run_until_rename`, since a test that replays a fault tries no others.
fn leave_behind(leftover: Leftover) {
  for _ in 0..2 { FileControl.rename_new_in.answer_next(:failed(:other)) }
  expect run_command(command).exit_code == 3 and not io.exists("out/tables")
  if leftover is :tables_missing { return }
  stage: Path = "out/.partial-tree-of-tables"
  io.rename("{stage}/{io.list_names(stage)[0]}", "out/tables")
  if leftover is :opened { file_details.chmod(stage, 0o755) }
}

test "whatever fails, missing tables come back just if a run left them missing" with scenarios {
  set_time_limit(120s)
  without_swaps(() => {
    before = written_files()
    leftover = each(Leftover.all)
    if leftover is not :nothing { leave_behind(leftover) }
    simulate(() => { _ = run_command(command) })
    was_left_missing = not io.exists("out/tables")
    remove_tables()
    remove_file("feed/0002.txt")
    if was_left_missing {
      expect run_command(command) == stopped_for(2, "it's missing") and written_files() == before
    } else {
      expect run_command(command) == fresh_start
    }
  })
}

test "removing --out starts afresh, even if a run left the tables missing" with scenarios {
  without_swaps(() => {
    run_until_rename(each(1, 2))
    io.remove_tree("out")
    remove_file("feed/0002.txt")
    expect run_command(command) == fresh_start
  })
}

test "two runs at once act as if one ran after the other" with scenarios {
  set_time_limit(120s)
  with_tool(() => {
    write_file("later/0001.txt", feed_file(1, "{ballot}; AREA|mayor|s1; VOTE|ng|9"))
    check_concurrent(command, "later --geography places.csv --out out")
  })
}

test "a run with a shorter feed can't undo one that's under way" with scenarios {
  set_time_limit(120s)
  with_tool(() => {
    write_file("empty/.keep", "")
    check_concurrent("empty --geography places.csv --out out", command)
  })
}

test "the README's example" with scenarios {
  with_tool(() => {
    write_example()
    expect run_command("{command} --previous last.csv")
      == CommandResult { stdout: summary("2 files applied, 1 contest, 2 alerts", open: 1) }
    expect rows_of("mayor/change.csv")[0] == "city,city,Green,1,120,90,60.00,45.00,15.00"
  })
}

test "--through shows the night as it stood at each file" with scenarios {
  with_tool(() => {
    write_three_files()
    expect run_command("{with_previous} --through 1") == CommandResult {
      stdout: summary("1 file applied, 1 contest, 0 alerts", unknown: 1)
        + "through file 1: 2 later files held back\n",
    }

    expect city_cells("votes,leader") == "1020,roy"

    expect run_command("{with_previous} --through 0002") == CommandResult {
      stdout: summary("2 files applied, 1 contest, 2 alerts", open: 1)
        + "through file 2: 1 later file held back\n",
    }

    expect city_cells("votes,leader") == "300,ng"

    whole = summary("3 files applied, 1 contest, 2 alerts", final: 1)
    expect run_command(with_previous) == CommandResult { stdout: whole }
      and city_cells("votes,leader") == "410,ng"
    before = written_files()
    for (number, shown) in [
      ("1000", "1,000"),
      ("9223372036854775807", "9,223,372,036,854,775,807"),
    ] {
      expect run_command("{with_previous} --through {number}")
        == CommandResult { stdout: whole + "through file {shown}: 0 later files held back\n" }
      expect written_files() == before
    }
  })
}

test "damage, doubles and gaps are told of only up to --through" with scenarios {
  with_tool(() => {
    write_example()
    write_file("feed/0003.txt", feed_file(3, south_again).replace("END|3|110", "END|3|111"))
    sixth = feed_file(6, "AREA|mayor|s1; VOTE|ng|50; VOTE|roy|600")
    for name in ["0006.txt", "6.txt"] { write_file("feed/{name}", sixth) }
    expect run_command("{with_previous} --through 2") == CommandResult {
      stdout: summary("2 files applied, 1 contest, 2 alerts", open: 1)
        + "through file 2: 3 later files held back\n",
    }

    expect city_cells("votes,leader") == "300,ng"

    third =
      "returns: 0003.txt was left out: line 5: the trailer counts 111 votes, but there are 110\n"
    expect run_command("{with_previous} --through 4") == CommandResult {
      exit_code: 1,
      stdout: summary("2 files applied, 1 contest, 4 alerts", open: 1)
        + "through file 4: 2 later files held back\n",
      stderr: third + "returns: file 4 hasn't arrived\n",
    }

    expect city_cells("votes,leader") == "300,ng"
    expect run_command("{with_previous} --through 5").stderr
      == third + "returns: files 4 to 5 haven't arrived\n"
  })
}

test "what isn't a numbered file is ignored, and not held back" with scenarios {
  with_tool(() => {
    write_example()
    write_file("feed/0003.part", "FILE|3\n")
    expect run_command("{with_previous} --through 1") == CommandResult {
      exit_code: 1,
      stdout: summary("1 file applied, 1 contest, 1 alert", unknown: 1)
        + "through file 1: 1 later file held back\n",
      stderr: "returns: 0003.part was left out: it isn't a plain file with a name such as 0001.txt\n",
    }
  })
}

test "a file that's held back isn't read" with scenarios {
  with_tool(() => {
    write_three_files()
    file_details.chmod("feed/0003.txt", 0)
    expect run_command(with_previous) == refused("feed/0003.txt: access is denied")
    expect run_command("{with_previous} --through 2").exit_code == 0
  })
}

test "the count of files held back has commas in thousands" with scenarios {
  with_tool(() => {
    for number in 2..=1001 { write_file("feed/{number}.txt", "") }
    expect run_command("{command} --through 1").stdout.lines().last()
      == "through file 1: 1,000 later files held back"
  })
}

test "a --through that isn't a file's number writes nothing" with scenarios {
  with_tool(() => {
    number = each("0", "000", "-1", "+2", "2.txt", "2.0", "1,000", "1_0", "9223372036854775808", "")
    outcome = run_command("{command} --through={number}")
    expect outcome.exit_code == 2 and outcome.stdout == "" and outcome.stderr.contains("--through")
    expect not main_host().edit_disk(disk => disk.is_folder("out"))
  })
}

test "going back has alerts for its counts until they're back, and a lasting one for a lead"
    with scenarios {
  with_third_held_back(() => {
    told = rows_of("alerts.csv")
    expect told[2..] == [held_back("s1,ng,50,", 3), held_back("s1,roy,60,", 3), undone("ng")]
    expect city_cells("votes,leader") == "300,ng"
    expect run_command(with_previous).exit_code == 0 and city_cells("votes,leader") == "410,ng"
    expect rows_of("alerts.csv") == told[..2] + [undone("ng")]
  })
}

test "going back and on again leaves only the real falls" with scenarios {
  with_tool(() => {
    write_three_files()
    expect run_command(with_previous)
      == CommandResult { stdout: summary("3 files applied, 1 contest, 2 alerts", final: 1) }

    expect run_command("{with_previous} --through 1") == CommandResult {
      stdout: summary("1 file applied, 1 contest, 4 alerts", unknown: 1)
        + "through file 1: 2 later files held back\n",
    }

    south = held_back("s1,roy,60,30", 3)
    expect falls_between_runs() == [held_back("n2,ng,70,", 2), held_back("n2,roy,30,", 2), south]

    third_held = "through file 2: 1 later file held back\n"
    expect run_command("{with_previous} --through 2") == CommandResult {
      stdout: summary("2 files applied, 1 contest, 4 alerts", open: 1) + third_held,
    }

    expect falls_between_runs() == [south]

    expect run_command(with_previous)
      == CommandResult { stdout: summary("3 files applied, 1 contest, 3 alerts", final: 1) }
    expect falls_between_runs().is_empty()

    write_file("feed/0002.txt", example_second.replace("ng|70", "ng|60").replace("|300", "|290"))
    expect run_command("{with_previous} --through 2") == CommandResult {
      stdout: summary("2 files applied, 1 contest, 8 alerts", open: 1) + third_held,
    }

    real = unexplained("n2,ng,70,60")
    expect falls_between_runs() == [real, held_back("s1,ng,50,", 3), held_back("s1,roy,60,", 3)]

    expect run_command(with_previous)
      == CommandResult { stdout: summary("3 files applied, 1 contest, 6 alerts", final: 1) }
    expect falls_between_runs() == [real]
  })
}

test "a file that changes while it's held back has an alert once it's applied again"
    with scenarios {
  with_third_held_back(() => {
    before = written_files()
    send(3, "AREA|mayor|s1; VOTE|ng|50; VOTE|roy|600")
    expect run_command("{with_previous} --through 2").exit_code == 0 and written_files() == before
    expect run_command("{with_previous} --through 1").exit_code == 0
    expect run_command("{with_previous} --through 3").exit_code == 0
      and city_cells("votes,leader") == "950,roy"
    expect rows_of("alerts.csv").filter(row => row.contains("file_changed"))
      == [changed("0003.txt")]
  })
}

test "a file that's damaged or doubled while it's held back stops the run that reaches it"
    with scenarios {
  with_third_held_back(() => {
    before = written_files()
    (name, problem) =
      each(("0003.txt", "it's empty or cut short"), ("3.txt", "another file also has the number 3"))

    write_file("feed/{name}", "")
    expect run_command("{with_previous} --through 2").exit_code == 0 and written_files() == before
    expect run_command(with_previous) == stopped_for(3, "{name} is refused: {problem}")
    expect written_files() == before
  })
}

test "an applied file that has gone stops the run, even if it's above --through" with scenarios {
  with_third_held_back(() => {
    if each(true, false) { _ = run_command(with_previous) }
    before = written_files()
    remove_file("feed/0003.txt")
    expect run_command("{with_previous} --through {each("2", "3")}")
      == stopped_for(3, "it's missing")
    expect written_files() == before
  })
}

test "a file that has only ever been held back may change or go" with scenarios {
  with_tool(() => {
    write_three_files()
    _ = run_command("{with_previous} --through 2")
    told = rows_of("alerts.csv")
    remove_file("feed/0003.txt")
    if each(true, false) { blank_out(3) }
    expect run_command(with_previous).exit_code == 0 and rows_of("alerts.csv") == told
  })
}

test "a run that goes back and one that goes on act as if one ran after the other" with scenarios {
  set_time_limit(120s)
  with_tool(() => {
    send(2, south_again)
    check_concurrent("{command} --through 1", command)
  })
}

// Starts a run while another has --out, and lets it have its turn after `meanwhile`.
fn run_after_waiting(arguments: Str, meanwhile: fn()) -> Int? {
  lock = io.lock("out/")
  waiting = start_command(arguments)
  expect waiting.wait_for_exit(1s) is none
  meanwhile()
  _ = take lock
  waiting.wait_for_exit(1m)
}

test "an estimate that's mended while a run waits doesn't leave a false safe" with scenarios {
  with_tool(() => {
    write_example()
    _ = run_command(with_previous)
    write_file("expected.csv", "contest,area,votes\nmayor,s1,8\n")
    exit_code = run_after_waiting(with_every_input, () => {
      write_file("expected.csv", "contest,area,votes\nmayor,s1,800\n")
    })

    expect exit_code == 0 and city_cells("votes_out,percent_counted,outlook") == "800,27.27,open"
  })
}

test "a waiting run uses each input as it stands when its turn comes" with scenarios {
  with_tool(() => {
    write_example()
    write_file("expected.csv", "contest,area,votes\nmayor,s1,8\n")
    _ = run_command(with_every_input)
    before = written_files()
    (path, edited) = each(
      ("places.csv", riverton + "\ns2,South 2,ward,south"),
      ("last.csv", example_last.utf8_lossy().replace("110", "1100")),
      ("expected.csv", "contest,area,votes\nmayor,s1,800\n"),
      ("feed/0002.txt", feed_file(2, south_again)),
    )

    // The run may start before the input is there at all.
    if each(true, false) { remove_file(path) }
    is_sound = each(true, false)
    exit_code = run_after_waiting(with_every_input, () => {
      write_file(path, if is_sound { edited } else { "damaged" })
    })

    after = written_files()
    if is_sound {
      expect exit_code == 0 and after != before
      expect run_command(with_every_input).exit_code == 0 and written_files() == after
    } else {
      expect exit_code == 2 and after == before
    }
  })
}

test "a run that starts just as another replaces the tables waits its turn" with scenarios {
  with_tool(() => {
    write_example()
    _ = run_command(with_previous)
    send(3, "AREA|mayor|s1; VOTE|roy|900")

    // The test plays the other run, which takes the tables away before each of this one's steps.
    lock = io.lock("out/")
    ((waiting, early_exit), _) = sim.pause_at_file_operation(
      each(1..=40),
      1m,
      () => {
        started = start_command("{command} --previous last.csv")
        (started, started.wait_for_exit(1s))
      },
      _ => io.rename("out/tables", "out/aside") catch e { panic("{e}") },
    )

    expect early_exit is none
    io.rename("out/aside", "out/tables")
    _ = take lock
    expect waiting.wait_for_exit(1m) == 0
    expect city_cells("votes,leader,outlook") == "1200,roy,final"
  })
}
