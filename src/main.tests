// These tests run the real main on a simulated machine.
import file_details
import io
import sim
import server/scenarios {
  CommandResult, check_all_or_nothing, check_concurrent, main_host, read_file, remove_file,
  run_command, start_command, write_file,
}
import ./samples { ballot, feed_file, riverton, written_files }
import ./command_tests/helpers {
  blank_out, changed, city_cells, command, example_last, refused, remove_tables, rows_of, run_after,
  send, south_again, stopped_for, summary, unexplained, with_every_input, with_previous, with_tool,
  write_example,
}

test "a night of reports, a correction and a withdrawal" with scenarios {
  with_tool(() => {
    expect run_command(command)
      == CommandResult { stdout: summary("1 file applied, 1 contest, 0 alerts", unknown: 1) }
    expect city_cells("votes") == "15" and rows_of("alerts.csv").is_empty()
    send(2, "AREA|mayor|s1; VOTE|ng|100; VOTE|roy|200")
    send(3, "AREA|mayor|s1; VOTE|ng|100; VOTE|roy|20")
    send(4, "WITHDRAW|mayor|n1")
    expect run_command(command).exit_code == 0 and city_cells("votes") == "120"
    expect rows_of("alerts.csv")
      == ["0003.txt,count_fell,mayor,s1,roy,200,20,", "0004.txt,withdrawn,mayor,n1,,15,,"]
  })
}

test "the summary has commas in thousands" {
  row = MapRow {
    contest: "mayor",
    contest_name: "Mayor",
    place: "n1",
    place_name: "North 1",
    areas_reported: 0,
    areas: 1,
    percent_reported: 0.00,
    status: :waiting,
    areas_partial: 0,
    votes_out: none,
    percent_counted: none,
    outlook: :unknown,
  }

  expect count_outlooks(List.filled(1200, row)) == "0 final, 0 safe, 0 open, 1,200 unknown"
}

test "a contest that has left the feed leaves no table behind" with scenarios {
  with_tool(() => {
    _ = run_command(command)
    send(1, "CONTEST|judge|Judge|city")
    expect run_command(command).exit_code == 0
    expect read_file("out/tables/mayor/candidates.csv") is none
  })
}

test "the tables never replace an input, or a folder of other files" with scenarios {
  with_tool(() => {
    write_file("out/tables/places.csv", riverton)
    expect run_command("feed --geography out/tables/places.csv --out out")
      == refused("out/tables/places.csv is in the folder that the tables replace")
    expect run_command(command) == refused("out/tables holds other files, so it wasn't replaced")
    expect run_command("feed --geography places.csv --out feed/out")
      == refused("--out can't be in the feed's folder")
    expect read_file("out/tables/places.csv") == riverton
  })
}

test "an --out that's a file is a wrong option" with scenarios {
  with_tool(() => {
    expect run_command("feed --geography places.csv --out places.csv")
      == refused("places.csv: it isn't a folder")
  })
}

test "whatever fails, the tables are all old or all new" with scenarios {
  set_time_limit(120s)
  with_tool(() => {
    if each(true, false) { _ = run_command(command) }
    send(2, "AREA|mayor|n1; VOTE|ng|9; VOTE|roy|50")
    check_all_or_nothing(command)
  })
}

test "whatever fails, a fall between runs gets just one alert" with scenarios {
  set_time_limit(120s)
  with_tool(() => {
    _ = run_after(2, "AREA|mayor|s1; VOTE|ng|500")
    blank_out(2)
    check_all_or_nothing(command)
  })
}

// Applies two files, on a disk that can't swap two folders.
fn without_swaps(scene: fn()) {
  with_tool(() => {
    main_host().edit_disk(disk => { disk.supports_swaps = false })
    _ = run_after(2, "AREA|mayor|s1; VOTE|ng|500")
    scene()
  })
}

test "on a disk that can't swap two folders, no failure hides a fall" with scenarios {
  set_time_limit(120s)
  without_swaps(() => {
    blank_out(2)
    simulate(() => { _ = run_command(command) })
    expect run_command(command).exit_code == 0
    expect rows_of("alerts.csv") == [changed("0002.txt"), unexplained("s1,ng,500,")]
      and city_cells("votes") == "15"
  })
}

test "whatever fails, a run that has lost a file leaves the tables" with scenarios {
  with_tool(() => {
    _ = run_after(2, "WITHDRAW|mayor|n1")
    before = written_files()
    remove_file("feed/0002.txt")
    simulate(() => { _ = run_command(command) })
    expect run_command(command) == stopped_for(2, "it's missing") and written_files() == before
  })
}

test "a run that can't put the old tables back doesn't go on without them" with scenarios {
  without_swaps(() => {
    blank_out(2)

    // The first run can move neither folder into place, and the second fails to recover.
    faults = [1, 2, 3].map(call => "error(FileControl.rename_new_in, {call}, failed(other))")
    simulate(replay: faults.join(", "), () => {
      for _ in 0..2 { expect run_command(command).exit_code == 3 }
    })

    expect run_command(command).exit_code == 0
    expect rows_of("alerts.csv") == [changed("0002.txt"), unexplained("s1,ng,500,")]
  })
}

// The first of these renames puts the new tables in place.
fn run_until_rename(call: Int) {
  simulate(replay: "crash(FileControl.rename_new_in, {call})", () => { _ = run_command(command) })
}

const fresh_start = CommandResult {
  stdout: summary("1 file applied, 1 contest, 0 alerts", unknown: 1),
}

test "removing the tables starts afresh, after a run that's killed once they're in place"
    with scenarios {
  without_swaps(() => {
    run_until_rename(2)
    remove_tables()
    remove_file("feed/0002.txt")
    expect run_command(command) == fresh_start
  })
}

// What an earlier run may have left. Others can read a leftover folder that has been `opened`.
type Leftover = nothing | tables_missing | tables_replaced | opened

// This can't use `run_until_rename`, since a test that replays a fault tries no others.
fn leave_behind(leftover: Leftover) {
  for _ in 0..2 { FileControl.rename_new_in.answer_next(:failed(:other)) }
  expect run_command(command).exit_code == 3 and not io.exists("out/tables")
  if leftover is :tables_missing { return }
  stage: Path = "out/.partial-tree-of-tables"
  io.rename("{stage}/{io.list_names(stage)[0]}", "out/tables")
  if leftover is :opened { file_details.chmod(stage, 0o755) }
}

test "whatever fails, missing tables come back just if a run left them missing" with scenarios {
  set_time_limit(120s)
  without_swaps(() => {
    before = written_files()
    leftover = each(Leftover.all)
    if leftover is not :nothing { leave_behind(leftover) }
    simulate(() => { _ = run_command(command) })
    was_left_missing = not io.exists("out/tables")
    remove_tables()
    remove_file("feed/0002.txt")
    if was_left_missing {
      expect run_command(command) == stopped_for(2, "it's missing") and written_files() == before
    } else {
      expect run_command(command) == fresh_start
    }
  })
}

test "removing --out starts afresh, even if a run left the tables missing" with scenarios {
  without_swaps(() => {
    run_until_rename(each(1, 2))
    io.remove_tree("out")
    remove_file("feed/0002.txt")
    expect run_command(command) == fresh_start
  })
}

test "two runs at once act as if one ran after the other" with scenarios {
  set_time_limit(120s)
  with_tool(() => {
    write_file("later/0001.txt", feed_file(1, "{ballot}; AREA|mayor|s1; VOTE|ng|9"))
    check_concurrent(command, "later --geography places.csv --out out")
  })
}

test "a run with a shorter feed can't undo one that's under way" with scenarios {
  set_time_limit(120s)
  with_tool(() => {
    write_file("empty/.keep", "")
    check_concurrent("empty --geography places.csv --out out", command)
  })
}

test "the README's example" with scenarios {
  with_tool(() => {
    write_example()
    expect run_command("{command} --previous last.csv")
      == CommandResult { stdout: summary("2 files applied, 1 contest, 2 alerts", open: 1) }
    expect rows_of("mayor/change.csv")[0] == "city,city,Green,1,120,90,60.00,45.00,15.00"
  })
}

test "a run that goes back and one that goes on act as if one ran after the other" with scenarios {
  set_time_limit(120s)
  with_tool(() => {
    send(2, south_again)
    check_concurrent("{command} --through 1", command)
  })
}

// Starts a run while another has --out, and lets it have its turn after `meanwhile`.
fn run_after_waiting(arguments: Str, meanwhile: fn()) -> Int? {
  lock = io.lock("out/")
  waiting = start_command(arguments)
  expect waiting.wait_for_exit(1s) is none
  meanwhile()
  _ = take lock
  waiting.wait_for_exit(1m)
}

test "an estimate that's mended while a run waits doesn't leave a false safe" with scenarios {
  with_tool(() => {
    write_example()
    _ = run_command(with_previous)
    write_file("expected.csv", "contest,area,votes\nmayor,s1,8\n")
    exit_code = run_after_waiting(with_every_input, () => {
      write_file("expected.csv", "contest,area,votes\nmayor,s1,800\n")
    })

    expect exit_code == 0 and city_cells("votes_out,percent_counted,outlook") == "800,27.27,open"
  })
}

test "a waiting run uses each input as it stands when its turn comes" with scenarios {
  with_tool(() => {
    write_example()
    write_file("expected.csv", "contest,area,votes\nmayor,s1,8\n")
    _ = run_command(with_every_input)
    before = written_files()
    (path, edited) = each(
      ("places.csv", riverton + "\ns2,South 2,ward,south"),
      ("last.csv", example_last.utf8_lossy().replace("110", "1100")),
      ("expected.csv", "contest,area,votes\nmayor,s1,800\n"),
      ("feed/0002.txt", feed_file(2, south_again)),
    )

    // The run may start before the input is there at all.
    if each(true, false) { remove_file(path) }
    is_sound = each(true, false)
    exit_code = run_after_waiting(with_every_input, () => {
      write_file(path, if is_sound { edited } else { "damaged" })
    })

    after = written_files()
    if is_sound {
      expect exit_code == 0 and after != before
      expect run_command(with_every_input).exit_code == 0 and written_files() == after
    } else {
      expect exit_code == 2 and after == before
    }
  })
}

test "a run that starts just as another replaces the tables waits its turn" with scenarios {
  with_tool(() => {
    write_example()
    _ = run_command(with_previous)
    send(3, "AREA|mayor|s1; VOTE|roy|900")

    // The test plays the other run, which takes the tables away before each of this one's steps.
    lock = io.lock("out/")
    ((waiting, early_exit), _) = sim.pause_at_file_operation(
      each(1..=40),
      1m,
      () => {
        started = start_command("{command} --previous last.csv")
        (started, started.wait_for_exit(1s))
      },
      _ => io.rename("out/tables", "out/aside") catch e { panic("{e}") },
    )

    expect early_exit is none
    io.rename("out/aside", "out/tables")
    _ = take lock
    expect waiting.wait_for_exit(1m) == 0
    expect city_cells("votes,leader,outlook") == "1200,roy,final"
  })
}
