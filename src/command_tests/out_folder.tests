// What a run may replace in --out, and what it leaves there if it crashes or the disk fails.
import file_details
import io
import server/scenarios {
  CommandResult, check_all_or_nothing, main_host, read_file, remove_file, run_command, write_file,
}
import ../samples { riverton, written_files }
import ./helpers {
  blank_out, changed, city_cells, command, refused, remove_tables, rows_of, run_after, send,
  stopped_for, summary, unexplained, with_tool,
}

test "a contest that has left the feed leaves no table behind" with scenarios {
  with_tool(() => {
    _ = run_command(command)
    send(1, "CONTEST|judge|Judge|city")
    expect run_command(command).exit_code == 0
    expect read_file("out/tables/mayor/candidates.csv") is none
  })
}

test "the tables never replace an input, or a folder of other files" with scenarios {
  with_tool(() => {
    write_file("out/tables/places.csv", riverton)
    expect run_command("feed --geography out/tables/places.csv --out out")
      == refused("out/tables/places.csv is in the folder that the tables replace")
    expect run_command(command) == refused("out/tables holds other files, so it wasn't replaced")
    expect run_command("feed --geography places.csv --out feed/out")
      == refused("--out can't be in the feed's folder")
    expect not io.exists("feed/out")
    expect read_file("out/tables/places.csv") == riverton
  })
}

test "an --out that's a file is a wrong option" with scenarios {
  with_tool(() => {
    expect run_command("feed --geography places.csv --out places.csv")
      == refused("places.csv: it isn't a folder")
  })
}

test "whatever fails, the tables are all old or all new" with scenarios {
  set_time_limit(120s)
  with_tool(() => {
    if each(true, false) { _ = run_command(command) }
    send(2, "AREA|mayor|n1; VOTE|ng|9; VOTE|roy|50")
    check_all_or_nothing(command)
  })
}

test "whatever fails, a fall between runs gets just one alert" with scenarios {
  set_time_limit(120s)
  with_tool(() => {
    _ = run_after(2, "AREA|mayor|s1; VOTE|ng|500")
    blank_out(2)
    check_all_or_nothing(command)
  })
}

test "whatever fails, a run that has lost a file leaves the tables" with scenarios {
  with_tool(() => {
    _ = run_after(2, "WITHDRAW|mayor|n1")
    before = written_files()
    remove_file("feed/0002.txt")
    simulate(() => { _ = run_command(command) })
    expect run_command(command) == stopped_for(2, "it's missing") and written_files() == before
  })
}

// Applies two files, on a disk that can't swap two folders.
fn without_swaps(scene: fn()) {
  with_tool(() => {
    main_host().edit_disk(disk => { disk.supports_swaps = false })
    _ = run_after(2, "AREA|mayor|s1; VOTE|ng|500")
    scene()
  })
}

test "on a disk that can't swap two folders, no failure hides a fall" with scenarios {
  set_time_limit(120s)
  without_swaps(() => {
    blank_out(2)
    simulate(() => { _ = run_command(command) })
    expect run_command(command).exit_code == 0
    expect rows_of("alerts.csv") == [changed("0002.txt"), unexplained("s1,ng,500,")]
      and city_cells("votes") == "15"
  })
}

test "a run that can't put the old tables back doesn't go on without them" with scenarios {
  without_swaps(() => {
    blank_out(2)

    // The first run can move neither folder into place, and the second fails to recover.
    faults = [1, 2, 3].map(call => "error(FileControl.rename_new_in, {call}, failed(other))")
    simulate(replay: faults.join(", "), () => {
      for _ in 0..2 { expect run_command(command).exit_code == 3 }
    })

    expect run_command(command).exit_code == 0
    expect rows_of("alerts.csv") == [changed("0002.txt"), unexplained("s1,ng,500,")]
  })
}

// The first of these renames puts the new tables in place.
fn run_until_rename(call: Int) {
  simulate(replay: "crash(FileControl.rename_new_in, {call})", () => { _ = run_command(command) })
}

const fresh_start = CommandResult {
  stdout: summary("1 file applied, 1 contest, 0 alerts", unknown: 1),
}

test "removing the tables starts afresh, after a run that's killed once they're in place"
    with scenarios {
  without_swaps(() => {
    run_until_rename(2)
    remove_tables()
    remove_file("feed/0002.txt")
    expect run_command(command) == fresh_start
  })
}

// What an earlier run may have left. Others can read a leftover folder that has been `opened`.
type Leftover = nothing | tables_missing | tables_replaced | opened

// This can't use `run_until_rename`, since a test that replays a fault tries no others.
fn leave_behind(leftover: Leftover) {
  for _ in 0..2 { FileControl.rename_new_in.answer_next(:failed(:other)) }
  expect run_command(command).exit_code == 3 and not io.exists("out/tables")
  if leftover is :tables_missing { return }
  stage: Path = "out/.partial-tree-of-tables"
  io.rename("{stage}/{io.list_names(stage)[0]}", "out/tables")
  if leftover is :opened { file_details.chmod(stage, 0o755) }
}

test "whatever fails, missing tables come back just if a run left them missing" with scenarios {
  set_time_limit(120s)
  without_swaps(() => {
    before = written_files()
    leftover = each(Leftover.all)
    if leftover is not :nothing { leave_behind(leftover) }
    simulate(() => { _ = run_command(command) })
    was_left_missing = not io.exists("out/tables")
    remove_tables()
    remove_file("feed/0002.txt")
    if was_left_missing {
      expect run_command(command) == stopped_for(2, "it's missing") and written_files() == before
    } else {
      expect run_command(command) == fresh_start
    }
  })
}

test "removing --out starts afresh, even if a run left the tables missing" with scenarios {
  without_swaps(() => {
    run_until_rename(each(1, 2))
    io.remove_tree("out")
    remove_file("feed/0002.txt")
    expect run_command(command) == fresh_start
  })
}
