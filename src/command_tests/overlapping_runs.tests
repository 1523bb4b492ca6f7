// Runs with the same --out, which have to take turns.
import io
import sim
import server/scenarios { check_concurrent, remove_file, run_command, start_command, write_file }
import ../samples { ballot, feed_file, riverton, written_files }
import ./helpers {
  city_cells, command, example_last, send, south_again, with_every_input, with_previous, with_tool,
  write_example,
}

test "two runs at once act as if one ran after the other" with scenarios {
  set_time_limit(120s)
  with_tool(() => {
    write_file("later/0001.txt", feed_file(1, "{ballot}; AREA|mayor|s1; VOTE|ng|9"))
    check_concurrent(command, "later --geography places.csv --out out")
  })
}

test "a run with a shorter feed can't undo one that's under way" with scenarios {
  set_time_limit(120s)
  with_tool(() => {
    write_file("empty/.keep", "")
    check_concurrent("empty --geography places.csv --out out", command)
  })
}

test "a run that goes back and one that goes on act as if one ran after the other" with scenarios {
  set_time_limit(120s)
  with_tool(() => {
    send(2, south_again)
    check_concurrent("{command} --through 1", command)
  })
}

// Starts a run while another has --out, and lets it have its turn after `meanwhile`.
fn run_after_waiting(arguments: Str, meanwhile: fn()) -> Int? {
  lock = io.lock("out/")
  waiting = start_command(arguments)
  expect waiting.wait_for_exit(1s) is none
  meanwhile()
  _ = take lock
  waiting.wait_for_exit(1m)
}

test "an estimate that's mended while a run waits doesn't leave a false safe" with scenarios {
  with_tool(() => {
    write_example()
    _ = run_command(with_previous)
    write_file("expected.csv", "contest,area,votes\nmayor,s1,8\n")
    exit_code = run_after_waiting(with_every_input, () => {
      write_file("expected.csv", "contest,area,votes\nmayor,s1,800\n")
    })

    expect exit_code == 0 and city_cells("votes_out,percent_counted,outlook") == "800,27.27,open"
  })
}

test "a waiting run uses each input as it stands when its turn comes" with scenarios {
  with_tool(() => {
    write_example()
    write_file("expected.csv", "contest,area,votes\nmayor,s1,8\n")
    _ = run_command(with_every_input)
    before = written_files()
    (path, edited) = each(
      ("places.csv", riverton + "\ns2,South 2,ward,south"),
      ("last.csv", example_last.utf8_lossy().replace("110", "1100")),
      ("expected.csv", "contest,area,votes\nmayor,s1,800\n"),
      ("feed/0002.txt", feed_file(2, south_again)),
    )

    // The run may start before the input is there at all.
    if each(true, false) { remove_file(path) }
    is_sound = each(true, false)
    exit_code = run_after_waiting(with_every_input, () => {
      write_file(path, if is_sound { edited } else { "damaged" })
    })

    after = written_files()
    if is_sound {
      expect exit_code == 0 and after != before
      expect run_command(with_every_input).exit_code == 0 and written_files() == after
    } else {
      expect exit_code == 2 and after == before
    }
  })
}

test "a run that starts just as another replaces the tables waits its turn" with scenarios {
  with_tool(() => {
    write_example()
    _ = run_command(with_previous)
    send(3, "AREA|mayor|s1; VOTE|roy|900")

    // The test plays the other run, which takes the tables away before each of this one's steps.
    lock = io.lock("out/")
    ((waiting, early_exit), _) = sim.pause_at_file_operation(
      each(1..=40),
      1m,
      () => {
        started = start_command("{command} --previous last.csv")
        (started, started.wait_for_exit(1s))
      },
      _ => io.rename("out/tables", "out/aside") catch e { panic("{e}") },
    )

    expect early_exit is none
    io.rename("out/aside", "out/tables")
    _ = take lock
    expect waiting.wait_for_exit(1m) == 0
    expect city_cells("votes,leader,outlook") == "1200,roy,final"
  })
}
