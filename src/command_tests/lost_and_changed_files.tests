// Files that are lost or changed after a run has applied them. through.tests has those that are
// held back at the time.
import io
import server/scenarios { CommandResult, remove_file, run_command, write_file }
import ../samples { feed_file, riverton, written_files }
import ./helpers {
  blank_out, changed, city_cells, command, example_first, remove_tables, rows_of, run_after, send,
  stopped_for, summary, undone, with_previous, with_tool, write_example,
}

test "a lost file stops the run, which changes nothing" with scenarios {
  with_tool(() => {
    withdrawal = "WITHDRAW|mayor|n1"
    _ = run_after(2, withdrawal)
    before = written_files()
    remove_file("feed/0002.txt")
    expect run_command(command) == stopped_for(2, "it's missing") and written_files() == before

    write_file("feed/0002.txt", "FILE|2\n")
    expect run_command(command) == stopped_for(2, "0002.txt is refused: it's empty or cut short")
    expect written_files() == before

    for name in ["0002.txt", "2.txt"] { write_file("feed/{name}", feed_file(2, withdrawal)) }
    expect run_command(command)
      == stopped_for(2, "2.txt is refused: another file also has the number 2")
    expect written_files() == before

    remove_file("feed/2.txt")
    expect run_command(command).exit_code == 0 and written_files() == before
  })
}

test "the lowest lost file is named, and not one that was never applied" with scenarios {
  with_tool(() => {
    write_file("feed/2.txt", "damaged")
    for number in [9, 10] { write_file("feed/{number}.txt", feed_file(number, "")) }
    expect run_command(command).exit_code == 1
    remove_file("feed/2.txt")
    expect run_command(command).exit_code == 1
    for number in [9, 10] { remove_file("feed/{number}.txt") }
    expect run_command(command) == stopped_for(9, "it's missing")
  })
}

test "a file that no longer fits the geography is lost" with scenarios {
  with_tool(() => {
    _ = run_command(command)
    write_file("places.csv", riverton.replace("n1,", "n3,"))
    expect run_command(command)
      == stopped_for(1, "0001.txt is refused: line 5: n1 isn't in the geography")
  })
}

test "without the tables or their baseline, a lost file stops nothing" with scenarios {
  with_tool(() => {
    _ = run_after(2, "AREA|mayor|s1; VOTE|ng|500")
    remove_file("feed/0002.txt")
    if each(true, false) { remove_tables() } else { remove_file("out/tables/baseline.bin") }
    if each(true, false) { io.make_folders("out/tables") }
    expect run_command(command).exit_code == 0 and city_cells("votes") == "15"
  })
}

test "an overwritten file has one alert, whatever its name, until the tables are removed"
    with scenarios {
  with_tool(() => {
    _ = run_after(2, "WITHDRAW|mayor|n1")
    expect run_after(2, "").alerts == [changed("0002.txt")] and city_cells("votes") == "15"
    remove_file("feed/0002.txt")
    write_file("feed/02.txt", feed_file(2, "AREA|mayor|s1; VOTE|ng|1"))
    expect run_after(3, "").alerts == [changed("0002.txt")] and city_cells("votes") == "16"
    expect run_after(3, "AREA|mayor|n2; VOTE|ng|1").alerts
      == [changed("0002.txt"), changed("0003.txt")]
    remove_tables()
    expect run_after(3, "").alerts.is_empty()
  })
}

test "any byte is a change, even one that means nothing" with scenarios {
  with_tool(() => {
    _ = run_after(2, "")
    write_file("feed/0002.txt", feed_file(2, "") + "\n")
    expect run_command(command)
      == CommandResult { stdout: summary("2 files applied, 1 contest, 1 alert", unknown: 1) }
    expect rows_of("alerts.csv") == [changed("0002.txt")]
  })
}

test "renaming a file isn't a change, nor is mending one that was never applied" with scenarios {
  with_tool(() => {
    send(2, "")
    write_file("feed/0003.txt", "damaged")
    expect run_command(command).exit_code == 1
    remove_file("feed/0002.txt")
    write_file("feed/2.txt", feed_file(2, ""))
    expect run_after(3, "AREA|mayor|s1; VOTE|ng|1").alerts.is_empty()
  })
}

test "a run that stops for one file doesn't hide a change to another" with scenarios {
  with_tool(() => {
    blank_out(3)
    _ = run_after(2, "WITHDRAW|mayor|n1")
    blank_out(2)
    remove_file("feed/0003.txt")
    expect run_command(command).exit_code == 2
    expect run_after(3, "").alerts == [changed("0002.txt")]
  })
}

test "the example's night, with files that are lost, put back and overwritten" with scenarios {
  with_tool(() => {
    withdrawal = "FILE|2\nWITHDRAW|mayor|n1\nEND|1|0\n"
    third = feed_file(3, "AREA|mayor|n2; VOTE|ng|70; VOTE|roy|30")
    write_example()
    write_file("feed/0002.txt", withdrawal)
    expect run_command(with_previous)
      == CommandResult { stdout: summary("2 files applied, 1 contest, 1 alert", unknown: 1) }
    before = written_files()

    options = "--geography places.csv --previous last.csv --out out"
    write_file("shorter/0001.txt", example_first)
    expect run_command("shorter {options}") == stopped_for(2, "it's missing")
    expect written_files() == before
    write_file("empty/.keep", "")
    expect run_command("empty {options}") == stopped_for(1, "it's missing")
    expect written_files() == before
    write_file("feed/0001.txt", example_first.cut_bytes("AREA|mayor|s1").0)
    cut_short = "line 7: expected END|lines|votes as the last line, so it may be cut short"
    expect run_command(with_previous) == stopped_for(1, "0001.txt is refused: {cut_short}")
    expect written_files() == before

    write_file("feed/0001.txt", example_first)
    write_file("feed/0003.txt", third.replace("END|3|100", "END|3|101"))
    expect run_command(with_previous) == CommandResult {
      exit_code: 1,
      stdout: summary("2 files applied, 1 contest, 2 alerts", unknown: 1),
      stderr: "returns: 0003.txt was left out: line 5: the trailer counts 101 votes, but there"
        + " are 100\n",
    }

    write_file("feed/0002.txt", "FILE|2\nEND|0|0\n")
    write_file("feed/0003.txt", third)
    expect run_command(with_previous)
      == CommandResult { stdout: summary("3 files applied, 1 contest, 1 alert", final: 1) }
    expect rows_of("alerts.csv") == [changed("0002.txt")]

    write_file("feed/0002.txt", withdrawal)
    expect run_command(with_previous)
      == CommandResult { stdout: summary("3 files applied, 1 contest, 3 alerts", open: 1) }
    expect rows_of("alerts.csv")
      == ["0002.txt,withdrawn,mayor,n1,,920,,", changed("0002.txt"), undone("roy")]
  })
}
