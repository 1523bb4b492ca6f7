// Holding files back with --through, and going back and on again in one --out.
import file_details
import server/scenarios { CommandResult, main_host, remove_file, run_command, write_file }
import ../samples { feed_file, written_files }
import ./helpers {
  blank_out, changed, city_cells, command, example_second, falls_between_runs, held_back, refused,
  rows_of, send, south_again, stopped_for, summary, undone, unexplained, with_previous,
  with_third_held_back, with_tool, write_example, write_three_files,
}

test "--through shows the night as it stood at each file" with scenarios {
  with_tool(() => {
    write_three_files()
    expect run_command("{with_previous} --through 1") == CommandResult {
      stdout: summary("1 file applied, 1 contest, 0 alerts", unknown: 1)
        + "through file 1: 2 later files held back\n",
    }

    expect city_cells("votes,leader") == "1020,roy"

    expect run_command("{with_previous} --through 0002") == CommandResult {
      stdout: summary("2 files applied, 1 contest, 2 alerts", open: 1)
        + "through file 2: 1 later file held back\n",
    }

    expect city_cells("votes,leader") == "300,ng"

    whole = summary("3 files applied, 1 contest, 2 alerts", final: 1)
    expect run_command(with_previous) == CommandResult { stdout: whole }
      and city_cells("votes,leader") == "410,ng"
    before = written_files()
    for (number, shown) in [
      ("1000", "1,000"),
      ("9223372036854775807", "9,223,372,036,854,775,807"),
    ] {
      expect run_command("{with_previous} --through {number}")
        == CommandResult { stdout: whole + "through file {shown}: 0 later files held back\n" }
      expect written_files() == before
    }
  })
}

test "damage, doubles and gaps are told of only up to --through" with scenarios {
  with_tool(() => {
    write_example()
    write_file("feed/0003.txt", feed_file(3, south_again).replace("END|3|110", "END|3|111"))
    sixth = feed_file(6, "AREA|mayor|s1; VOTE|ng|50; VOTE|roy|600")
    for name in ["0006.txt", "6.txt"] { write_file("feed/{name}", sixth) }
    expect run_command("{with_previous} --through 2") == CommandResult {
      stdout: summary("2 files applied, 1 contest, 2 alerts", open: 1)
        + "through file 2: 3 later files held back\n",
    }

    expect city_cells("votes,leader") == "300,ng"

    third =
      "returns: 0003.txt was left out: line 5: the trailer counts 111 votes, but there are 110\n"
    expect run_command("{with_previous} --through 4") == CommandResult {
      exit_code: 1,
      stdout: summary("2 files applied, 1 contest, 4 alerts", open: 1)
        + "through file 4: 2 later files held back\n",
      stderr: third + "returns: file 4 hasn't arrived\n",
    }

    expect city_cells("votes,leader") == "300,ng"
    expect run_command("{with_previous} --through 5").stderr
      == third + "returns: files 4 to 5 haven't arrived\n"
  })
}

test "doubled files are both refused, with the largest --through" with scenarios {
  with_tool(() => {
    write_example()
    write_file("feed/2.txt", example_second)
    problem = "was left out: another file also has the number 2"
    expect run_command("{command} --through 9223372036854775807") == CommandResult {
      exit_code: 1,
      stdout: summary("1 file applied, 1 contest, 2 alerts", unknown: 1)
        + "through file 9,223,372,036,854,775,807: 0 later files held back\n",
      stderr: "returns: 0002.txt {problem}\nreturns: 2.txt {problem}\n",
    }
  })
}

test "the gap before the largest number ends there, or at --through" with scenarios {
  with_tool(() => {
    largest = Int.max_value()
    blank_out(largest)
    (arguments, end) = each(
      ("{command}", largest - 1),
      ("{command} --through {largest}", largest - 1),
      ("{command} --through {largest - 1}", largest - 1),
      ("{command} --through {largest - 2}", largest - 2),
    )

    outcome = run_command(arguments)
    expect outcome.exit_code == 1
      and outcome.stderr == "returns: files 2 to {end} haven't arrived\n"
  })
}

test "what isn't a numbered file is ignored, and not held back" with scenarios {
  with_tool(() => {
    write_example()
    write_file("feed/0003.part", "FILE|3\n")
    expect run_command("{with_previous} --through 1") == CommandResult {
      exit_code: 1,
      stdout: summary("1 file applied, 1 contest, 1 alert", unknown: 1)
        + "through file 1: 1 later file held back\n",
      stderr: "returns: 0003.part was left out: it isn't a plain file with a name such as 0001.txt\n",
    }
  })
}

test "a file that's held back isn't read" with scenarios {
  with_tool(() => {
    write_three_files()
    file_details.chmod("feed/0003.txt", 0)
    expect run_command(with_previous) == refused("feed/0003.txt: access is denied")
    expect run_command("{with_previous} --through 2").exit_code == 0
  })
}

test "the count of files held back has commas in thousands" with scenarios {
  with_tool(() => {
    for number in 2..=1001 { write_file("feed/{number}.txt", "") }
    expect run_command("{command} --through 1").stdout.lines().last()
      == "through file 1: 1,000 later files held back"
  })
}

test "a --through that isn't a file's number writes nothing" with scenarios {
  with_tool(() => {
    number = each("0", "000", "-1", "+2", "2.txt", "2.0", "1,000", "1_0", "9223372036854775808", "")
    outcome = run_command("{command} --through={number}")
    expect outcome.exit_code == 2 and outcome.stdout == "" and outcome.stderr.contains("--through")
    expect not main_host().edit_disk(disk => disk.is_folder("out"))
  })
}

test "going back has alerts for its counts until they're back, and a lasting one for a lead"
    with scenarios {
  with_third_held_back(() => {
    told = rows_of("alerts.csv")
    expect told[2..] == [held_back("s1,ng,50,", 3), held_back("s1,roy,60,", 3), undone("ng")]
    expect city_cells("votes,leader") == "300,ng"
    expect run_command(with_previous).exit_code == 0 and city_cells("votes,leader") == "410,ng"
    expect rows_of("alerts.csv") == told[..2] + [undone("ng")]
  })
}

test "going back and on again leaves only the real falls" with scenarios {
  with_tool(() => {
    write_three_files()
    expect run_command(with_previous)
      == CommandResult { stdout: summary("3 files applied, 1 contest, 2 alerts", final: 1) }

    expect run_command("{with_previous} --through 1") == CommandResult {
      stdout: summary("1 file applied, 1 contest, 4 alerts", unknown: 1)
        + "through file 1: 2 later files held back\n",
    }

    south = held_back("s1,roy,60,30", 3)
    expect falls_between_runs() == [held_back("n2,ng,70,", 2), held_back("n2,roy,30,", 2), south]

    third_held = "through file 2: 1 later file held back\n"
    expect run_command("{with_previous} --through 2") == CommandResult {
      stdout: summary("2 files applied, 1 contest, 4 alerts", open: 1) + third_held,
    }

    expect falls_between_runs() == [south]

    expect run_command(with_previous)
      == CommandResult { stdout: summary("3 files applied, 1 contest, 3 alerts", final: 1) }
    expect falls_between_runs().is_empty()

    write_file("feed/0002.txt", example_second.replace("ng|70", "ng|60").replace("|300", "|290"))
    expect run_command("{with_previous} --through 2") == CommandResult {
      stdout: summary("2 files applied, 1 contest, 8 alerts", open: 1) + third_held,
    }

    real = unexplained("n2,ng,70,60")
    expect falls_between_runs() == [real, held_back("s1,ng,50,", 3), held_back("s1,roy,60,", 3)]

    expect run_command(with_previous)
      == CommandResult { stdout: summary("3 files applied, 1 contest, 6 alerts", final: 1) }
    expect falls_between_runs() == [real]
  })
}

test "a file that changes while it's held back has an alert once it's applied again"
    with scenarios {
  with_third_held_back(() => {
    before = written_files()
    send(3, "AREA|mayor|s1; VOTE|ng|50; VOTE|roy|600")
    expect run_command("{with_previous} --through 2").exit_code == 0 and written_files() == before
    expect run_command("{with_previous} --through 1").exit_code == 0
    expect run_command("{with_previous} --through 3").exit_code == 0
      and city_cells("votes,leader") == "950,roy"
    expect rows_of("alerts.csv").filter(row => row.contains("file_changed"))
      == [changed("0003.txt")]
  })
}

test "a file that's damaged or doubled while it's held back stops the run that reaches it"
    with scenarios {
  with_third_held_back(() => {
    before = written_files()
    (name, problem) =
      each(("0003.txt", "it's empty or cut short"), ("3.txt", "another file also has the number 3"))

    write_file("feed/{name}", "")
    expect run_command("{with_previous} --through 2").exit_code == 0 and written_files() == before
    expect run_command(with_previous) == stopped_for(3, "{name} is refused: {problem}")
    expect written_files() == before
  })
}

test "an applied file that has gone stops the run, even if it's above --through" with scenarios {
  with_third_held_back(() => {
    if each(true, false) { _ = run_command(with_previous) }
    before = written_files()
    remove_file("feed/0003.txt")
    expect run_command("{with_previous} --through {each("2", "3")}")
      == stopped_for(3, "it's missing")
    expect written_files() == before
  })
}

test "a file that has only ever been held back may change or go" with scenarios {
  with_tool(() => {
    write_three_files()
    _ = run_command("{with_previous} --through 2")
    told = rows_of("alerts.csv")
    remove_file("feed/0003.txt")
    if each(true, false) { blank_out(3) }
    expect run_command(with_previous).exit_code == 0 and rows_of("alerts.csv") == told
  })
}
