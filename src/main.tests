// The command's main job. command_tests/ has a file for each other subject, and the helpers.
import server/scenarios { CommandResult, run_command, write_file }
import ./samples { riverton, written_files }
import ./command_tests/helpers {
  city_cells, command, example_last, refused, rows_of, run_after, send, south_report, summary,
  undone, with_previous, with_tool, write_example,
}

test "the README's example" with scenarios {
  with_tool(() => {
    write_example()
    expect run_command(with_previous)
      == CommandResult { stdout: summary("2 files applied, 1 contest, 2 alerts", open: 1) }
    expect rows_of("mayor/change.csv")[0] == "city,city,Green,1,120,90,60.00,45.00,15.00"
    expect rows_of("mayor/candidates.csv").has(
      each(
        "city,city,ng,Alice Ng,Green,190,63.33",
        "city,city,roy,Bo Roy,Blue,110,36.67",
        "n1,ward,ng,Alice Ng,Green,120,60.00",
        "s1,ward,ng,Alice Ng,Green,,",
      )
    )

    expect rows_of("alerts.csv")
      == ["0002.txt,count_fell,mayor,n1,roy,800,80,", "0002.txt,withdrawn,mayor,s1,,100,,"]
  })
}

test "a night of reports, a correction and a withdrawal" with scenarios {
  with_tool(() => {
    expect run_command(command)
      == CommandResult { stdout: summary("1 file applied, 1 contest, 0 alerts", unknown: 1) }
    expect city_cells("votes") == "15" and rows_of("alerts.csv").is_empty()
    send(2, "AREA|mayor|s1; VOTE|ng|100; VOTE|roy|200")
    send(3, "AREA|mayor|s1; VOTE|ng|100; VOTE|roy|20")
    send(4, "WITHDRAW|mayor|n1")
    expect run_command(command).exit_code == 0 and city_cells("votes") == "120"
    expect rows_of("alerts.csv")
      == ["0003.txt,count_fell,mayor,s1,roy,200,20,", "0004.txt,withdrawn,mayor,n1,,15,,"]
  })
}

test "the example's night, with a new ward, a lost baseline and then a bad geography"
    with scenarios {
  with_tool(() => {
    write_example()
    send(3, "WITHDRAW|mayor|s1")
    first = run_after(4, south_report(ng: 50, roy: 60))
    expect first.summary == summary("4 files applied, 1 contest, 3 alerts", final: 1)
    expect first.alerts.last() == "0003.txt,nothing_to_withdraw,mayor,s1,,,,"

    unfinished = summary("4 files applied, 1 contest, 4 alerts", unknown: 1)
    write_file("places.csv", riverton + "\ns2,South 2,ward,south\n")
    expect run_command(command) == CommandResult { stdout: unfinished }
    expect rows_of("alerts.csv") == first.alerts + [undone("ng")]

    write_file("out/tables/baseline.bin", "damaged\n")
    third = run_after(4, south_report(ng: 5, roy: 6))
    expect third.summary == unfinished and third.alerts[..3] == first.alerts
    expect third.alerts[3].starts_with(",baseline_lost,")

    before = written_files()
    write_file("places.csv", riverton + "\nn1,Again,ward,south\n")
    expect run_command(command) == refused("places.csv: n1 is listed twice")
    expect written_files() == before
  })
}

test "the example's night ends in a tie, with a region's row among last time's results"
    with scenarios {
  with_tool(() => {
    write_example()
    send(3, south_report(ng: 10, roy: 90))
    write_file("last.csv", concat([example_last, "mayor,north,Green,90\n"]))
    expect run_command(with_previous) == CommandResult {
      stdout: summary("3 files applied, 1 contest, 2 alerts", final: 1),
      stderr: "returns: last.csv has 1 id that isn't among the geography's areas, such as north\n",
    }

    expect city_cells("status,outlook,votes") == "tied,final,400"
  })
}

test "the summary has commas in thousands" {
  row = MapRow {
    contest: "mayor",
    contest_name: "Mayor",
    place: "n1",
    place_name: "North 1",
    areas_reported: 0,
    areas: 1,
    percent_reported: 0.00,
    status: :waiting,
    areas_partial: 0,
    votes_out: none,
    percent_counted: none,
    outlook: :unknown,
  }

  expect count_outlooks(List.filled(1200, row)) == "0 final, 0 safe, 0 open, 1,200 unknown"
}
