// The command's main job. command_tests/ has a file for each other subject, and the helpers.
import server/scenarios { CommandResult, run_command }
import ./command_tests/helpers {
  city_cells, command, rows_of, send, summary, with_tool, write_example,
}

test "a night of reports, a correction and a withdrawal" with scenarios {
  with_tool(() => {
    expect run_command(command)
      == CommandResult { stdout: summary("1 file applied, 1 contest, 0 alerts", unknown: 1) }
    expect city_cells("votes") == "15" and rows_of("alerts.csv").is_empty()
    send(2, "AREA|mayor|s1; VOTE|ng|100; VOTE|roy|200")
    send(3, "AREA|mayor|s1; VOTE|ng|100; VOTE|roy|20")
    send(4, "WITHDRAW|mayor|n1")
    expect run_command(command).exit_code == 0 and city_cells("votes") == "120"
    expect rows_of("alerts.csv")
      == ["0003.txt,count_fell,mayor,s1,roy,200,20,", "0004.txt,withdrawn,mayor,n1,,15,,"]
  })
}

test "the summary has commas in thousands" {
  row = MapRow {
    contest: "mayor",
    contest_name: "Mayor",
    place: "n1",
    place_name: "North 1",
    areas_reported: 0,
    areas: 1,
    percent_reported: 0.00,
    status: :waiting,
    areas_partial: 0,
    votes_out: none,
    percent_counted: none,
    outlook: :unknown,
  }

  expect count_outlooks(List.filled(1200, row)) == "0 final, 0 safe, 0 open, 1,200 unknown"
}

test "the README's example" with scenarios {
  with_tool(() => {
    write_example()
    expect run_command("{command} --previous last.csv")
      == CommandResult { stdout: summary("2 files applied, 1 contest, 2 alerts", open: 1) }
    expect rows_of("mayor/change.csv")[0] == "city,city,Green,1,120,90,60.00,45.00,15.00"
  })
}
