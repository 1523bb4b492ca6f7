// Partial reports, placeholders and estimates, and the outlook that they give.
import server/scenarios { CommandResult, run_command, write_file }
import ../samples { ballot, written_files }
import ./helpers {
  cells_of, city_cells, example_last, refused, rows_of, run_after, send, still_out, summary, undone,
  with_every_input, with_previous, with_tool, write_example,
}

const first_ward = "{ballot}; AREA|mayor|n1; VOTE|ng|120; VOTE|roy|80"

test "a night of partial counts, whose lead is safe, undone and then final" with scenarios {
  with_tool(() => {
    write_file("last.csv", example_last)
    send(1, first_ward)
    expect run_command(with_previous)
      == CommandResult { stdout: summary("1 file applied, 1 contest, 0 alerts", unknown: 1) }
    expect city_cells(still_out) == "0,,,unknown"

    write_file("expected.csv", "contest,area,votes\nmayor,n2,100\n")
    expect run_after(2, "AREA|mayor|s1|100; VOTE|ng|430; VOTE|roy|270", with_every_input).summary
      == summary("2 files applied, 1 contest, 0 alerts", open: 1)
    expect rows_of("contests.csv")[0]
      == "mayor,Mayor,city,Riverton,1,3,33.33,leading,900,ng,Alice Ng,Green,61.11,200,22.22,1,15.00,1,200,81.81,open"

    expect run_after(3, "AREA|mayor|s1|99; VOTE|ng|430; VOTE|roy|270", with_every_input).summary
      == summary("3 files applied, 1 contest, 0 alerts", safe: 1)
    expect city_cells(still_out) == "1,199,81.89,safe"

    expect run_after(4, "AREA|mayor|n1|1; VOTE|ng|120; VOTE|roy|80", with_every_input).summary
      == summary("4 files applied, 1 contest, 2 alerts", open: 1)
    expect city_cells("areas_compared,leader_change_points,{still_out}") == "0,,2,200,81.81,open"
    expect rows_of("alerts.csv") == ["0004.txt,reopened,mayor,n1,,,,", undone("ng")]

    finals = "AREA|mayor|n1|0; VOTE|ng|120; VOTE|roy|81; AREA|mayor|s1; VOTE|ng|480; VOTE|roy|319"
      + "; AREA|mayor|n2|0; VOTE|ng|0; VOTE|roy|0"
    expect run_after(5, finals, with_every_input).summary
      == summary("5 files applied, 1 contest, 2 alerts", final: 1)
    expect city_cells("leader_change_points,{still_out}") == "21.00,0,0,100.00,final"

    write_file("feed/0006.txt", "FILE|6\nAREA|mayor|n2|40\nVOTE|ng|5\nVOTE|roy|5\nEND|3|10\n")
    expect run_command(with_every_input) == CommandResult {
      exit_code: 1,
      stdout: summary("5 files applied, 1 contest, 3 alerts", final: 1),
      stderr: "returns: 0006.txt was left out: line 5: the trailer counts 10 votes, but there"
        + " are 50, including 40 left to count\n",
    }

    expect city_cells("leader_change_points,{still_out}") == "21.00,0,0,100.00,final"

    before = written_files()
    write_file("expected.csv", "contest,area,votes\nmayor,n2,100\nmayor,n2,150\n")
    expect run_command(with_every_input) == refused(`expected.csv: "n2" is listed twice for mayor`)
    expect written_files() == before
  })
}

test "each contest has its own estimates, and a placeholder's votes are still out" with scenarios {
  with_tool(() => {
    write_file("last.csv", example_last)
    write_file("expected.csv", "contest,area,votes\nmayor,s1,39\nmayor,n2,0\nclerk,n2,500\n")
    clerk = "CONTEST|clerk|Clerk|north; CANDIDATE|clerk|li|Li|Green; CANDIDATE|clerk|oz|Oz|Blue"
      + "; AREA|clerk|n1; VOTE|li|150; VOTE|oz|50; AREA|clerk|n2; VOTE|li|0; VOTE|oz|0"
    expect run_after(1, "{first_ward}; {clerk}", with_every_input).summary
      == summary("1 file applied, 2 contests, 0 alerts", safe: 1, open: 1)
    expect city_cells(still_out) == "0,39,83.68,safe"
    expect cells_of("contests.csv", "north", "contest,{still_out}") == "clerk,0,500,28.57,open"
  })
}

test "a placeholder leaves every table as it was" with scenarios {
  with_tool(() => {
    write_example()
    _ = run_command(with_previous)
    names = ["contests", "mayor/map-district", "mayor/map-ward", "mayor/candidates", "mayor/change"]
    before = names.map(name => rows_of("{name}.csv"))
    send(3, "AREA|mayor|s1; VOTE|ng|0; VOTE|roy|0")
    expect run_command(with_previous)
      == CommandResult { stdout: summary("3 files applied, 1 contest, 2 alerts", open: 1) }
    expect rows_of("mayor/map-ward.csv")[2]
      == "mayor,Mayor of Riverton,s1,South 1,0,1,0.00,waiting,,,,,,,,0,,0,800,0.00,open"
    expect names.map(name => rows_of("{name}.csv")) == before
  })
}
