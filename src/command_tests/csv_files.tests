// The geography, the last election and the estimates: what stops a run, and what gets a warning.
import server/scenarios { CommandResult, run_command, write_file }
import ../samples { riverton }
import ./helpers {
  city_cells, command, example_last, example_places, refused, rows_of, send, still_out, summary,
  with_every_input, with_previous, with_tool, write_example,
}

test "a bad geography leaves the old tables" with scenarios {
  with_tool(() => {
    _ = run_command(command)
    write_file("places.csv", riverton + "\nn1,Again,ward,south")
    expect run_command(command) == refused("places.csv: n1 is listed twice")
    expect city_cells("votes") == "15"
  })
}

test "the last election is compared, and its ids that match no area are pointed out"
    with scenarios {
  with_tool(() => {
    write_file("last.csv", "contest,area,party,votes\nmayor,n1,Green,1\nmayor,n9,Blue,1\n")
    expect run_command("{command} --previous last.csv") == CommandResult {
      stdout: summary("1 file applied, 1 contest, 0 alerts", unknown: 1),
      stderr: "returns: last.csv has 1 id that isn't among the geography's areas, such as n9\n",
    }

    expect rows_of("mayor/change.csv")[0] == "city,city,Green,1,10,1,66.67,100.00,-33.33"
  })
}

fn no_past(party: Str, contest: Str) -> Text {
  "returns: last.csv has no row for \"{party}\" in {contest}, so its change is blank\n"
}

test "a party with no past is named once, and only for a contest that was held" with scenarios {
  with_tool(() => {
    judge = "CONTEST|judge|Judge|city; CANDIDATE|judge|li|Li|Green; CANDIDATE|judge|oz|Oz|Blue"
    clerk = "CONTEST|clerk|Clerk|city; CANDIDATE|clerk|wu|Wu|Red"
    send(2, "{judge}; {clerk}")
    write_file("last.csv", "contest,area,party,votes\nmayor,n1,Blue,1\njudge,n1,Gone,1\n")
    expect run_command("{command} --previous last.csv") == CommandResult {
      stdout: summary("2 files applied, 3 contests, 0 alerts", unknown: 3),
      stderr: no_past("Green", "mayor") + no_past("Blue", "judge"),
    }
  })
}

test "the example with a misspelled party" with scenarios {
  with_tool(() => {
    write_example()
    write_file("last.csv", example_last.replace("Green", "green"))
    expect run_command(with_previous) == CommandResult {
      stdout: summary("2 files applied, 1 contest, 2 alerts", open: 1),
      stderr: no_past("Green", "mayor"),
    }

    expect rows_of("contests.csv")[0].ends_with(",Green,63.33,80,26.67,1,,0,800,27.27,open")
    expect rows_of("mayor/change.csv")[..2]
      == ["city,city,Green,1,120,0,60.00,0.00,", "city,city,Blue,1,80,110,40.00,55.00,-15.00"]
  })
}

test "a row of the last election whose contest is blank or misspelled is pointed out"
    with scenarios {
  with_tool(() => {
    id = each("", "Mayor", "mayr")
    write_file("last.csv", "contest,area,party,votes\nmayor,n1,Green,1\n{id},n1,Blue,1\n")
    expect run_command("{command} --previous last.csv") == CommandResult {
      stdout: summary("1 file applied, 1 contest, 0 alerts", unknown: 1),
      stderr: "returns: last.csv has 1 result whose contest the feed hasn't declared in its area,"
        + " such as \"{id}\" in n1\n"
        + no_past("Blue", "mayor"),
    }
  })
}

test "a bad file of last time's results stops the run" with scenarios {
  with_tool(() => {
    write_file(
      "last.csv",
      each("contest,area,party,votes\nmayor,n1,Green,\n", "contest,area\n", ""),
    )
    outcome = run_command("{command} --previous last.csv")
    expect outcome.exit_code == 2 and outcome.stderr.starts_with("returns: last.csv: ")
  })
}

test "estimates that match nothing are pointed out" with scenarios {
  with_tool(() => {
    write_file("expected.csv", "contest,area,votes\nmayor,north,1\nmayr,n1,1\nmayor,n2,1\n")
    outcome = run_command("{command} --expected expected.csv")
    expect outcome.exit_code == 0
      and outcome.stderr.lines() == [
        "returns: expected.csv has 1 id that isn't among the geography's areas, such as north",
        "returns: expected.csv has 1 result whose contest the feed hasn't declared in its area, such as \"mayr\" in n1",
      ]
  })
}

test "estimates that are missing, bad or among the tables stop the run" with scenarios {
  with_tool(() => {
    expect run_command("{command} --expected gone.csv")
      == refused("gone.csv: no such file or folder")
    write_file("empty.csv", "contest,area,votes\n")
    expect run_command("{command} --expected empty.csv")
      == refused("empty.csv: it lists no estimates")
    write_file("out/tables/expected.csv", "contest,area,votes\nmayor,n2,1\n")
    expect run_command("{command} --expected out/tables/expected.csv")
      == refused("out/tables/expected.csv is in the folder that the tables replace")
  })
}

test "spaces beside a quoted field are dropped, in each CSV file and its header" with scenarios {
  with_tool(() => {
    write_example()
    places = example_places.replace("n1,North 1,ward,north", `n1, "North, 1", ward, north`)
    write_file("places.csv", places.replace("id,name", ` "id" , "name"`))
    last = example_last.replace("mayor,n1,Green,90", `mayor, n1, "Green", 90`)
    write_file("last.csv", last.replace("n1,Blue,", `n1,"Blue" ,`).replace("votes", ` "votes" `))
    write_file("expected.csv", "\"contest\", \"area\", \"votes\"\n \"mayor\" , \"s1\" , \"8\" \n")
    expect run_command(with_every_input)
      == CommandResult { stdout: summary("2 files applied, 1 contest, 2 alerts", safe: 1) }
    expect rows_of("mayor/map-ward.csv")[0].contains(",n1,North, 1,1,")
    expect city_cells("areas_compared,leader_change_points,{still_out}") == "1,15.00,0,8,97.40,safe"
  })
}

test "any other misplaced quote stops the run, and its line is named" with scenarios {
  with_tool(() => {
    write_example()
    write_file("expected.csv", "contest,area,votes\nmayor,s1,8\n")
    (path, header, row) = each(
      ("places.csv", "id,name,level,parent", "n1,CELL,ward,"),
      ("last.csv", "contest,area,party,votes", "mayor,n1,CELL,90"),
      ("expected.csv", "contest,area,votes", "mayor,CELL,8"),
    )

    (cell, problem) = each(
      (` "Green" Party`, "there's text after a cell's closing quote"),
      (` "Green" "Party"`, "there's text after a cell's closing quote"),
      (` Green "Party" `, "an unquoted cell contains a quote"),
    )

    // The row before it takes two lines.
    lines: List<Text> = [header, row.replace("CELL", " \"a\nb\" "), row.replace("CELL", cell)]
    write_file(path, lines.join(each("\n", "\r\n")))
    outcome = run_command(with_every_input)
    expect outcome.exit_code == 2 and outcome.stdout == ""
    expect outcome.stderr.starts_with("returns: {path}: {problem}, on line 4 ")
  })
}
