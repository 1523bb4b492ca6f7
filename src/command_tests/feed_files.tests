// Which files of the feed are applied, and in what order.
import server/scenarios { CommandResult, run_command, write_file }
import ../samples { feed_file }
import ./helpers { city_cells, command, rows_of, summary, with_tool }

test "files go by number, and a gap is an alert until it's filled" with scenarios {
  with_tool(() => {
    write_file("feed/10.txt", feed_file(10, "AREA|mayor|n1; VOTE|ng|90; VOTE|roy|9"))
    write_file("feed/8.txt", feed_file(8, "AREA|mayor|n1; VOTE|ng|70; VOTE|roy|7"))
    expect run_command(command) == CommandResult {
      exit_code: 1,
      stdout: summary("3 files applied, 1 contest, 2 alerts", unknown: 1),
      stderr: "returns: files 2 to 7 haven't arrived\nreturns: file 9 hasn't arrived\n",
    }

    for number in [2, 3, 4, 5, 6, 7, 9] {
      write_file("feed/{number}.txt", feed_file(number, "AREA|mayor|n1; VOTE|ng|70; VOTE|roy|7"))
    }

    expect run_command(command).exit_code == 0 and city_cells("votes") == "99"
  })
}

test "a file that can't be trusted is left out, and later ones are applied" with scenarios {
  with_tool(() => {
    write_file("feed/2.txt", "FILE|2\nAREA|mayor|n1\nVOTE|ng|900\nEND|2|90\n")
    write_file("feed/3.txt", feed_file(3, "AREA|mayor|n2; VOTE|ng|1000"))
    write_file("feed/03.txt", feed_file(3, "AREA|mayor|n2; VOTE|ng|2000"))
    write_file("feed/4.txt", feed_file(4, "AREA|mayor|s1; VOTE|ng|1"))
    write_file("feed/5.TXT", feed_file(5, "WITHDRAW|mayor|s1"))
    write_file("feed/.upload", "")
    expect run_command(command).exit_code == 1 and city_cells("votes") == "16"
    expect rows_of("alerts.csv") == [
      "5.TXT,file_ignored,,,,,,it isn't a plain file with a name such as 0001.txt",
      "2.txt,file_refused,,,,,,line 4: the trailer counts 90 votes, but there are 900",
      "03.txt,file_refused,,,,,,another file also has the number 3",
      "3.txt,file_refused,,,,,,another file also has the number 3",
    ]
  })
}
