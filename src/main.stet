// The command: makes one run, and reports how it went.
import cli
import io
import ./alert { Alert }
import ./edition { Edition }
import ./messages { as_line }
import ./options { Options }
import ./outlook { Outlook }
import ./rows { MapRow }
import ./run

fn describe(left_out: Alert) -> Text {
  if left_out.file.is_empty() { return left_out.detail }
  "{left_out.file} was left out: {left_out.detail}"
}

fn count_outlooks(standings: [MapRow]) -> Text {
  counts = Outlook.all.map(each => {
    "{standings.count(row => row.outlook == each).with_commas()} {each.name}"
  })

  counts.join(", ")
}

fn print_summary(edition: Edition, through: Int?) {
  night = edition.night
  files = night.applied.size.with_noun("file", "files")
  contests = night.election.contests.size.with_noun("contest", "contests")
  Console.print("{files} applied, {contests}, {night.alerts.size.with_noun("alert", "alerts")}")
  Console.print("outlook: {count_outlooks(edition.standings)}")
  if through is some(number) {
    later = night.held_back.values().sum().with_noun("later file", "later files")
    Console.print("through file {number.with_commas()}: {later} held back")
  }
}

fn main() -> u8 {
  options = cli.read<Options>("returns") catch e { return cli.report(e) }
  edition = run.update_tables(options) catch failure {
    return match failure {
      :bad_input(message) => io.report(2, as_line(message))
      :write_failed(message) => io.report(3, as_line(message))
    }
  }

  left_out = edition.night.alerts.filter(raised => raised.kind.leaves_out_a_file)
  for raised in left_out { Log.line(as_line(describe(raised))) }
  print_summary(edition, options.through?.number)
  if left_out.is_empty() { 0 } else { 1 }
}
