// Runs generated nights through the whole command, and compares every table with a slow model that
// was written from README.md. The model calls none of the program's code.
import server/scenarios { read_file, run_command, write_file }
import ./main
import ./samples { feed_file, riverton, unquoted_rows }

type Area = n1 | n2 | s1
type Small = Int where 0 <= it <= 4  // Small counts often tie.

table Runner | party: Str {
  ng         | "Green"
  roy        | "Blue"
  li         | "Green"
}

table Spot | level: Str | title: Str | areas: Str {
  city     | "city"     | "Riverton" | "n1 n2 s1"
  north    | "district" | "North"    | "n1 n2"
  n1       | "ward"     | "North 1"  | "n1"
  n2       | "ward"     | "North 2"  | "n2"
  south    | "district" | "South"    | "s1"
  s1       | "ward"     | "South 1"  | "s1"
}

// The judge's contest is only there to be kept apart from the mayor's.
type Message = report(Area, [Small; 3]) | withdraw(Area) | judge(Area, Small)
type Fate = arrives | bad_trailer | unknown_area
data Sent { message: Message, fate: Fate }
data Past { area: Area, counts: [Small; 3] }  // For Green, Blue and Gone.

const parties: List<Text> = ["Green", "Blue", "Gone"]

fn file_text(number: Int, sent: Sent) -> Text {
  body = match sent.message {
    :report(area, n) => "AREA|mayor|{area.name}; VOTE|ng|{n[0]}; VOTE|roy|{n[1]}; VOTE|li|{n[2]}"
    :withdraw(area) => "WITHDRAW|mayor|{area.name}"
    :judge(area, n) => "AREA|judge|{area.name}; VOTE|ng|{n}"
  }

  match sent.fate {
    :arrives => feed_file(number, body)
    :bad_trailer => feed_file(number, body).replace("END|", "END|1")
    :unknown_area => feed_file(number, "{body}; WITHDRAW|mayor|nowhere")
  }
}

fn current(night: [Sent], wanted: Area) -> [Small; 3]? {
  for sent in night.reversed() {
    if sent.fate is not :arrives { continue }
    if sent.message is :report(area, counts) and area == wanted { return counts }
    if sent.message == :withdraw(wanted) { return none }
  }

  none
}

fn reported_in(night: [Sent], spot: Spot) -> List<Area> {
  Area.all.filter(area => spot.areas.contains(area.name) and current(night, area) is not none)
}

// Returns each runner's votes.
fn sums(night: [Sent], areas: [Area]) -> List<Int> {
  List.filled_by(3, at => areas.filter_map(area => current(night, area)).sum(counts => counts[at]))
}

fn hundredths(part: Int, whole: Int) -> Int? {
  if whole == 0 { none } else { (part * 20_000 + whole) / (2 * whole) }
}

fn shown(value: Int?) -> Text {
  n = value else return ""
  "{if n < 0 { "-" } else { "" }}{n.abs() / 100}.{(n.abs() % 100).zero_pad(2)}"
}

data Swing { areas: Int, now: List<Int>, before: List<Int> }

fn swing(night: [Sent], past: [Past], spot: Spot) -> Swing {
  common = reported_in(night, spot).filter(area => past.any(row => row.area == area))
  now = sums(night, common)
  rows = past.filter(row => common.has(row.area))
  before = List.filled_by(3, at => rows.sum(row => Int(row.counts[at])))
  Swing { areas: common.size, now: [now[0] + now[2], now[1], 0], before }
}

fn Swing.points(self, party: Int) -> Int? {
  (try hundredths(@now[party], @now.sum())) - (try hundredths(@before[party], @before.sum()))
}

fn map_line(night: [Sent], past: [Past], spot: Spot) -> Text {
  reported = reported_in(night, spot)
  areas = spot.areas.words().count()
  votes = sums(night, reported)
  total = votes.sum()
  ranked = votes.sorted()
  margin = ranked[2] - ranked[1]
  change = swing(night, past, spot)
  start = "mayor,Mayor,{spot.name},{spot.title},{reported.size},{areas}"
    + ",{shown(reported.size * 10_000 / areas)}"
  if reported.is_empty() { return "{start},waiting,,,,,,,,0," }
  if total == 0 { return "{start},no_votes,0,,,,,,,{change.areas}," }
  if margin == 0 { return "{start},tied,{total},,,,,,,{change.areas}," }
  leader = Runner.all.max_by(runner => votes[Int(runner)]) else panic("there are three")
  points = change.points(parties.find(leader.party) else panic("it's listed"))
  "{start},leading,{total},{leader.name},N,{leader.party},{shown(hundredths(ranked[2], total))}"
    + ",{margin},{shown(hundredths(margin, total))},{change.areas},{shown(points)}"
}

fn candidate_lines(night: [Sent], spot: Spot) -> List<Text> {
  votes = sums(night, reported_in(night, spot))
  Runner.all.map(runner => {
    start = "{spot.name},{spot.level},{runner.name},N,{runner.party}"
    if reported_in(night, spot).is_empty() { return "{start},," }
    "{start},{votes[Int(runner)]},{shown(hundredths(votes[Int(runner)], votes.sum()))}"
  })
}

fn change_lines(night: [Sent], past: [Past], spot: Spot) -> List<Text> {
  change = swing(night, past, spot)
  start = "{spot.name},{spot.level}"
  if change.areas == 0 { return ["{start},Green,0,,,,,", "{start},Blue,0,,,,,"] }
  List.filled_by(3, at => {
    "{start},{parties[at]},{change.areas},{change.now[at]},{change.before[at]}"
      + ",{shown(hundredths(change.now[at], change.now.sum()))}"
      + ",{shown(hundredths(change.before[at], change.before.sum()))},{shown(change.points(at))}"
  })
}

// Returns the alerts about the mayor's counts that the last file of `night` raises.
fn alert_lines(night: [Sent]) -> List<Text> {
  [.., sent] = night else return []
  if sent.fate is not :arrives { return [] }
  file = "{night.size + 1}.txt"
  match sent.message {
    :judge(_, _) => []
    :withdraw(area) => if current(night[..night.size - 1], area) is some(n) {
      ["{file},withdrawn,mayor,{area.name},,{n[0] + n[1] + n[2]},,"]
    } else {
      ["{file},nothing_to_withdraw,mayor,{area.name},,,,"]
    }
    :report(area, after) => {
      before = current(night[..night.size - 1], area) else return []
      Runner.all.filter(runner => after[Int(runner)] < before[Int(runner)]).map(runner => {
        "{file},count_fell,mayor,{area.name},{runner.name}"
          + ",{before[Int(runner)]},{after[Int(runner)]},"
      })
    }
  }
}

fn send(night: [Sent], past: [Past]) {
  write_file("places.csv", riverton)
  runners = Runner.all.map(runner => "CANDIDATE|mayor|{runner.name}|N|{runner.party}").join("; ")
  judge = "CONTEST|judge|Judge|city; CANDIDATE|judge|ng|N|Blue"
  write_file("feed/1.txt", feed_file(1, "CONTEST|mayor|Mayor|city; {runners}; {judge}"))
  for at, sent in night { write_file("feed/{at + 2}.txt", file_text(at + 2, sent)) }
  var last = "contest,area,party,votes\nmayor,abolished,Green,50\njudge,n1,Blue,60\n"
  for row in past {
    for at, party in parties { last.add("mayor,{row.area.name},{party},{row.counts[at]}\n") }
  }

  write_file("last.csv", last)
}

fn written(name: Str) -> List<Text> {
  copy unquoted_rows(read_file("out/tables/{name}") else panic("{name} wasn't written"))[1..]
}

test "every table matches the model" (night: List<Sent>, past: List<Past>) with scenarios {
  scenarios.run(main.main, autostart: false, () => {
    send(night, past)
    refused = night.count(sent => sent.fate is not :arrives)
    outcome = run_command("feed --geography places.csv --previous last.csv --out out")
    expect outcome.exit_code == min(refused, 1)
    expect written("contests.csv")[0] == map_line(night, past, :city)
    for level in ["city", "district", "ward"] {
      expect written("mayor/map-{level}.csv")
        == Spot.all.filter(spot => spot.level == level).map(spot => map_line(night, past, spot))
    }

    expect written("mayor/candidates.csv")
      == Spot.all.flat_map(spot => candidate_lines(night, spot))
    expect written("mayor/change.csv") == Spot.all.flat_map(spot => change_lines(night, past, spot))
    alerts = written("alerts.csv")
    expect alerts.count(line => line.contains(",file_refused,")) == refused
    expect alerts.filter(line => line.contains(",mayor,"))
      == List.filled_by(night.size, at => alert_lines(night[..=at])).flat_map(lines => lines)
  })
}
