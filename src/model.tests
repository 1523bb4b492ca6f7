// Runs generated nights through the whole command, and compares every table with a slow model that
// was written from README.md and NOTES.md. The model calls none of the program's code.
import server/scenarios { read_file, run_command }
import ./main
import ./nights { Fate, Message, GeneratedNight, Sent, Spot, Vote, areas_under, under }
import ./samples { unquoted_rows, written_files }

// `applied` has the numbers of the files that were applied, and `heard` has their messages, in
// order. Alerts lack their detail.
data Model {
  night: GeneratedNight,
  applied: List<Int> = [],
  heard: List<Message> = [],
  alerts: List<Text> = [],
  held_back: Int = 0,
}

data Race { id: Text, name: Text, region: Text }
data Runner { id: Text, name: Text, party: Text }

// Keeps the last item with each id, in the order in which the ids first came.
fn last_of_each<T: Copy>(items: [T], id: fn(T) -> Text) -> List<T> {
  items.group_by(id).map((_, group) => group[group.size - 1])
}

fn Model.races(self) -> List<Race> {
  declared = @heard.filter_map(message => {
    :contest(name, region) = message.content else return none
    some(Race { id: message.contest, name, region })
  })

  last_of_each(declared, race => race.id)
}

fn Model.runners(self, contest: Str) -> List<Runner> {
  declared = @heard.filter(message => message.contest == contest).filter_map(message => {
    :candidate(id, name, party) = message.content else return none
    some(Runner { id, name, party })
  })

  last_of_each(declared, runner => runner.id)
}

data Return { votes: List<Vote>, left: Int? }

type Stage = placeholder | partial | final

fn Return.stage(self) -> Stage {
  if @votes.all(vote => vote.count == 0) and @left != 0 { return :placeholder }
  if (@left else 0) > 0 { :partial } else { :final }
}

fn Model.latest(self, contest: Str, wanted: Str) -> Return? {
  for message in @heard.filter(each => each.contest == contest).reversed() {
    if message.content is :report(area, votes, left) and area == wanted {
      return Return { votes, left }
    }

    if message.content == :withdraw(wanted) { return none }
  }

  none
}

fn Model.current(self, contest: Str, area: Str) -> List<Vote>? { @latest(contest, area)?.votes }

fn total(votes: [Vote]) -> Int { votes.sum(vote => vote.count) }

fn votes_for(votes: [Vote], id: Str) -> Int { total(votes.filter(vote => vote.candidate == id)) }

fn Message.area(self) -> Text? {
  if @content is :report(area, _, _) | :withdraw(area) { area } else { none }
}

fn Model.allows(self, message: Message) -> Bool {
  held = @races().first_where(race => race.id == message.contest)
  if message.content is :contest(_, region) {
    return @night.spots.any(spot => spot.id == region) and (held is none or held?.region == region)
  }

  areas = areas_under(@night.spots, held?.region else return false)
  if message.area() is some(area) and not areas.has(area) { return false }
  :report(_, votes, _) = message.content else return true
  votes.all(vote => @runners(message.contest).any(runner => runner.id == vote.candidate))
}

fn Model.alerts_for(self, file: Str, message: Message) -> List<Text> {
  area = message.area() else return []
  about = "{message.contest},{area}"
  match (@current(message.contest, area), message.content) {
    (some(before), :report(_, after, left)) => {
      falls = before.filter(vote => votes_for(after, vote.candidate) < vote.count).map(vote => {
        "{file},count_fell,{about},{vote.candidate},{vote.count},{votes_for(after, vote.candidate)}"
      })

      was_final = @latest(message.contest, area)?.stage() == :final
      is_reopened = was_final and Return { votes: after, left }.stage() is not :final
      if is_reopened { falls + ["{file},reopened,{about},,,"] } else { falls }
    }
    (some(before), :withdraw(_)) => ["{file},withdrawn,{about},,{total(before)},"]
    (none, :withdraw(_)) => ["{file},nothing_to_withdraw,{about},,,"]
    else => []
  }
}

// Returns none if the file has to be refused for what it says.
fn Model.after(self, file: Str, messages: [Message]) -> Model? {
  named = messages.filter_map(message => some((message.contest, try message.area())))
  if Set.of(named).size < named.size { return none }
  var next = copy self
  for message in messages {
    if not next.allows(message) { return none }
    next.alerts += next.alerts_for(file, message)
    next.heard.push(message)
  }

  next
}

fn Model.new(night: GeneratedNight) -> Model {
  var model = Model { night }
  for at, sent in night.files {
    if sent.fate is :missing { continue }
    if at > 0 and night.files[at - 1].fate is :missing { model.alerts.push(",file_missing,,,,,") }
    file = "{at + 1}.txt"
    if sent.fate is :doubled { model.alerts.push("0{file},file_refused,,,,,") }
    if sent.fate is :arrives and model.after(file, sent.messages) is some(next) {
      model = next
      model.applied.push(at + 1)
    } else {
      model.alerts.push("{file},file_refused,,,,,")
    }
  }

  model
}

// The night as of one of its files.
fn Model.through(night: GeneratedNight, number: Int) -> Model {
  early = night.files.first_items(number)
  later = night.files[early.size..]
  var model = Model(GeneratedNight { ..night, files: early })
  model.held_back =
    later.count(sent => sent.fate is not :missing) + later.count(sent => sent.fate is :doubled)
  if model.held_back > 0 and early[number - 1].fate is :missing {
    model.alerts.push(",file_missing,,,,,")
  }

  model
}

fn hundredths(part: Int, whole: Int) -> Int? {
  if whole == 0 { none } else { (part * 20_000 + whole) / (2 * whole) }
}

fn shown(value: Int?) -> Text {
  n = value else return ""
  "{if n < 0 { "-" } else { "" }}{n.abs() / 100}.{(n.abs() % 100).zero_pad(2)}"
}

// All that bears on one place in one contest. `now` and `before` cover just the areas compared.
data View {
  race: Race,
  spot: Spot,
  runners: List<Runner>,
  areas: Int,
  reported: Int,  // including those that are partial, but not placeholders
  partial: Int,
  out: Int?,
  compared: Int,
  votes: List<Vote>,
  now: List<Vote>,
  before: List<nights.Past>,
  past_parties: List<Text>,
}

fn Model.out_in(self, contest: Str, area: Str) -> Int? {
  if @latest(contest, area) is some(report) {
    if report.stage() is :final { return 0 }
    if report.left is some(left) { return left }
  }

  past = @night.past.filter(row => row.contest == contest and row.area == area and row.votes > 0)
  desks = @night.estimates.first_where(row => row.contest == contest and row.area == area)
  if desks is none and past.is_empty() { return none }
  desks?.votes else past.sum(row => row.votes)
}

fn Model.views(self, race: Race) -> List<View> {
  past = @night.past.filter(row => row.contest == race.id)
  under(@night.spots, race.region).map(spot => {
    areas = areas_under(@night.spots, spot.id)
    reported = areas.filter(area => @latest(race.id, area)?.stage() is some(:partial | :final))
    partial = areas.filter(area => @latest(race.id, area)?.stage() == :partial)
    common = reported.filter(area => {
      not partial.has(area)
        and total(@current(race.id, area) else []) > 0
        and past.any(row => row.area == area and row.votes > 0)
    })

    known = areas.filter_map(area => @out_in(race.id, area))
    View {
      race,
      spot,
      runners: @runners(race.id),
      areas: areas.size,
      reported: reported.size,
      partial: partial.size,
      out: if known.size == areas.size { known.sum() } else { none },
      compared: common.size,
      votes: reported.flat_map(area => @current(race.id, area) else []),
      now: common.flat_map(area => @current(race.id, area) else []),
      before: common.flat_map(area => past.filter(row => row.area == area)),
      past_parties: past.map(row => row.party),
    }
  })
}

data Swing { now: Int, before: Int, share_now: Int?, share_before: Int?, is_known: Bool }

fn View.swing(self, party: Str) -> Swing {
  now = @runners.filter(runner => runner.party == party).sum(runner => votes_for(@now, runner.id))
  before = @before.filter(row => row.party == party).sum(row => row.votes)
  Swing {
    now,
    before,
    share_now: hundredths(now, total(@now)),
    share_before: hundredths(before, @before.sum(row => row.votes)),
    is_known: party == "" or @past_parties.has(party),
  }
}

fn Swing.points(self) -> Int? {
  if @is_known { (try @share_now) - (try @share_before) } else { none }
}

// Returns the candidate who'd still be ahead if any rival got `extra` more votes.
fn View.ahead_despite(self, extra: Int) -> Text? {
  @runners.first_where(runner => {
    spare = votes_for(@votes, runner.id) - extra
    spare > 0 and @runners.all(rival => rival == runner or votes_for(@votes, rival.id) < spare)
  })?.id
}

fn View.outlook(self) -> Text {
  if @reported == @areas and @partial == 0 { return "final" }
  if @ahead_despite(@out else return "unknown") is none { "open" } else { "safe" }
}

fn View.map_line(self) -> Text {
  start = "{@count_cells()},{@partial}"
  out = @out else return "{start},,,{@outlook()}"
  all = total(@votes) + out
  counted = if all == 0 { "" } else { shown(total(@votes) * 10_000 / all) }
  "{start},{out},{counted},{@outlook()}"
}

fn View.count_cells(self) -> Text {
  done = @reported - @partial
  start = "{@race.id},{@race.name},{@spot.id},Place {@spot.id},{done},{@areas}"
    + ",{shown(done * 10_000 / @areas)}"
  if @reported == 0 { return "{start},waiting,,,,,,,,0," }
  all = total(@votes)
  if all == 0 { return "{start},no_votes,0,,,,,,,{@compared}," }
  ranked = @runners.sorted_by(runner => -votes_for(@votes, runner.id))
  leader = ranked[0]
  most = votes_for(@votes, leader.id)
  margin = most - if ranked.size > 1 { votes_for(@votes, ranked[1].id) } else { 0 }
  if margin == 0 { return "{start},tied,{all},,,,,,,{@compared}," }
  points = if leader.party == "" { none } else { @swing(leader.party).points() }
  "{start},leading,{all},{leader.id},{leader.name},{leader.party},{shown(hundredths(most, all))}"
    + ",{margin},{shown(hundredths(margin, all))},{@compared},{shown(points)}"
}

fn View.candidate_lines(self) -> List<Text> {
  @runners.map(runner => {
    start = "{@spot.id},{@spot.level},{runner.id},{runner.name},{runner.party}"
    if @reported == 0 { return "{start},," }
    count = votes_for(@votes, runner.id)
    "{start},{count},{shown(hundredths(count, total(@votes)))}"
  })
}

fn View.change_lines(self) -> List<Text> {
  parties = Set.of(@runners.map(runner => runner.party) + @before.map(row => row.party))
  parties.map(party => {
    start = "{@spot.id},{@spot.level},{party},{@compared}"
    if @compared == 0 { return "{start},,,,," }
    swing = @swing(party)
    "{start},{swing.now},{swing.before},{shown(swing.share_now)},{shown(swing.share_before)}"
      + ",{shown(swing.points())}"
  })
}

const command = "feed --geography places.csv --previous last.csv --expected expected.csv --out out"

// A table that wasn't written has no rows.
fn written(name: Str) -> List<Text> {
  copy unquoted_rows(read_file("out/tables/{name}") else return [])[1..]
}

fn written_alerts() -> List<Text> {
  written("alerts.csv").map(line => line.split(',').list()[..7].join(","))
}

fn Model.check_figures(self) {
  expect written("contests.csv") == @races().map(race => @views(race)[0].map_line())
  for race in @races() {
    views = @views(race)
    for level in Set.of(@night.spots.map(spot => spot.level)) {
      expect written("{race.id}/map-{level}.csv")
        == views.filter(view => view.spot.level == level).map(view => view.map_line())
    }

    expect written("{race.id}/candidates.csv") == views.flat_map(view => view.candidate_lines())
    was_held = @night.past.any(row => row.contest == race.id)
    expect written("{race.id}/change.csv")
      == if was_held { views.flat_map(view => view.change_lines()) } else { [] }
  }
}

fn Model.is_held_in(self, contest: Str, area: Str) -> Bool {
  @races().any(race => race.id == contest and areas_under(@night.spots, race.region).has(area))
}

fn Model.uses_all_of_the_past(self) -> Bool {
  @night.past.all(row => @is_held_in(row.contest, row.area))
}

// Each party that has no past in a contest is named once, with one such contest.
fn Model.check_party_warnings(self, warnings: [Str]) {
  var lacking = Map<Text, List<Text>>()
  for race in @races() {
    past = @night.past.filter(row => row.contest == race.id)
    for runner in @runners(race.id) {
      if runner.party != "" and past.size > 0 and past.all(row => row.party != runner.party) {
        lacking.get_or_insert(runner.party, []).push(race.id)
      }
    }
  }

  expect warnings.size == lacking.size
  for party, races in lacking {
    expect warnings.any(line => races.any(race => line.contains("\"{party}\" in {race},")))
  }
}

fn Model.exit_code(self) -> Int {
  if @alerts.any(line => line.contains(",file_")) { 1 } else { 0 }
}

// The contest and the candidate of each lead that's safe or final.
fn Model.winners(self) -> List<(Text, Text)> {
  @races().filter_map(race => {
    whole = @views(race)[0]
    if whole.outlook() is "open" | "unknown" { return none }
    some((race.id, try whole.ahead_despite(0)))
  })
}

fn Model.undone_since(self, earlier: Model) -> List<Text> {
  earlier.winners()
    .filter(winner => not @winners().has(winner))
    .map(((contest, candidate)) => ",lead_undone,{contest},,{candidate},,")
}

fn Model.halfway(self) -> Model {
  Model(GeneratedNight { ..@night, files: @night.files[..@night.files.size / 2] })
}

fn check_night(night: GeneratedNight) {
  model = Model(night)
  scenarios.run(main.main, autostart: false, () => {
    // A run partway through the night makes no difference to the last one, but for the leads it
    // showed.
    halfway = model.halfway()
    halfway.night.deliver()
    _ = run_command(command)
    model.night.deliver()
    outcome = run_command(command)
    warnings = outcome.stderr.lines().filter(line => line.contains("last.csv has "))
    of_parties = warnings.filter(line => line.contains("has no row for"))
    expect (warnings.size > of_parties.size) == not model.uses_all_of_the_past()
    model.check_party_warnings(of_parties)
    expect outcome.stderr.contains("expected.csv has ")
      == night.estimates.any(row => not model.is_held_in(row.contest, row.area))
    expect outcome.exit_code == model.exit_code()
    model.check_figures()
    expect written_alerts() == model.alerts + model.undone_since(halfway)
  })
}

const fixed_nights = 40

test "every table matches the model, on the fixed nights" with scenarios {
  check_night(nights.generate(each(0..fixed_nights)))
}

test "every table matches the model" (seed: Int) with scenarios {
  check_night(nights.generate(seed))
}

// With a single row, no other row's warning can pass for its own.
test "a past result or an estimate has a warning just if it's left out" (seed: Int) with scenarios {
  night = nights.generate(seed)
  check_night(GeneratedNight { ..night, past: night.past[..1], estimates: night.estimates[..1] })
}

// An alert from a file about a count. A blank figure is 0.
data Told { file: Int, is_withdrawal: Bool, candidate: Text, before: Int, after: Int }

// The number of the file that an area's current report came in.
fn Model.source_of(self, contest: Str, area: Str) -> Int {
  @applied.last_where(number => {
    @night.files[number - 1].messages.any(sent => sent.contest == contest and sent.area() == area)
  }) else panic("it has a report")
}

// The new alerts about an area, from the file that last named it in `earlier` or from a later one.
fn Model.told_since(self, earlier: Model, contest: Str, area: Str) -> List<Told> {
  source = earlier.source_of(contest, area)
  news =
    @alerts.filter(line => line.contains(",{contest},{area},") and not earlier.alerts.has(line))
  told = news.map(line => {
    cells = line.split(',').list()
    Told {
      file: cells[0].trim_suffix(".txt").to_int() else panic("it's from a numbered file"),
      is_withdrawal: cells[1] == "withdrawn",
      candidate: cells[4],
      before: cells[5].to_int() else 0,
      after: cells[6].to_int() else 0,
    }
  })

  told.filter(alert => alert.file >= source)
}

// `source` is the file that had the higher count, and `cells` are those after an alert's kind.
data Fall { source: Int, cells: Text }

fn as_alerts(kind: Str, falls: [Fall]) -> List<Text> { falls.map(fall => ",{kind},{fall.cells}") }

// The falls since `earlier` that no new alert from the feed accounts for.
fn Model.falls_since(self, earlier: Model) -> List<Fall> {
  var falls = List<Fall>()
  for race in earlier.races() {
    for area in areas_under(earlier.night.spots, race.region) {
      report = earlier.current(race.id, area) else continue
      told = @told_since(earlier, race.id, area)
      is_all_told = told.sum(alert => alert.before - alert.after) >= total(report)
      for vote in report {
        after = @current(race.id, area).map(votes => votes_for(votes, vote.candidate))
        about = "{race.id},{area},{vote.candidate}"
        is_explained = told.any(alert => {
          alert.before >= vote.count
            and if alert.is_withdrawal { is_all_told } else { alert.candidate == vote.candidate }
        })

        if (after else 0) < vote.count and not is_explained {
          cells = "{about},{vote.count},{after.map(n => "{n}") else ""}"
          falls.push(Fall { source: earlier.source_of(race.id, area), cells })
        }
      }
    }
  }

  falls
}

fn Model.changed_since(self, earlier: Model) -> List<Text> {
  earlier.applied
    .filter(number => @night.files[number - 1].messages != earlier.night.files[number - 1].messages)
    .map(number => "{number}.txt,file_changed,,,,,")
}

// Runs the command on a changed night. Each lost file has to stop it, and is then replaced by one
// with no messages. Returns the model of the run that gets through.
fn Model.run_past_losses(self, take night: GeneratedNight) -> Model {
  before = written_files()
  loop {
    night.deliver()
    outcome = run_command(command)
    later = Model(night)
    lost = @applied.first_where(number => not later.applied.has(number)) else {
      expect outcome.exit_code == later.exit_code()
      return later
    }

    expect outcome.exit_code == 2 and outcome.stdout == "" and written_files() == before
    expect outcome.stderr.starts_with("returns: file {lost} was applied earlier")
    night.files[lost - 1] = Sent { messages: [], fate: :arrives }
  }
}

test "a file that's changed between two runs hides no fall" (seed: Int, pick: u8, fate: Fate)
    with scenarios {
  earlier = Model(nights.generate(seed))
  var night = copy earlier.night
  edit changed = night.files[Int(pick) % night.files.size]
  changed.messages.truncate(changed.messages.size / 2)
  changed.fate = fate
  scenarios.run(main.main, autostart: false, () => {
    earlier.night.deliver()
    _ = run_command(command)
    later = earlier.run_past_losses(night)
    later.check_figures()
    since = later.changed_since(earlier)
      + as_alerts("unexplained_fall", later.falls_since(earlier))
      + later.undone_since(earlier)
    expect written_alerts().sorted() == (later.alerts + since).sorted()
  })
}

// Moves back and forth through a night, with one --out.
fn check_steps(night: GeneratedNight, numbers: [Int]) {
  scenarios.run(main.main, autostart: false, () => {
    night.deliver()
    var shown = Model(GeneratedNight { ..night, files: [] })
    var lasting = List<Text>()
    var held = List<Fall>()
    for number in numbers {
      model = Model.through(night, number)
      outcome = run_command("{command} --through {number}")
      expect outcome.exit_code == model.exit_code()
      files = if model.held_back == 1 { "file" } else { "files" }
      expect outcome.stdout.lines()[2..]
        == ["through file {number}: {model.held_back} later {files} held back"]
      model.check_figures()
      lasting += model.undone_since(shown)

      // No file changes, so every fall is from one that's held back, and none is unexplained.
      held = held.filter(fall => fall.source > number) + model.falls_since(shown)
      expect written_alerts().sorted()
        == (model.alerts + lasting + as_alerts("held_back", held)).sorted()
      shown = model
    }
  })
}

test "--through matches the model, at each file of the fixed nights and back again" with scenarios {
  set_time_limit(120s)
  night = nights.generate(each(0..fixed_nights))
  forward = List.filled_by(night.files.size + 1, at => at + 1)
  check_steps(night, forward + forward.reversed()[2..])
}

test "--through matches the model" (seed: Int, picks: [u8; 3]) with scenarios {
  night = nights.generate(seed)
  check_steps(night, picks.map(pick => 1 + Int(pick) % (night.files.size + 1)))
}

test "the fixed nights have every case that they're meant to" {
  models = List.filled_by(fixed_nights, seed => Model(nights.generate(seed)))
  for fate in Fate.all {
    expect models.any(model => model.night.files.any(sent => sent.fate == fate))
  }

  for kind in [
    "count_fell", "withdrawn", "nothing_to_withdraw", "file_missing", "file_refused", "reopened",
  ] {
    expect models.any(model => model.alerts.any(line => line.contains(",{kind},")))
  }

  expect models.any(model => not model.undone_since(model.halfway()).is_empty())

  // Going back takes away counts and leads, and some nights are held at a file that's missing.
  expect models.any(model => not Model.through(model.night, 1).falls_since(model).is_empty())
  expect models.any(model => not Model.through(model.night, 1).undone_since(model).is_empty())
  expect models.any(model => Model.through(model.night, 2).alerts.last() == ",file_missing,,,,,")

  views = models.flat_map(model => model.races().flat_map(race => model.views(race)))
  for status in ["waiting", "no_votes", "tied", "leading"] {
    expect views.any(view => view.map_line().contains(",{status},"))
  }

  for outlook in ["final", "safe", "open", "unknown"] {
    expect views.any(view => view.areas > 1 and view.outlook() == outlook)
  }

  // Some placeholders last to the end of their night, both with `left` and without.
  returns =
    models.flat_map(model => model.night.spots.filter_map(spot => model.latest("mayor", spot.id)))
  placeholders = returns.filter(report => report.stage() is :placeholder)
  expect 0 < placeholders.count(report => report.left is none) < placeholders.size

  expect views.any(view => 0 < view.compared < view.reported < view.areas)
  expect views.any(view => view.compared > 0 and view.partial > 0)
  expect views.any(view => view.swing("").now > 0 and view.swing("").before > 0)
  expect views.any(view => view.swing("Green").now > 0 and not view.swing("Green").is_known)

  // After the first file's reports, one candidate is added and another changes party.
  ballots = models.map(model => {
    first = Model(GeneratedNight { ..model.night, files: model.night.files[..1] })
    (first.runners("mayor"), model.runners("mayor"))
  })

  expect ballots.any(((first, last)) => 0 < first.size < last.size)
  expect ballots.any(((first, last)) => first.size > 0 and first[0].party != last[0].party)
}
