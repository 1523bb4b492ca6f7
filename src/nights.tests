// Makes up whole nights for model.tests: a geography, the last election, estimates, and a feed with
// mistakes.
import random { Rng }
import server/scenarios { remove_file, write_file }
import ./samples { feed_file }

pub data Spot { id: Text, level: Text, parent: Text }  // The parent is empty at the top.
pub data Past { contest: Text, area: Text, party: Text, votes: Int }
pub data Estimate { contest: Text, area: Text, votes: Int }
pub data Vote { candidate: Text, count: Int }

pub type Content =
  | contest(name: Text, region: Text)
  | candidate(id: Text, name: Text, party: Text)
  | report(area: Text, votes: List<Vote>, left: Int?)
  | withdraw(area: Text)

pub data Message { contest: Text, content: Content }
pub type Fate = arrives | wrong_line_count | wrong_vote_sum | missing | doubled
pub data Sent { messages: List<Message>, fate: Fate }

// File 1 is `files[0]`.
pub data GeneratedNight {
  spots: List<Spot>,
  past: List<Past>,
  estimates: List<Estimate>,
  files: List<Sent>,
}

// These are few, so that messages often meet. Both contests use the same ids for their candidates.
const contests: List<Text> = ["mayor", "judge"]
const runners: List<Text> = ["ng", "roy", "li", "oz"]
const parties: List<Text> = ["Green", "Blue", ""]

// Returns the place and all that's inside it, from the top down.
pub fn under(spots: [Spot], id: Str) -> List<Spot> {
  spots.filter(spot => spot.id == id)
    + spots.filter(spot => spot.parent == id).flat_map(child => under(spots, child.id))
}

pub fn areas_under(spots: [Spot], id: Str) -> List<Text> {
  under(spots, id).map(spot => spot.id).filter(inner => spots.all(spot => spot.parent != inner))
}

fn pick<T: Copy>(edit rng: Rng, items: [T]) -> T { items[rng.below(items.size)] }

// A forest of any shape, in any order, whose levels needn't follow its depth.
fn make_spots(edit rng: Rng) -> List<Spot> {
  var spots = List<Spot>()
  for at in 0..rng.between(1, 16) {
    parent = if at == 0 or rng.chance(0.1) { "" } else { "p{rng.below(at)}" }
    spots.push(Spot { id: "p{at}", level: "level-{rng.below(3)}", parent })
  }

  rng.shuffle(edit spots)
  spots
}

// Some of the rows are repeated, or are for a region or an abolished area.
fn make_past(edit rng: Rng, spots: [Spot]) -> List<Past> {
  ids = spots.map(spot => spot.id) + ["abolished"]
  List.filled_by(rng.between(1, 40), _ => Past {
    contest: pick(edit rng, contests),
    area: pick(edit rng, ids),
    party: pick(edit rng, parties + ["Gone"]),
    votes: rng.below(5),
  })
}

// These too may be for a region or an abolished area, but none is repeated.
fn make_estimates(edit rng: Rng, spots: [Spot]) -> List<Estimate> {
  ids = spots.map(spot => spot.id) + ["abolished"]
  all = contests.flat_map(contest => ids.map(area => Estimate {
    contest,
    area,
    votes: rng.below(4),
  }))

  count = rng.between(1, all.size)
  rng.sample(all, count)
}

fn make_candidate(edit rng: Rng, id: Str) -> Content {
  :candidate(id, "Name {rng.below(9)}", pick(edit rng, parties))
}

// What one file says about a contest. A candidate is usually declared just before their first
// votes, but the sender doesn't know whether that file got through.
fn make_contents(
  edit rng: Rng,
  spots: [Spot],
  region: Str,
  edit declared: Set<Text>,
) -> List<Content> {
  var contents = List<Content>()
  if declared.is_empty() or rng.chance(0.3) {
    named = if rng.chance(0.05) { pick(edit rng, spots).id } else { region }
    contents.push(:contest("Contest {rng.below(9)}", named))
  }

  if rng.chance(0.4) {
    id = pick(edit rng, runners)
    contents.push(make_candidate(edit rng, id))
  }

  area_count = rng.below(4)
  for intended in rng.sample(areas_under(spots, region), area_count) {
    area = if rng.chance(0.04) { pick(edit rng, spots).id } else { intended }
    if rng.chance(0.2) {
      contents.push(:withdraw(if rng.chance(0.05) { "nowhere" } else { area }))
      continue
    }

    runner_count = rng.between(1, runners.size)
    ids = rng.sample(runners, runner_count)
    for id in ids {
      if not declared.has(id) and rng.chance(0.98) { contents.push(make_candidate(edit rng, id)) }
      declared.add(id)
    }

    // Small counts often tie.
    limit = if rng.chance(0.1) { 1 } else { 5 }
    votes = ids.map(id => Vote { candidate: id, count: rng.below(limit) })
    left: Int? = if rng.chance(0.4) { rng.below(3) } else { none }
    contents.push(:report(area, votes, left))
  }

  contents
}

pub fn generate(seed: Int) -> GeneratedNight {
  var rng = random.new(seed)
  spots = make_spots(edit rng)
  regions: List<Text> = ["p0", pick(edit rng, spots).id]
  var declared = contests.map(_ => Set<Text>()), files = List<Sent>()
  for at in 0..rng.between(1, 10) {
    var messages = List<Message>()
    for index, contest in contests {
      contents = make_contents(edit rng, spots, regions[index], edit declared[index])
      messages += contents.map(content => Message { contest, content })
    }

    // Losing the first file, or reading a file backward, usually leaves little to compare.
    if rng.chance(0.05) { messages.reverse() }
    is_unlucky = rng.chance(if at == 0 { 0.05 } else { 0.3 })
    files.push(Sent {
      messages,
      fate: if is_unlucky { pick(edit rng, Fate.all) } else { :arrives },
    })
  }

  past = make_past(edit rng, spots)
  GeneratedNight { spots, past, estimates: make_estimates(edit rng, spots), files }
}

fn Message.lines(self) -> List<Text> {
  match @content {
    :contest(name, region) => ["CONTEST|{@contest}|{name}|{region}"]
    :candidate(id, name, party) => ["CANDIDATE|{@contest}|{id}|{name}|{party}"]
    :report(area, votes, left) => {
      ending = left.map(count => "|{count}") else ""
      ["AREA|{@contest}|{area}{ending}"] + votes.map(vote => "VOTE|{vote.candidate}|{vote.count}")
    }
    :withdraw(area) => ["WITHDRAW|{@contest}|{area}"]
  }
}

fn Sent.deliver(self, number: Int) {
  lines = @messages.flat_map(message => message.lines())
  text = feed_file(number, lines.join("\n"))
  name = "feed/{number}.txt"
  double = "feed/0{number}.txt"
  remove_file(double)
  match @fate {
    :arrives => write_file(name, text)
    :wrong_line_count => write_file(name, text.replace("END|", "END|1"))
    :wrong_vote_sum => write_file(name, text.replace("END|{lines.size}|", "END|{lines.size}|1"))
    :missing => remove_file(name)
    :doubled => {
      write_file(name, text)
      write_file(double, text)
    }
  }
}

// Writes places.csv, last.csv, expected.csv and the folder feed on the simulated machine.
pub fn GeneratedNight.deliver(self) {
  places = @spots.map(spot => "{spot.id},Place {spot.id},{spot.level},{spot.parent}\n")
  write_file("places.csv", "id,name,level,parent\n" + places.join(""))
  past = @past.map(row => "{row.contest},{row.area},{row.party},{row.votes}\n")
  write_file("last.csv", "contest,area,party,votes\n" + past.join(""))
  estimates = @estimates.map(row => "{row.contest},{row.area},{row.votes}\n")
  write_file("expected.csv", "contest,area,votes\n" + estimates.join(""))
  write_file("feed/.keep", "")
  for at, sent in @files { sent.deliver(at + 1) }
}
