// Tells the desk where --previous or --expected doesn't match the geography or the feed.
import cli
import ./background { Background }
import ./election { Election }
import ./geography { Geography }
import ./messages { as_line }
import ./options { Options }
import ./previous { Previous }
import ./unused_rows { Listed, unheld_contests, unmatched_areas }

pub fn warn_of_mismatches(options: Options, background: Background, election: Election) {
  if options.previous is some(file) {
    warn_of_unused_rows(file, background.previous.listed(), background.geography, election)
    warn_of_parties_with_no_past(file, background.previous, election)
  }

  if options.expected is some(file) {
    warn_of_unused_rows(file, background.expected.listed(), background.geography, election)
  }
}

// A slip in a row's ids leaves it out, which changes an estimate or the other parties' shares.
fn warn_of_unused_rows(file: cli.File, listed: Listed, geography: Geography, election: Election) {
  unmatched = unmatched_areas(listed, geography)
  if unmatched.first() is some(id) {
    count = unmatched.size.with_noun("id that isn't", "ids that aren't")
    Log.line(as_line("{file.text()} has {count} among the geography's areas, such as {id}"))
  }

  unheld = unheld_contests(listed, geography, election)
  if unheld.first() is some((contest, area)) {
    count = unheld.size.with_noun("result", "results")
    problem = "whose contest the feed hasn't declared in its area"
    Log.line(as_line("{file.text()} has {count} {problem}, such as \"{contest}\" in {area}"))
  }
}

fn warn_of_parties_with_no_past(file: cli.File, previous: Previous, election: Election) {
  for party, contest in previous.parties_with_no_past(election) {
    Log.line(
      as_line("{file.text()} has no row for \"{party}\" in {contest}, so its change is blank")
    )
  }
}
