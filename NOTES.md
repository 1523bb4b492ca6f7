# Notes

## Open questions about the spec
- **What does the real feed look like?** SPEC.md names the kinds of line, but gives no layout. The
  one in README.md is our own, and so is its trailer: a count of lines and a sum of votes.
- **Should a damaged or missing file hold up the later ones?** We go on without it and raise an
  alert, since each report stands alone. A correction or a withdrawal in that file is then not in
  the tables until the file is put right.
- **Are there partial counts?** We take an area as reported from its first report on, so progress
  counts areas and not ballots, and an early figure is compared with last time's final one.
- **Is a report of all zeros a report?** We say that it is. A feed that sends zeros before the count
  begins has to withdraw them, or those areas show as reported.
- **Change in what?** Candidates differ between elections, so we compare each party's share of the
  vote. An area is matched by its id, so one whose boundary moved needs a new id.

## Rules that must always hold
1. An area that hasn't reported is never shown as zero votes.
2. Every regional total equals the sum of its current reports.
3. Change since the last election is calculated over the same set of areas on both sides.
4. A correction replaces an area's figures and a withdrawal removes them. No other area changes.
5. A file that fails its trailer, or is wrong in any other way, changes no figure, and we're told.
6. No count falls without an alert.
7. Nobody is shown as the leader without more votes than everyone else.
