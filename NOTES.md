# Notes

## Open questions about the spec
- **What does the real feed look like?** SPEC.md names the kinds of line, but gives no layout. The
  one in README.md is our own, and so is its trailer: a count of lines and a sum of votes.
- **Should a damaged or missing file hold up the later ones?** We go on without it and raise an
  alert, since each report stands alone. A correction or a withdrawal in that file is then not in
  the tables until the file is put right.
- **Are there partial counts?** We take an area as reported from its first report on, so progress
  counts areas and not ballots, and an early figure is compared with last time's final one.
- **Is a report of all zeros a report?** We say that it is. A feed that sends zeros before the count
  begins has to withdraw them, or those areas show as reported.
- **Change in what?** Candidates differ between elections, so we compare each party's share of the
  vote. An area is matched by its id, so one whose boundary moved needs a new id.
- **Should a fall between two runs change the exit code?** If a file is overwritten or the last one is
  removed, we follow the feed as it now stands and raise `unexplained_fall`. Like any alert about a
  count, that leaves the exit code at 0. So an empty folder, as when a share isn't mounted, empties
  the tables and leaves a lasting alert for every count. We could refuse a feed that has got shorter.
- **Should it be an alert if a withdrawal or a correction disappears?** If the last file is removed, or
  any is overwritten, the mistaken report can come back. Unless a count falls, nothing says so.
- **Should moving an area to another region be an alert?** If the geography is edited like that, the
  old region's total falls with no alert, since we watch areas. We could watch regions too.
- **Should a party that stood in only one election get a warning?** It has zero votes in the other.
  So `green` for `Green` in the example's last.csv shows a change of 60 points in place of 15. We
  can't tell that from a new party, but could list such parties, or leave their change blank.
- **Should baseline.bin have a checksum?** Damage that still decodes can hide a fall or invent one,
  but changes no figure in the other tables. Our own crashes don't cause it.

## Rules that must always hold
1. An area that hasn't reported is never shown as zero votes.
2. Every regional total equals the sum of its current reports.
3. Change since the last election is calculated over the same set of areas on both sides.
4. A correction replaces an area's figures and a withdrawal removes them. No other area changes.
5. A file that fails its trailer, or is wrong in any other way, changes no figure, and we're told.
6. No count falls without an alert, within a run or from one run to the next with the same `--out`.
   A count is a candidate's votes in an area.
7. Nobody is shown as the leader without more votes than everyone else.

## Other rules that a user would notice
- A candidate who isn't in an area's report has zero votes there, even one who was declared later.
- Declaring a contest or a candidate again corrects the name or party. A contest's region can't
  change, and neither can be removed, except by mending the file that declared it.
- A file is refused if it names an area twice in one contest, a region in place of an area, or an
  area outside the contest's region.
- Numbers start at 1, and leading zeros don't matter. Two files with one number are both refused.
- A name in the feed's folder that starts with a dot is skipped. Any other that isn't a plain
  numbered file, even a link to one, is ignored with an alert.
- A feed file or a baseline that the machine can't read stops the run, and the old tables stay.
- The alert for a correction or a withdrawal stays as long as the feed tells of that fall. An
  `unexplained_fall` or a `baseline_lost` names no file, and stays until `tables` is removed. An alert
  about a file goes once it's put right.
- A fall between runs is explained only by an alert that's new, that's from the file of the report
  that the tables showed or a later one, and whose `before` is at least the count that they showed. If
  it's a withdrawal, those alerts also have to add up to the area's whole total.
- An `unexplained_fall` has a blank `after` if the area no longer has a report.
- A withdrawal's alert gives the total that was removed. The area's next report starts afresh, and
  isn't compared with the withdrawn one.
- A count has at most ten digits. A contest's id and a level are 1 to 100 of a-z, 0-9, - and _, since
  they name files.
- Percentages have two places. Shares round half up, and progress rounds down. A change in points is
  the difference of the two rounded shares, and is blank if either side has no votes.
- A party's candidates are added together, and so are its rows for one area in the last election.
  Independents share the blank party in change.csv, and one who leads has no change on the map.
- Last election's rows are left out, with a warning, if their id isn't an area today or the feed hasn't
  declared their contest there. A file with no rows at all is refused.
- A name or an id that a spreadsheet would run as a formula, such as `-n2`, gets a ' in front. A row
  with a minus sign may have every cell in quotes.
- `--out` can't be in the feed's folder. Its `tables` folder isn't replaced if an input is in it, or
  if it has files but lacks alerts.csv or contests.csv. A second run on the same `--out` waits.
