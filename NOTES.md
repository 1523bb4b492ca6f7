# Notes

## Open questions
- **Should a `held_back` alert go even if its votes don't come back?** If a file's counts are lowered
  while it's held back, the run that applies it again drops those alerts, as the owner asked. The count
  is no lower than the last tables showed, so only the file's one `file_changed` tells of it.

## Rules that must always hold
1. An area that hasn't reported is never shown as zero votes, and one with a placeholder hasn't
   reported. A place's total is shown as zero votes only if a final report says so.
2. Every regional total equals the sum of its current reports.
3. Change since the last election is calculated over the same set of areas on both sides.
4. A correction replaces an area's figures and a withdrawal removes them. No other area changes.
5. A file that fails its trailer, or is wrong in any other way, changes no figure, and we're told.
6. No count falls without an alert, within a run or from one run to the next with the same `--out`.
   A count is a candidate's votes in an area.
7. Nobody is shown as the leader without more votes than everyone else.
8. While the baseline is intact, no file that the tables used is lost or altered without our being
   told. A lost one stops the run, and an altered one has a `file_changed` alert.
9. A run that stops for a lost file changes nothing: once the file is back, the tables are as if that
   run had never happened.
10. A changed bit in baseline.bin raises `baseline_lost`, and never hides or invents a fall.
11. No lead is shown as safe if the votes out could tie or overturn it, and an unknown is never counted
    as zero.
12. No partial report or placeholder is shown as final or compared with last time.
13. While the baseline is intact, each time a contest's safe or final lead comes undone there's an
    alert that the last tables didn't have.
14. Nothing in a file that `--through` holds back changes any figure, and holding a file back never by
    itself raises `unexplained_fall`.
15. Overlapping runs give what the same runs would give one after another. Each uses its inputs as they
    stand when its turn comes, and none fails because another is using its `--out`.

## Other rules that a user would notice
- A blank `left`, as in `AREA|mayor|n1|`, refuses the file. It's never read as 0 or as left out.
- An estimate of 0 is known. So a place can be 100.00 counted, and `safe`, before it's `final`.
- A region whose only counted areas are final with no votes shows `no_votes` and 0, even while its other
  areas are waiting.
- In alerts.csv a placeholder is a report of 0 votes: a count falls to 0 in it, and withdrawing it raises
  `withdrawn` with a `before` of 0.
- `reopened` comes after its report's `count_fell` alerts. A report that follows a withdrawal doesn't
  raise it, and nor does overwriting the final report's own file, which is a `file_changed`.
- `lead_undone` compares one run's tables with the next's, so a lead that comes and goes between two
  runs raises nothing. A change to the estimates or the geography can raise it, as can a contest that
  leaves the feed. It stays even if the lead comes back.
- The time in a `lead_undone`'s detail counts the alerts that its contest and candidate have. So it
  starts again with a lost baseline, and leaves out any undoing that an older build didn't tell of.
- An area is matched with the last election by its id, so one whose boundary moved needs a new id.
- Moving an area to another region in the geography raises no alert.
- A candidate who isn't in an area's report has zero votes there, even one who was declared later.
- Declaring a contest or a candidate again corrects the name or party. A contest's region can't
  change, and neither can be removed, except by mending the file that declared it.
- A file is refused if it names an area twice in one contest, a region in place of an area, or an
  area outside the contest's region.
- Numbers start at 1, and leading zeros don't matter. Two files with one number are both refused.
- A name in the feed's folder that starts with a dot is skipped. Any other that isn't a plain
  numbered file, even a link to one, is ignored with an alert.
- A number above 9,223,372,036,854,775,807 isn't a file's number, in a name or after `--through`.
- A baseline that the machine can't read stops the run, as does a feed file that isn't held back. The
  old tables stay.
- A file is lost if an earlier run to this `--out` applied its number, and this run neither applies it
  nor holds it back, for any reason. That includes one that has become a link, and one that's refused
  only because the geography or an earlier file has changed. A damaged or missing file that was never
  applied holds nothing up.
- Holding a file back takes away the alerts that the feed raises from it, but not a lasting one, such as
  its `file_changed`.
- An `unexplained_fall` that an older build raised for going back stays one, and lasts.
- The alert for a correction or a withdrawal stays as long as the feed tells of it, as does a
  `reopened`. One about a refused, missing or ignored file goes once that's put right.
- `unexplained_fall`, `file_changed`, `lead_undone` and `baseline_lost` are lasting alerts, which stay
  until `tables` is removed. They're kept in the baseline, so they go with a lost baseline, and the new
  `baseline_lost` says so. A baseline from a build that wrote no checksum counts as lost. One from a
  build that had a checksum but no `outlook` is read, as of tables that showed no safe or final lead.
- An `unexplained_fall`, a `held_back`, a `lead_undone` or a `baseline_lost` has a blank `file`. A
  `file_changed` keeps the name that the file had when its change was first seen, and stays even if the
  old bytes come back.
- A fall between runs is explained only by an alert that's new, that's from the file of the report
  that the tables showed or a later one, and whose `before` is at least the count that they showed. If
  it's a withdrawal, those alerts also have to add up to the area's whole total.
- An `unexplained_fall` or a `held_back` has a blank `after` if the area no longer has a report.
- A withdrawal's alert gives the total that was removed. The area's next report starts afresh, and
  isn't compared with the withdrawn one.
- A count has at most ten digits. A contest's id and a level are 1 to 100 of a-z, 0-9, - and _, since
  they name files.
- Percentages have two places. Shares round half up, and progress rounds down. A change in points is
  the difference of the two rounded shares.
- A party's candidates are added together, and so are its rows for one area in the last election.
  Independents share the blank party in change.csv, and one who leads has no change on the map.
- A party that's standing has no change in points if `--previous` has the contest, but no row for that
  party in it. Any row counts, even one that's left out for its area.
- Rows of `--previous` and `--expected` are left out, with a warning, if their id isn't an area today or
  the feed hasn't declared their contest there. A file with no rows at all is refused. So is an
  `--expected` with a repeated row, even one that agrees with the first or would be left out.
- A name or an id that a spreadsheet would run as a formula, such as `-n2`, gets a ' in front. A row
  with a minus sign may have every cell in quotes.
- `--out` can't be in the feed's folder. Its `tables` folder isn't replaced if an input is in it, or
  if it has files but lacks alerts.csv or contests.csv.
