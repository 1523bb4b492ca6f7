# Notes

## Rules that must always hold
1. An area that hasn't reported is never shown as zero votes, and one with a placeholder hasn't
   reported. A place's total is shown as zero votes only if a final report says so.
2. Every regional total equals the sum of its current reports.
3. Change since the last election is calculated over the same set of areas on both sides.
4. No partial report or placeholder is shown as final or compared with last time.
5. Nobody is shown as the leader without more votes than everyone else.
6. No lead is shown as safe if the votes out could tie or overturn it, and an unknown is never counted
   as zero.
7. A correction replaces an area's figures and a withdrawal removes them. No other area changes.
8. A file that fails its trailer, or is wrong in any other way, changes no figure, and we're told.
9. Nothing in a file that `--through` holds back changes any figure, and holding a file back never by
   itself raises `unexplained_fall`.
10. No count falls without an alert, within a run or from one run to the next with the same `--out`.
    A count is a candidate's votes in an area.
11. While the baseline is intact, no file that the tables used is altered or lost without our being
    told. An altered one has a `file_changed` alert. A lost one stops the run, which changes nothing:
    once the file is back, the tables are as if that run had never happened.
12. While the baseline is intact, each time a contest's safe or final lead comes undone there's an
    alert that the last tables didn't have.
13. A changed bit in baseline.bin raises `baseline_lost`, and never hides or invents a fall.
14. Overlapping runs give what the same runs would give one after another. Each uses its inputs as they
    stand when its turn comes, and none fails because another is using its `--out`.

## Other rules that a user would notice
### The feed
- Numbers run from 1 to 9,223,372,036,854,775,807, in a name or after `--through`. Two files with one
  number are both refused.
- A name in the feed's folder that starts with a dot is skipped with no alert. A link is ignored with
  an alert, even if it leads to a numbered file.
- A file is refused if it names an area twice in one contest, a region in place of an area, or an
  area outside the contest's region, or if it has a blank `left`, as in `AREA|mayor|n1|`.
- A count has at most ten digits. A contest's id and a level are 1 to 100 of a-z, 0-9, - and _, since
  they name files.
- Declaring a contest or a candidate again corrects the name or party. A contest's region can't
  change, and neither can be removed, except by mending the file that declared it.
- A candidate who isn't in an area's report has zero votes there, even one who was declared later.

### The CSV files
- An area is known by its id, so one whose boundary has moved since the last election needs a new id.
  Moving an area to another region raises no alert of its own.
- Rows of `--previous` and `--expected` match nothing, and are left out, if their id isn't an area today
  or the feed hasn't declared their contest there. One that's left out for its area still counts as its
  party's row in that contest.
- A CSV file with no rows at all is refused. A repeated row in `--expected` stops the run even if it
  agrees with the first or would be left out.
- An estimate of 0 is known. So a place can be 100.00 counted, and `safe`, before it's `final`.

### The tables
- Percentages have two places. Shares round half up, and progress rounds down. A change in points is
  the difference of the two rounded shares.
- A party's candidates are added together. Independents share the blank party in change.csv, and one
  who leads has no change on the map.
- A region whose only counted areas are final with no votes shows `no_votes` and 0, even while its other
  areas are waiting.
- A name or an id that a spreadsheet would run as a formula, such as `-n2`, gets a ' in front. A row
  with a minus sign may have every cell in quotes.
- `--out` can't be in the feed's folder. Its `tables` folder isn't replaced if an input is in it, or
  if it has files but lacks alerts.csv or contests.csv.

### Alerts from the feed
- The alert for a correction, a withdrawal or a reopening stays as long as the feed tells of it. One
  about a refused, missing or ignored file goes once that's put right. Holding a file back takes away
  the alerts that the feed raises from it.
- A withdrawal's alert gives the total that was removed. The area's next report starts afresh, so it
  raises neither `count_fell` nor `reopened`.
- In alerts.csv a placeholder is a report of 0 votes: a count falls to 0 in it, and withdrawing it raises
  `withdrawn` with a `before` of 0.
- `reopened` comes after its report's `count_fell` alerts. Overwriting the final report's own file
  doesn't raise it, since that's a `file_changed`.

### From one run to the next
- An applied file is lost if a later run neither applies it nor holds it back, for any reason. That
  includes one that has become a link, and one that's refused only because the geography or an earlier
  file has changed.
- A `file_changed` keeps the name that the file had when its change was first seen. The other alerts
  from comparing two runs have a blank `file`.
- A fall between runs is explained only by an alert that's new, that's from the file of the report
  that the tables showed or a later one, and whose `before` is at least the count that they showed. If
  it's a withdrawal, those alerts also have to add up to the area's whole total.
- An `unexplained_fall` or a `held_back` has a blank `after` if the area no longer has a report.
- A `held_back` goes once its file is no longer held back, even if the votes don't return. If the file's
  counts were lowered in the meantime, only its one `file_changed` tells of that.
- A lead that comes and goes between two runs raises no `lead_undone`. The time in that alert's detail
  counts the ones that its contest and candidate have, so it starts again with a lost baseline.
- A baseline that the machine can't read stops the run, and isn't taken as lost. One from a build that
  had a checksum but no `outlook` is read as of tables that showed no safe or final lead.
