# returns

`returns` is a command for a newspaper's graphics desk on election night. The results arrive as a *feed*,
which is a folder of numbered text files that report, correct or withdraw each area's votes. The command
checks those files, adds up the current reports for every region, and writes CSV tables that are ready
to chart. They show who leads, how much has reported, how many votes are still out, and the change since
the last election. It also raises an alert when a count falls or a contest's lead comes undone.

## Running it
The folder example/ has a small night, in which Riverton's three wards elect a mayor. From the top of
this project, build the command, which takes a minute or two, and run it:

    stet release -o out/returns
    out/returns example/feed --geography example/places.csv --previous example/last.csv --out tmp/night

It prints a summary, whose second line counts the contests by how settled they are:

    2 files applied, 1 contest, 2 alerts
    outlook: 0 final, 0 safe, 1 open, 0 unknown

The tables are now in tmp/night/tables. These are some rows of mayor/candidates.csv. The report for the
ward s1 was withdrawn, so its votes are blank, and not zero:

    place,level,candidate,name,party,votes,percent
    city,city,ng,Alice Ng,Green,190,63.33
    city,city,roy,Bo Roy,Blue,110,36.67
    n1,ward,ng,Alice Ng,Green,120,60.00
    s1,ward,ng,Alice Ng,Green,,

alerts.csv tells of that withdrawal, and of a correction that lowered Roy's count in n1:

    file,kind,contest,area,candidate,before,after,detail
    0002.txt,count_fell,mayor,n1,roy,800,80,
    0002.txt,withdrawn,mayor,s1,,100,,

Run the same command again whenever files arrive. Each run works out every figure afresh, from the whole
feed in number order. A night of 180,000 precincts and 3,000 files takes 2 to 5 seconds and about 450 MB.

| Exit code | Meaning |
|-|-|
| 0 | The tables were written, from every file that `--through` doesn't hold back. There may be alerts about counts and leads. |
| 1 | The tables were written, but a file was refused, ignored or missing. |
| 2 | An option or an input is wrong or can't be read, or a file that was applied earlier is lost. The old tables stay. |
| 3 | The tables couldn't be saved. |

If the summary can't be printed, it exits with 101 or 141, though the tables were written.

## What it reads
Every file is UTF-8. Spaces around a field are dropped, even around a CSV field's quotes, and ids are
case-sensitive.

**The geography** is a CSV file of `id,name,level,parent`, in any order. A top-level place has a blank
parent. A place with nothing inside it is an *area*, and only areas report.

**The last election** (optional) is a CSV file of `contest,area,party,votes`, with this election's ids
and party names. Rows whose contest or area matches nothing get a warning. **A repeated row or a `Total`
row is counted with no warning,** and so gives a wrong change. That's because a party's rows for one area
are added together, and `mayor,n1,Total,200` is taken as the votes of a party called Total.

If this file has a contest, but no row in it for a party that's standing now, the party may be new or
just spelled differently. So its `change_points` and `leader_change_points` are blank, and standard
error names it. To show a new party's change from zero, give it a row of 0 votes. Independents need no
row.

**The expected turnout** (optional, `--expected`) is a CSV file of `contest,area,votes`. Rows that match
nothing get the same warnings, and a repeated contest and area stops the run. An area's *estimate* is
its row here, or else its total in that contest last time if that's above 0, or else unknown.

**The feed** is a folder of files named `0001.txt`, `0002.txt` and so on, with these lines:

| Line | Meaning |
|-|-|
| `FILE\|number` | The first line. The number has to match the file's name. |
| `CONTEST\|id\|name\|region` | Declares a contest over one place of the geography. |
| `CANDIDATE\|contest\|id\|name\|party` | Declares a candidate. An independent's party is blank. |
| `AREA\|contest\|area` | Begins a report, which replaces any earlier one for that area. |
| `AREA\|contest\|area\|left` | The same, with the number of ballots still uncounted there. |
| `VOTE\|candidate\|count` | A count in the report above it. A report needs at least one. |
| `WITHDRAW\|contest\|area` | Removes the area's report. |
| `END\|lines\|votes` | The trailer: the number of lines between FILE and END, and the sum of every `count` and `left`. |

Blank lines are skipped, and aren't counted. A contest or a candidate has to be declared before it's
used, in that file or an earlier one. A file with any mistake is refused whole.

A report with votes is *partial* if `left` is above 0, and otherwise *final*. One with no votes is final
if `left` is 0, and otherwise a *placeholder*: the tables show its area as one that hasn't reported.

## What it writes
The folder `tables`, inside `--out`, is replaced whole, so keep nothing of your own in it. On a disk
that can't swap two folders, such as NFS, SMB or exFAT, it's missing for a moment. If a run stops just
then, it's missing until the next one puts it back. But the stopped run's leftover folder isn't put
back if it was copied or opened to other users. The next run then starts afresh, and nothing says so.

| File | One row for each | With |
|-|-|-|
| `CONTEST/map-LEVEL.csv` | place at that level | areas reported, status, votes, leader, margin, the change for the leader's party, and the vote still out |
| `CONTEST/candidates.csv` | place and candidate | votes and percent |
| `CONTEST/change.csv` | place and party | votes and percent in both elections, and the change in points. It's only written for a contest in `--previous`. |
| `contests.csv` | contest | the map row for its whole region |
| `alerts.csv` | alert | `count_fell`, `reopened`, `withdrawn`, `nothing_to_withdraw`, `file_refused`, `file_missing`, `file_ignored`, `file_changed`, `unexplained_fall`, `held_back`, `lead_undone` or `baseline_lost` |

A status is `waiting`, `no_votes`, `tied` or `leading`. A place with no reports, or only placeholders,
is waiting, and has blank votes. Partial reports count in votes, shares and leaders, but `areas_reported`
and `percent_reported` count only final ones. A partial report or a placeholder that replaces a final
report raises `reopened`.

Change covers only the `areas_compared`, which are those that are final and have votes in both
elections, so the votes in change.csv can be fewer than those in candidates.csv.

## The vote still out
An area's *votes out* are 0 if it's final, its `left` if its report has one, and otherwise its estimate.
Each map table and contests.csv ends with these columns:

| Column | Meaning |
|-|-|
| `areas_partial` | The number of areas whose report is partial. Placeholders don't count. |
| `votes_out` | The sum over the place's areas, or blank if any is unknown. |
| `percent_counted` | Votes as a share of votes plus `votes_out`, rounded down. It's blank if that sum is unknown or 0. |
| `outlook` | The first that fits of `final` (every area is final), `unknown` (`votes_out` is blank), `safe` (the leader's `margin_votes` exceeds `votes_out`) and `open`. |

**`safe` rests on estimates, so a safe leader can still lose.** More people may have voted than were
expected or than did last time, and the feed may raise a `left` or correct a count. Likewise, if a feed
sends early figures without `left`, they're taken as final.

## From one run to the next
`tables` has one more file, baseline.bin, which records the files that were applied, the counts that are
shown, and each contest's safe or final lead. The next run to the same `--out` compares with it, apart
from any file that `--through` holds back.

- **If an applied file is now missing, doubled or refused,** the run exits with 2, prints no summary
  and leaves `tables` as it is. Standard error gives the lowest such number and what's wrong. Put the
  file back, or replace it with only its header and trailer (`FILE|2` and `END|0|0`), or remove
  `tables`. A damaged or missing file that was never applied holds nothing up.
- **If an applied file's bytes differ,** the run follows the feed as it stands, and raises
  `file_changed`, once for each number. Renaming 0002.txt to 2.txt isn't a change.
- **If a count is lower,** it raises `unexplained_fall`, unless a new correction or withdrawal accounts
  for it, or its report came from a file that's now held back (see below).
- **If contests.csv showed a leader with `safe` or `final`,** and for any reason no longer shows that
  leader with either, it raises `lead_undone`, each time that happens. From a candidate's second in a
  contest, its `detail` ends with `(time 2)`, `(time 3)` and so on.
- **If baseline.bin is missing, fails its checksum or is from a build that wrote none,** it makes none
  of these checks, and raises `baseline_lost`.

Those four alerts are *lasting*: they stay until `tables` is removed or the baseline is lost.

**A region inside a contest can change its `final` winner with no alert,** as a state might in a national
contest. `lead_undone` covers only contests.csv, and a correction that just raises a count isn't a fall.

**To start afresh,** as after a rehearsal, use a new `--out`, or remove the whole `--out` folder while no
run is using it. That always works. Removing just `tables` does too, unless a stopped run had already
left it missing, in which case the next run puts it back.

## The night as it stood at a file
`--through N` writes the tables from the files numbered 1 to N only, and adds a line to the summary:

    out/returns example/feed --geography example/places.csv --out tmp/earlier --through 1

    1 file applied, 1 contest, 0 alerts
    outlook: 0 final, 0 safe, 0 open, 1 unknown
    through file 1: 1 later file held back

- N is written like a file's number, so `0002` is 2. It may be above the highest file. Anything else,
  such as `0`, `-1` or `2.txt`, exits with 2 and writes nothing.
- A numbered file above N is *held back*. It isn't read, so even if it's damaged or doubled, that raises
  no alert and doesn't change the exit code. Two files with one number count as two.
- A number up to N that has no file is missing if any higher one is there, even one that's held back.
  A gap above N raises nothing.
- Anything that isn't a plain numbered file is still ignored with an alert.

**Going back in the same `--out`,** to before a file that its tables have used, takes votes off the
charts. Each count that's now lower, and whose report came from a held-back file, raises `held_back`,
with that file's number in its `detail`. The alert stays, unchanged, while runs hold that file back. It
goes at the first run that writes tables without doing so, or with a lost baseline. Each safe or final
lead that goes raises `lead_undone`, which lasts. On a national night, going halfway back raises 700,000
alerts, and memory use doubles. To chart the night or rehearse, use another `--out` and work upward.

The baseline remembers an applied file while it's held back. Leave it in the feed, or the run stops as
it does for any lost file. If it's changed, damaged or doubled in the meantime, you're told by the first
run that no longer holds it back.

## Runs that overlap
Runs with the same `--out` take turns. Each reads the feed and the CSV files as they stand when its turn
comes, so a bad input is only reported then, and may leave an empty `--out`. **Waiting runs go in any
order, so one that was started earlier can undo a later `--through`.** Let the others end first, or run
it again once they have.

## What's proved
`stet prove --thorough` proves these rules for every input. The proofs don't rule out a crash, and they
leave out the steps that the next section lists.

**The geography,** if it's accepted, has just the places that were listed. A place's list of areas has
each area whose parents lead to that place exactly once, and nothing else.

**A place's rows** are worked out from that list of areas:
- Its vote counts are blank exactly when none of those areas has a partial or final report. Otherwise
  its total, and each candidate's, is the sum of their current reports, and each share is of that total.
- Its total is 0, or its status `no_votes`, only if one of them has a report whose `left` is 0.
- `areas_reported` counts just the areas that are final, and `areas_partial` those that are partial.
  The place shows 100% reported, and `final`, exactly when all its areas are final.
- `votes_out`, `percent_counted` and `outlook` follow the rules above, from that contest's estimates. If
  a lead is `safe`, every area's votes out are known, and no rival would draw level by getting them all.
- It has a leader exactly when someone has votes, and more than everyone else. The margin is over the
  runner-up.
- A party's votes and shares, now and last time, and its change in points are all taken over the same
  areas: all that are final and have votes in both elections. If there are none, they're blank. The
  map's `areas_compared` and `leader_change_points` are of those areas too.
- A named party's change in points is blank, on the map too, exactly when it has no row in that
  contest last time, or no area is compared.
- It has one row for each candidate, and one for each party that's standing now or that stood in the
  areas compared.

**A feed file** follows these rules, once it has been read from the disk:
- It's applied exactly when its header has its number, its lines are well formed and agree with its
  trailer, and its entries fit the geography and what has been declared, with no area named twice in
  a contest. The votes and ballots left that are taken from it add up to the trailer's sum.
- If it's refused, it changes nothing, and an alert names it.
- If it's applied, each area that it reports or withdraws has that report or none, and every other
  area is as it was.
- Its name and the SHA-256 of its bytes are recorded exactly when it's applied.
- It raises `reopened` for just the areas whose final report it replaces with one that isn't final.
- Each count that it lowers has an alert. Each alert about votes has that area's real `before` and
  `after`, and a `count_fell` is for a count that did fall.

**No file numbered above `--through`** is opened or applied, and no other is held back.

**Except while it holds its lock,** a run reads, lists and writes no file. It only compares paths and
makes folders.

**A new baseline** has each candidate's count in each area that has a report, the number and SHA-256 of
each applied file, and just the leads that are safe or final.

**When a run is compared with an intact baseline,** these rules hold:
- The check for lost files finds the lowest number that was applied before and is now neither applied
  nor held back. No tables are saved unless it finds none.
- A file that's applied again with another SHA-256 gets a `file_changed`, unless its number already has
  one. No other file gets one.
- Each count that's now lower has an alert, about that count or its area's withdrawal, whose `before` is
  at least the old count. The figures in a new `unexplained_fall` or `held_back` are right, and it's a
  `held_back` exactly when the file that the baseline names for that report is held back.
- Each contest's safe or final lead that's now neither gets a `lead_undone` that the last tables didn't
  have. No other lead gets one.
- Lasting alerts from earlier runs are kept. A `held_back` is kept exactly when its file is still held
  back.

## What's only tested
`stet test --thorough --scripts` tests these, and no proof covers them:
- **The CSV files** are read as they're written, a good geography is accepted, and the last election and
  the expected turnout get the right warnings.
- **Each line of the feed** is read as it's written, with the right contest, area, candidate and count.
  That goes for withdrawals and declarations as well as reports. A declaration changes what it should,
  and a file raises no alert twice.
- **Every file of the feed** is found and taken in order, and a missing, doubled or ignored one is told
  of. The number is read correctly from a file's name and from `--through`, and the right numbers are
  noted as held back.
- **The output** has each place's rows in the right CSV file, the alerts in alerts.csv, and the right
  summary and exit code.
- **The lock** is on `--out`, and makes other runs wait.
- **The baseline** is of the tables that were written, is saved and read back, and is what the next run
  is compared with. Its checksum catches a changed bit. It names the right file for each report, and
  remembers an applied file while that's held back.
- **A fall between runs** gets a new alert even if the same fall has happened before, and that alert
  isn't about an older report. The alerts account for all the lost votes, and an explained fall gets no
  second one. A `held_back` gives its file in its `detail`, and going on again raises no
  `unexplained_fall`.
- **An undone lead** gets no second alert, and a `lead_undone` says which time it is.
- **A run that has lost a file** gives the right message, and leaves the tables as they were.

Two more rules are checked as the program runs. No share's part is negative or larger than its whole,
and each applied file is recorded under the number in its name.

The tests run generated nights through the whole command, and compare the tables and the exit code with
a separate model. Each night has its own geography. Among them are independents, candidates who are
declared late or again or left out of a report, partial reports, placeholders, estimates, and files that
are damaged, missing, doubled or changed between two runs. Some move back and forth with `--through`.

Simulated crashes and simultaneous runs check that the tables and their baseline are all old or all new,
and that no fall is hidden on a disk that can't swap two folders. Others change each input while a run
waits its turn, take the tables away as it starts, or remove them after each fault that a run can have.

## Finding your way in the code
Start with src/run.stet, which has the steps of a run in order:
1. background.stet reads the three CSV files.
2. listing.stet sorts out the feed's folder, and inbox.stet applies its files, which feed.stet parses.
3. edition.stet compares that night with the last run's baseline, using the parts in baseline/.
4. publish.stet saves the tables, whose rows come from rows.stet.

The terms that the larger claims use are in feed_rules.stet, row_rules.stet and baseline/rules.stet.
The tests of the whole command are in main.tests and command_tests/, which has a file for each subject,
and the model is in model.tests. NOTES.md has the rules that must always hold, and the smaller ones that
this page leaves out.
