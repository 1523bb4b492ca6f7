# Reviews

## 2027-01-08, of bc6c7ff
Two bugs, the second of them small. No run that had its `--out` to itself gave a figure that the rules
forbid.

Each case starts from a fresh copy of example/. Unless it says otherwise, a run is
`returns feed --geography places.csv --previous last.csv --out o`.

### Bugs
**1. A run that has waited its turn can put outdated estimates, geography or past results back in the
tables, and so show a false `safe` or `final`.** Here `flock` stands in for a run that's under way:

    run() { returns feed --geography places.csv --expected e.csv --out o; }
    mkdir o; flock o sleep 3 &
    printf 'contest,area,votes\nmayor,s1,8\n' > e.csv; sleep 1; run &
    sleep 1; printf 'contest,area,votes\nmayor,s1,800\n' > e.csv; run &
    wait; tail -1 o/tables/contests.csv

- **Right:** the row ends `800,27.27,open`. The desk mended the estimate and ran again, before either
  run wrote anything. Ng leads by 80 with 800 out, so rule 11 of NOTES.md forbids `safe`.
- **Seen:** in 8 of 12 tries it ends `8,97.40,safe`. Both runs exit with 0, and there's no warning or
  new alert. The false `safe` stays until another run, which then raises a lasting `lead_undone`.
- The same happens with the other two CSV files. Add a file 3 with 60 for ng and 50 for roy in s1.
  Between the two starts, add the ward s2 to places.csv, and change 500 to 5000 in last.csv. In 3 of 6
  tries the city had 3 of 3 areas, `final` and a change of 19.06. It should have 3 of 4, `unknown` and
  50.97.
- It doesn't need `flock`. On test/large.sh's night, start runs at 0, 0.4 and 1.4 seconds, and replace
  turnout.csv just before the third. The old estimates were left in the tables in 6 of 8 tries.

**2. A space beside a quoted CSV field stops the run.** Write `n1, "North, 1", ward, north` in
places.csv, or `mayor, n1, "Green", 90` or `mayor,n1,"Green" ,90` in last.csv.

- **Right:** it's read as if the spaces weren't there. README.md says of every file that "Spaces around
  a field are dropped", and they are around fields with no quotes.
- **Seen:** exit code 2 and no new tables, with `an unquoted cell contains a quote` or `there's text
  after a cell's closing quote`.

### For the owner to decide
Each of these was seen, and is allowed by README.md or NOTES.md, but could hurt the desk.

1. **Should `--through` work once a doubtful file has been moved away?** Apply a file 3 with 9000 for
   roy in s1, take it out of the feed, and run with `--through 2`. That exits with 2, and the charts
   still show Roy as `final`. The ticket says that a gap above N raises nothing.
2. **Should going back raise lasting alerts?** Run with and without `--through 1` in turn. Each time
   back adds the same two `unexplained_fall` rows, which stay. With 180,000 areas, going back once
   added 718,208, among which a real one would be lost. In the example, the summary says `2 alerts`
   both before and after the first step back, though they're different alerts.
3. **Should declaring a candidate again raise an alert?** With Ng's lead `final`, a file with
   `CANDIDATE|mayor|ng|Carl Ng|Blue` changes the winner's name and party, and the change goes from
   19.06 to 39.00, with no alert. One file may also give one id to two different candidates.
4. **Should a file's second change be told of?** Overwrite an applied file 3 once, with Ng ahead and
   `open`, and then again, with 900 for roy in s1. Roy becomes the `final` leader with no new alert.
5. **Should a CSV file that has shrunk be pointed out?** If places.csv is cut short and loses just the
   wards that haven't reported, a run without `--previous` goes from `unknown` to `final`. With s1
   reported, cutting last.csv's closing 500 to 5 turns a change of 19.06 into -19.17. Neither warns.
6. **Should a lost baseline change the exit code?** With baseline.bin cut short and the feed empty,
   every chart and lasting alert goes, and the run exits with 0. Only alerts.csv says `baseline_lost`.
   If `tables` is missing and the leftover folder isn't put back, not even that is raised.
7. **Should `safe` and `final` be harder to reach?** An estimate of 0 for s1 shows the city as 100.00
   counted and `safe` while s1 is waiting. A report of one vote there with no `left` makes it `final`,
   though 800 voted last time. It also stays `final` while a later file, a correction, is refused.
8. **Should these zeros be blank?** One final ward with no votes makes the city `no_votes` and 0 while
   its other two are waiting. A candidate whom a report leaves out gets 0 there, so a report for s1
   with only ng gives Blue a change of -62.50.

### Tried, with nothing wrong
- 15,000 runs over 600 random nights, against a model written for this review: corrections,
  withdrawals, placeholders, ties, ten-digit counts, and files that were late, cut short, doubled,
  renamed, changed or removed, with `--through` moving both ways. It compared totals, shares, leaders,
  change, votes out, outlooks, exit codes, the summary's third line and the alerts between runs.
- Malformed and very large values of `--through`. Byte-order marks, CR LF, control characters, names
  that look like formulas or line types, odd numbers in CSV, and odd file names, pipes and links in
  the feed.
- Inputs and `--out` reached through links or put inside each other, and the tables given back as
  input. A `tables` that's a link out of `--out`, and an input given as `<(…)`, are refused with
  `access is denied`.
- Killing 15 runs while they wrote a national night. The figures were always all old or all new.
- 100,000 files, 180,000 areas in one file, 10,000 contests, 1,100 candidates, 500 parties and 300
  rounds of corrections. No run took more than 5 seconds.

### What's called proved
A scratch copy with all of these slips still had its 122 claims proved. The program has none of them.
- A `WITHDRAW` line's area is taken from the wrong field.
- Every file whose name starts with 0 is skipped, and a name's number is read in base 8.
- A held-back file is noted under the wrong number, which the check for lost files then relies on.
- A fall gets no new alert if the last tables had one just like it.
- The alerts from comparing two runs are all dropped.

## 2027-01-08, second review, of 3f85417
Two more bugs, both of which need unlucky timing. Neither gives a wrong figure. The code is as the
first review saw it, so that review's bugs and questions are still open.

Each case starts from a fresh copy of example/, with:

    R='returns feed --geography places.csv --previous last.csv --out o'

### Bugs
**1. A run that starts just as another replaces the tables can exit with 2 instead of waiting, so the
newest files don't reach the charts.** Here `strace` only pauses each run, to make the timing certain:

    $R
    strace -o /dev/null -e inject=renameat2:delay_enter=2s $R &
    sleep 1; printf 'FILE|3\nAREA|mayor|s1\nVOTE|roy|900\nEND|2|900\n' > feed/0003.txt
    strace -o /dev/null -e inject=getdents64:delay_enter=2s:when=1 $R
    tail -1 o/tables/contests.csv

- **Right:** the last run exits with 0, and Roy is the `final` leader. Every input is sound, and NOTES.md
  says that "A second run on the same `--out` waits."
- **Seen:** exit code 2 and `o/tables: no such file or folder`. The tables show Ng ahead and `open` until
  someone runs again, which may not happen if file 3 was the night's last.
- It doesn't need `strace`, but it's rare. With six loops starting `$R` at random moments on a busy
  machine, 6 of 11,091 runs failed. One of them said, falsely, `o/tables holds other files, so it wasn't
  replaced`. With four loops on an idle machine, none of 16,706 failed, but 19 of 10,523 did when the
  disk was made to refuse swaps, as below.

**2. On a disk that can't swap two folders, removing `tables` after a killed run can bring older tables
back.** Here `strace` refuses the swap, as NFS would, and kills the run once its new tables are in place.
No real disk of that kind was tried.

    $R
    strace -o /dev/null -e inject=renameat2:error=EINVAL:when=1 -e inject=fsync:signal=KILL:when=15 $R
    rm -r o/tables feed/0002.txt; $R

- **Right:** exit code 0 and `1 file applied`. README.md says "To start afresh, as after a rehearsal,
  remove `tables`", and the killed run hadn't left that folder missing.
- **Seen:** the tables from before the killed run are back on the charts. The run exits with 2, says that
  `file 2 was applied earlier`, and advises removing o/tables, which works the second time. If no file
  is lost, it exits with 0 and keeps comparing with the old baseline, so it can raise `file_changed`.

### For the owner to decide
Each of these was seen, and no rule forbids it, but it could hurt the desk.

1. **Should waiting runs go in the order that they were started?** Add a file 3 with 9000 for roy in s1.
   While `flock o sleep 2` holds the lock, start `$R` and then `$R --through 2`. In 9 of 12 tries the
   earlier run went last, so the doubtful file stayed on the charts, with Roy `final`.
2. **Should a map's `final` winner be able to change with no alert?** North is `final` for Ng. Correct
   n1 to 120 for ng and 300 for roy, and it's `final` for Roy. No count fell, and `lead_undone` covers
   only contests.csv. In a national contest, that's a state changing hands unannounced.
3. **Should slips in `--previous` be pointed out?** Each of these exits with 0 and gives no warning:
   - With s1 reported as 300 for ng and 500 for roy, writing `blue` in just s1's row turns the city's
     change from -3.00 to 47.00. A party counts as known if any one row spells it right.
   - Repeating the row `mayor,n1,Green,90` turns the change from 15.00 to -2.07.
   - Adding `mayor,n1,Total,200` makes it 37.50.
   - Other columns are ignored, so a file with a `year` column has its years added together.
4. **Should a change to the geography be told of?** Moving a ward that hasn't reported out of a
   contest's region can make that contest `final`. Moving s1 to north makes the emptied south an area,
   so the city has 4 areas, and can't become `final`. Neither warns.
5. **Should `tables` keep or repair its permissions?** After one run under `umask 077`, the folder stays
   at mode 700 through every later run, so a web server can't read it, and nothing says so. If it's given
   to another owner, or to another group with mode 750, runs exit with 3, even as root.
6. **Should the advice for a lost file allow for declarations?** Replacing file 1 with only its header
   and trailer, as the message advises, makes file 2 lost in turn, since its contest is now undeclared.
7. **Should a spreadsheet's blank row, `,,,`, be skipped everywhere?** It is in the geography, but one
   stops the run in `--previous` or `--expected`.

### Tried, with nothing wrong
- An I/O error, a full disk and a kill at each file call of one run, with and without swaps: 2,742 runs.
  The tables were never a mix of old and new, and apart from bug 2 the next run was right. If the disk
  fails just after the swap, the exit code is 3 though the new tables are there.
- 47,000 runs with stray bytes, quotes, huge numbers and long fields put into the feed and the three CSV
  files. None panicked, and every table was well-formed CSV.
- Every one-bit change to the example's baseline.bin, every way of cutting it short, and zeroed ones.
  Baselines written by the builds of d6a8f66, 6175fd1, b3a2961 and 06730ca.
- Zeroing every count between two runs, with 180,000 areas and 20 candidates, 2,000 areas and 1,100
  candidates, or up to 2,000 contests over the same areas. The slowest run took 14 seconds. The largest
  took 3.3 GB, for 3,780,000 alerts.
- Renaming a feed file or removing `tables` during a run, which stops with an error. A `tables` that's a
  file, a dangling link or a link within `--out`, and a link inside it. Few open files, a file size
  limit, and closed or full standard streams.
- Options in any order, contest ids such as `con` and `--`, and estimates such as `1.000` and `1e3`,
  which are refused.

README.md's part on proofs wasn't checked again.
