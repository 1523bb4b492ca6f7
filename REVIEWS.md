# Reviews

## 2027-01-08, of bc6c7ff
Two bugs, the second of them small. No run that had its `--out` to itself gave a figure that the rules
forbid.

Each case starts from a fresh copy of example/. Unless it says otherwise, a run is
`returns feed --geography places.csv --previous last.csv --out o`.

### Bugs
**1. A run that has waited its turn can put outdated estimates, geography or past results back in the
tables, and so show a false `safe` or `final`.** Here `flock` stands in for a run that's under way:

    run() { returns feed --geography places.csv --expected e.csv --out o; }
    mkdir o; flock o sleep 3 &
    printf 'contest,area,votes\nmayor,s1,8\n' > e.csv; sleep 1; run &
    sleep 1; printf 'contest,area,votes\nmayor,s1,800\n' > e.csv; run &
    wait; tail -1 o/tables/contests.csv

- **Right:** the row ends `800,27.27,open`. The desk mended the estimate and ran again, before either
  run wrote anything. Ng leads by 80 with 800 out, so rule 11 of NOTES.md forbids `safe`.
- **Seen:** in 8 of 12 tries it ends `8,97.40,safe`. Both runs exit with 0, and there's no warning or
  new alert. The false `safe` stays until another run, which then raises a lasting `lead_undone`.
- The same happens with the other two CSV files. Add a file 3 with 60 for ng and 50 for roy in s1.
  Between the two starts, add the ward s2 to places.csv, and change 500 to 5000 in last.csv. In 3 of 6
  tries the city had 3 of 3 areas, `final` and a change of 19.06. It should have 3 of 4, `unknown` and
  50.97.
- It doesn't need `flock`. On test/large.sh's night, start runs at 0, 0.4 and 1.4 seconds, and replace
  turnout.csv just before the third. The old estimates were left in the tables in 6 of 8 tries.

**2. A space beside a quoted CSV field stops the run.** Write `n1, "North, 1", ward, north` in
places.csv, or `mayor, n1, "Green", 90` or `mayor,n1,"Green" ,90` in last.csv.

- **Right:** it's read as if the spaces weren't there. README.md says of every file that "Spaces around
  a field are dropped", and they are around fields with no quotes.
- **Seen:** exit code 2 and no new tables, with `an unquoted cell contains a quote` or `there's text
  after a cell's closing quote`.

### For the owner to decide
Each of these was seen, and is allowed by README.md or NOTES.md, but could hurt the desk.

1. **Should `--through` work once a doubtful file has been moved away?** Apply a file 3 with 9000 for
   roy in s1, take it out of the feed, and run with `--through 2`. That exits with 2, and the charts
   still show Roy as `final`. The ticket says that a gap above N raises nothing.
2. **Should going back raise lasting alerts?** Run with and without `--through 1` in turn. Each time
   back adds the same two `unexplained_fall` rows, which stay. With 180,000 areas, going back once
   added 718,208, among which a real one would be lost. In the example, the summary says `2 alerts`
   both before and after the first step back, though they're different alerts.
3. **Should declaring a candidate again raise an alert?** With Ng's lead `final`, a file with
   `CANDIDATE|mayor|ng|Carl Ng|Blue` changes the winner's name and party, and the change goes from
   19.06 to 39.00, with no alert. One file may also give one id to two different candidates.
4. **Should a file's second change be told of?** Overwrite an applied file 3 once, with Ng ahead and
   `open`, and then again, with 900 for roy in s1. Roy becomes the `final` leader with no new alert.
5. **Should a CSV file that has shrunk be pointed out?** If places.csv is cut short and loses just the
   wards that haven't reported, a run without `--previous` goes from `unknown` to `final`. With s1
   reported, cutting last.csv's closing 500 to 5 turns a change of 19.06 into -19.17. Neither warns.
6. **Should a lost baseline change the exit code?** With baseline.bin cut short and the feed empty,
   every chart and lasting alert goes, and the run exits with 0. Only alerts.csv says `baseline_lost`.
   If `tables` is missing and the leftover folder isn't put back, not even that is raised.
7. **Should `safe` and `final` be harder to reach?** An estimate of 0 for s1 shows the city as 100.00
   counted and `safe` while s1 is waiting. A report of one vote there with no `left` makes it `final`,
   though 800 voted last time. It also stays `final` while a later file, a correction, is refused.
8. **Should these zeros be blank?** One final ward with no votes makes the city `no_votes` and 0 while
   its other two are waiting. A candidate whom a report leaves out gets 0 there, so a report for s1
   with only ng gives Blue a change of -62.50.

### Tried, with nothing wrong
- 15,000 runs over 600 random nights, against a model written for this review: corrections,
  withdrawals, placeholders, ties, ten-digit counts, and files that were late, cut short, doubled,
  renamed, changed or removed, with `--through` moving both ways. It compared totals, shares, leaders,
  change, votes out, outlooks, exit codes, the summary's third line and the alerts between runs.
- Malformed and very large values of `--through`. Byte-order marks, CR LF, control characters, names
  that look like formulas or line types, odd numbers in CSV, and odd file names, pipes and links in
  the feed.
- Inputs and `--out` reached through links or put inside each other, and the tables given back as
  input. A `tables` that's a link out of `--out`, and an input given as `<(…)`, are refused with
  `access is denied`.
- Killing 15 runs while they wrote a national night. The figures were always all old or all new.
- 100,000 files, 180,000 areas in one file, 10,000 contests, 1,100 candidates, 500 parties and 300
  rounds of corrections. No run took more than 5 seconds.

### What's called proved
A scratch copy with all of these slips still had its 122 claims proved. The program has none of them.
- A `WITHDRAW` line's area is taken from the wrong field.
- Every file whose name starts with 0 is skipped, and a name's number is read in base 8.
- A held-back file is noted under the wrong number, which the check for lost files then relies on.
- A fall gets no new alert if the last tables had one just like it.
- The alerts from comparing two runs are all dropped.
