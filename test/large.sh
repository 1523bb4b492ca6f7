#!/bin/sh
# Runs a national night through $PROGRAM: 180,000 precincts in 3,000 counties and 50 states, one
# contest over them all and one in each state, in 3,000 files. awk works out the expected totals.
set -eu

mkdir feed
awk 'function line(text) { print text > file; lines++ }
function start(number) { file = "feed/" number ".txt"; print "FILE|" number > file; lines = sum = 0 }
function finish() { print "END|" lines "|" sum > file; close(file) }
function declare(contest, region,  k) {
  line("CONTEST|" contest "|Contest|" region)
  for (k = 0; k < 4; k++) line("CANDIDATE|" contest "|k" k "|Candidate " k "|Party " k)
}
function report(contest, p, is_last_word,  k, n) {
  if (p % 60 == 3) { line("AREA|" contest "|p" p "|25"); sum += 25 } else line("AREA|" contest "|p" p)
  for (k = 0; k < 4; k++) {
    n = int(rand() * 400); sum += n; line("VOTE|k" k "|" n)
    if (contest == "president" && is_last_word) {
      total += n
      if (k == 0 && p % 7 && p % 60 != 3) compared += n
    }
  }
}
BEGIN {
  srand(1)
  print "id,name,level,parent\nus,Nation,nation," > "places.csv"
  print "contest,area,party,votes" > "last.csv"
  print "contest,area,votes" > "turnout.csv"
  start(1); declare("president", "us")
  for (s = 0; s < 50; s++) { print "s" s ",State,state,us" > "places.csv"; declare("senate-" s, "s" s) }
  finish()
  for (c = 0; c < 3000; c++) {
    print "c" c ",County,county,s" c % 50 > "places.csv"
    start(c + 2)
    for (p = c * 60; p < c * 60 + 60; p++) {
      print "p" p ",Precinct,precinct,c" c > "places.csv"
      # Every seventh precinct is new. In each county, the first is later withdrawn, the second is
      # later corrected, the third has at most a placeholder and the fourth is partial.
      print "senate-" c % 50 ",p" p ",700" > "turnout.csv"
      if (p % 7 == 0) print "president,p" p ",700" > "turnout.csv"
      if (p % 60 == 0 || p % 60 == 2) out += p % 7 ? 400 : 700
      if (p % 60 == 3) out += 25
      if (p % 7) for (k = 0; k < 4; k++) print "president,p" p ",Party " k ",100" > "last.csv"
      if (p % 60 != 2) { report("president", p, p % 60 > 2); report("senate-" c % 50, p, 1) }
      if (p % 120 == 2) { line("AREA|president|p" p); line("VOTE|k0|0") }
      if (p % 60 != 0 && p % 60 != 2 && p % 60 != 3 && p % 7) common++
    }
    finish()
  }
  start(3002)
  for (c = 0; c < 3000; c++) { line("WITHDRAW|president|p" c * 60); report("president", c * 60 + 1, 1) }
  finish()
  printf "171000,180000,%d,3000,%d\n%d,%d,%d\n", total, out, common, compared, common * 100 > "expected"
}'

"$PROGRAM" feed --geography places.csv --previous last.csv --expected turnout.csv --out out
{
  sed -n 2p out/tables/contests.csv | tr -d '"' | cut -d, -f5,6,9,18,19
  sed -n 2p out/tables/president/change.csv | tr -d '"' | cut -d, -f4,5,6
} > actual
diff expected actual
test "$(grep -c ',waiting,,' out/tables/president/map-precinct.csv)" = 6000

# A second run compares with the first one's counts, and finds that none has fallen.
cp out/tables/alerts.csv first-alerts.csv
"$PROGRAM" feed --geography places.csv --previous last.csv --expected turnout.csv --out out
cmp first-alerts.csv out/tables/alerts.csv

# An empty feed stops the run, and leaves the tables.
cp -R out/tables before
mkdir empty
code=0
"$PROGRAM" empty --geography places.csv --previous last.csv --out out 2> err || code=$?
test "$code" = 2
grep -q 'file 1 was applied earlier' err
diff -r before out/tables

# Going back to mid-night gives the figures of a feed that ends there, and tells of the falls.
run() { "$PROGRAM" "$@" --geography places.csv --previous last.csv --expected turnout.csv; }
mkdir half
cp $(seq -f feed/%g.txt 1500) half
run half --out half-out
run feed --out out --through 1500 > summary
test "$(sed -n 3p summary)" = 'through file 1,500: 1,502 later files held back'
diff -r -x alerts.csv -x baseline.bin half-out/tables out/tables
grep -q '^,held_back,president,p179999,.* file 3001 ' out/tables/alerts.csv

# Going on again brings every figure back, and leaves no alert about those falls.
run feed --out out
diff -r -x alerts.csv -x baseline.bin before out/tables
grep -v '^,lead_undone,' out/tables/alerts.csv | cmp first-alerts.csv -
