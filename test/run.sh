#!/bin/sh
# Tests the output and exit codes of the built program, $PROGRAM. It runs in an empty folder.
set -eu

# Runs a command, saves what it prints in the files out and err, and checks its exit code.
expect_exit() {
  expected_code=$1
  shift
  code=0
  "$@" > out 2> err || code=$?
  if [ "$code" != "$expected_code" ]; then
    echo "$*: expected exit code $expected_code, but got $code: $(cat err)"
    exit 1
  fi
}

expect_text() {
  grep -qF -- "$2" "$1" || { echo "expected '$2' in $1, but got: $(cat "$1")"; exit 1; }
}

printf 'id,name,level,parent\ncity,Riverton,city,\nn1,North,ward,city\ns1,South,ward,city\n' > places.csv
mkdir feed
cat > feed/0001.txt <<'END'
FILE|1
CONTEST|mayor|Mayor|city
CANDIDATE|mayor|ng|Alice Ng|Green
AREA|mayor|n1
VOTE|ng|120
END|4|120
END

expect_exit 0 "$PROGRAM" feed --geography places.csv --out out-folder
expect_text out-folder/tables/mayor/candidates.csv 'city,city,ng,Alice Ng,Green,120,100.00'
expect_text out-folder/tables/mayor/candidates.csv 's1,ward,ng,Alice Ng,Green,,'

# Reading a named pipe would wait forever.
mkfifo feed/0002.txt
expect_exit 1 "$PROGRAM" feed --geography places.csv --out out-folder
expect_text out-folder/tables/alerts.csv '0002.txt,file_ignored'

# A link is ignored, so a file that has become one is lost.
cp -R out-folder before
mv feed/0001.txt moved.txt
ln -s ../moved.txt feed/0001.txt
expect_exit 2 "$PROGRAM" feed --geography places.csv --out out-folder
expect_text err 'file 1 was applied earlier, but now 0001.txt is ignored'
diff -r before out-folder

expect_exit 2 "$PROGRAM" missing --geography places.csv --out out-folder
expect_text err 'no such file or folder'

expect_exit 0 "$PROGRAM" --help
expect_text out usage
