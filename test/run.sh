#!/bin/sh
# Runs the built program, $PROGRAM, on the example, in UTF-8 and UTF-16. It starts in an empty folder.
set -eu

tests=$(dirname "$0")
cp -R "$tests/../example/." .

check() {
  "$PROGRAM" archive.tmx --abbreviations abbreviations --out sentences.tmx --report report.csv
  cmp "$tests/expected/sentences.tmx" sentences.tmx
  cmp "$tests/expected/report.csv" report.csv
  rm sentences.tmx report.csv
}

check
iconv -f UTF-8 -t UTF-16 "$tests/../example/archive.tmx" > archive.tmx
check

# A link to the archive is still the archive.
ln -s archive.tmx link.tmx
code=0
"$PROGRAM" archive.tmx -a abbreviations -o link.tmx -r report.csv 2> err || code=$?
test "$code" = 2
grep -q "is an input" err

code=0
"$PROGRAM" archive.tmx link.tmx -a abbreviations -o out.tmx -r report.csv 2> err || code=$?
test "$code" = 2
grep -q "link.tmx is given twice" err

# Two names may turn out to be one file only once it's there. The pairs mustn't replace the report.
ln -s new.csv new.tmx
code=0
"$PROGRAM" archive.tmx -a abbreviations -o new.tmx -r new.csv 2> err || code=$?
test "$code" = 2
grep -q "need a file each" err
cmp "$tests/expected/report.csv" new.csv
