#!/bin/sh
# A write-only unique index has a million entries with one value. Each run takes a few seconds, and
# would take minutes if it went through them for each row.
set -eu

rows=1000000

# Runs standard input on a folder.
run() {
  cat > script
  timeout 80 "$PROGRAM" "$@" < script > out ||
    { echo "failed or too slow: $(tail -n 1 script), on $*"; exit 1; }
}

awk -v rows=$rows 'BEGIN {
  print "create table t a b\nstart s\ns: begin"
  for (i = 0; i < rows; i++) print "s: insert t " i " a=x"
  print "s: commit\nwant unique index t.u on a\ntick\ns: refresh\ntick\ns: refresh\ns: begin"
  for (i = 0; i < rows; i++) print "s: update t " i " b=y"
  print "s: commit"
}' | run db

awk 'BEGIN { print "start s"; for (i = 1; i <= 100000; i++) print "s: insert t -" i " a=x" }' | run db
test "$(grep -c 'refused: u already has "x"' out)" = 100000

# Opening the folder replays these ticks.
echo 'tick 100000' | run db --batch 1
grep -q 'reversing index t.u: rows 0 and 1 both have "x"' out
echo status | run db
grep -q 'purge .*resumes at row 99997, being removed' out

printf 'settle\naudit\n' | run db --batch 10
grep -q 'index t.u is absent' out
