#!/bin/sh
# Repeating a find mustn't get slower with the rows that its transaction took out of the answer. Each
# run takes a few seconds at most, and would take minutes if every find looked at those rows.
set -eu

# Runs standard input, and expects this many rows to be found, and this many refusals.
run() {
  cat > script
  timeout 40 "$PROGRAM" db script --batch 1 > out ||
    { echo "failed or too slow: $(tail -n 5 script)"; exit 1; }
  test "$(grep -c 's: jobs' out)" = "$1"
  test "$(grep -c refused out)" = "$2"
}

awk -v rows=1000000 'BEGIN {
  print "create table jobs state\nwant index jobs.i on state\nsettle\nstart s\ns: begin"
  for (i = 0; i < rows; i++) print "s: insert jobs " i " state=todo"
  print "s: commit\ns: begin"
  for (i = 0; i < rows; i++) print "s: update jobs " i " state=done"
  for (i = rows; i < rows + 500; i++)
    print "s: insert jobs " i " state=todo\ns: find jobs.i todo\ns: update jobs " i " state=done"
  print "s: commit"
}' | run 500 0
