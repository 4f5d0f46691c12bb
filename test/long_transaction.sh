#!/bin/sh
# A statement mustn't get slower as its transaction grows. This takes about a second, and would take
# many minutes if each find looked at all the earlier edits.
set -eu

rows=200000

awk -v rows=$rows 'BEGIN {
  print "create table users name"
  print "want index users.by_name on name"
  print "settle"
  print "start a"
  print "a: begin"
  for (i = 0; i < rows; i++) {
    print "a: find users.by_name user" i
    print "a: insert users " i " name=user" i
  }
  print "a: commit"
}' > script
timeout 30 "$PROGRAM" db script > out
test "$(grep -c 'a: no rows' out)" = $rows
grep -q 'a: committed' out
