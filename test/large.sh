#!/bin/sh
# Changes the schema of a large table, and kills the real process in the middle of the backfill.
set -eu
. "$(dirname "$0")/helpers.sh"

rows=200000

awk -v rows=$rows 'BEGIN {
  print "create table users name city"
  print "start a"
  for (i = 0; i < rows; i++) {
    if (i % 1000 == 0) print "a: begin"
    print "a: insert users " i " name=user" i " city=city" i % 100
    if (i % 1000 == 999) print "a: commit"
  }
}' | "$PROGRAM" db > out
expect_lines $((rows / 1000)) 'a: committed'

# This prints far more than a pipe holds, so it can't finish once its reader has stopped.
awk 'BEGIN {
  print "want unique index users.by_name on name"
  print "want index users.by_city on city"
  print "want field users.plan default free"
  for (i = 0; i < 10000; i++) print "tick"
}' > migrate
mkfifo output
"$PROGRAM" db migrate --batch 20 > output &
pid=$!
exec 3< output
grep -m 50 backfill <&3 > out
kill -9 $pid
wait $pid || test $? = 137
exec 3<&-

printf 'audit\nstatus\n' | "$PROGRAM" db > out
grep -q 'audit: clean' out
expect_lines 3 'resumes at row'

# A backfill that's dropped and kept stands where it did.
printf 'drop index users.by_name\nkeep index users.by_name\n' | "$PROGRAM" db > kept
printf 'audit\nstatus\n' | "$PROGRAM" db | cmp - out

printf 'settle\naudit\nstart a\na: find users.by_city city7\n' | "$PROGRAM" db > out
expect_lines 3 'is public'
expect_lines $((rows / 100)) 'city="city7" name=.* plan="free"'

# Elements that are kept while write-only return without a backfill.
printf 'drop index users.by_name\ndrop field users.plan\ntick\n' | "$PROGRAM" db > out
printf 'keep index users.by_name\nkeep field users.plan\ntick\naudit\n' | "$PROGRAM" db > out
expect_lines 2 'is public'

printf 'drop index users.by_name\ndrop index users.by_city\ndrop field users.plan\nsettle\n' |
  "$PROGRAM" db > out
printf 'dump users\n' | "$PROGRAM" db > out
test "$(wc -l < out)" -eq $rows
expect_lines 0 plan=
