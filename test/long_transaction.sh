#!/bin/sh
# A statement mustn't get slower as its transaction grows. Each case takes about a second, and would
# take many minutes if a statement looked at all the earlier reads or edits.
set -eu

rows=200000

"$PROGRAM" db > out <<'END'
create table users name city
want field users.plan default free
settle
want unique index users.by_name on name
want index users.by_city on city
want index users.by_plan on plan
settle
END

# Repeats some statements for each key N, in one transaction, and expects this many rows from each
# round.
repeat() {
  rows_found=$1
  shift
  printf 'a: %s\n' "$@" | awk -v rows=$rows '
    { round = round $0 "\n" }
    END {
      print "start a\na: begin"
      count = split(round, parts, "N")
      for (key = 0; key < rows; key++) {
        for (i = 1; i <= count; i++) printf "%s%s", parts[i], (i < count ? key : "")
      }
      print "a: commit"
    }' > script
  timeout 30 "$PROGRAM" db script > out || { echo "failed or too slow: $*"; exit 1; }
  test "$(grep -c refused out)" = 0
  test "$(grep -c 'a: users' out)" = $((rows * rows_found))
}

repeat 0 'find users.by_name userN' 'insert users N name=userN plan=gold' 'find users.by_plan free'
repeat 1 'update users N city=Oslo' 'find users.by_city Oslo' 'update users N city=null'
repeat 1 'get users N' 'delete users N' 'find users.by_name userN' 'find users.by_plan free'
repeat 1 'insert users N' 'find users.by_plan free' 'delete users N'
