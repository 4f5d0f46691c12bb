#!/bin/sh
# A statement mustn't get slower as its transaction grows. Each case takes about a second, and would
# take many minutes if a statement looked at all the earlier reads or edits.
set -eu
. "$(dirname "$0")/helpers.sh"

rows=200000

"$PROGRAM" db > out <<'END'
create table users name city
want field users.plan default free
settle
want unique index users.by_name on name
want index users.by_city on city
want index users.by_plan on plan
settle
END

# Repeats some statements for each key N, in one transaction, and expects this many rows from each
# round.
repeat() {
  rows_found=$1
  shift
  {
    printf 'start a\na: begin\n'
    for_keys 0 1 $((rows - 1)) "$(printf 'a: %s\n' "$@")"
    echo 'a: commit'
  } | run_within 30 db
  expect_lines 0 refused
  expect_lines $((rows * rows_found)) 'a: users'
}

repeat 0 'find users.by_name userN' 'insert users N name=userN plan=gold' 'find users.by_plan free'
repeat 1 'update users N city=Oslo' 'find users.by_city Oslo' 'update users N city=null'
repeat 1 'get users N' 'delete users N' 'find users.by_name userN' 'find users.by_plan free'
repeat 1 'insert users N' 'find users.by_plan free' 'delete users N'
