#!/bin/sh
# One tenant owns every row, and half have no email. Each step takes about a second, and would take
# many minutes if a write, a find or a backfill's visit went through the tenant's other rows.
set -eu
. "$(dirname "$0")/helpers.sh"

rows=200000

# Runs standard input while server a has a transaction open, and expects this many rows to be found.
in_transaction() {
  { printf 'start a\nstart b\na: begin\n'; cat; echo 'a: commit'; } | run_within 30 db --batch 1
  expect_lines 0 refused
  expect_lines "$1" 'a: users'
}

half=$((rows / 2))
echo 'create table users tenant email' | "$PROGRAM" db > out
for_keys 0 1 $((half - 1)) 'a: insert users N tenant=acme email=userN' | in_transaction 0
for_keys $half 1 $((rows - 1)) 'a: insert users N tenant=acme' | in_transaction 0

printf 'want unique index users.login on tenant email\nsettle\n' | run_within 30 db
grep -q 'is public' out
echo 'a: find users.login acme' | in_transaction $rows

for_keys $half 1 $((rows - 1)) 'a: delete users N' 'a: find users.login acme userN' |
  in_transaction 0
for_keys $half 1 $((rows - 1)) 'a: insert users N tenant=acme' 'a: find users.login acme userN' |
  in_transaction 0

# These edits name one column, and leave the other as it's stored.
for_keys 0 1 $((rows - 1)) 'a: update users N tenant=bolt' 'a: find users.login bolt userN' |
  in_transaction $half
for_keys 0 1 $((half - 1)) 'a: update users N email=newN' 'a: find users.login bolt newN' |
  in_transaction $half

# Neither another server's commits nor a backfill makes a find look at all the edits again.
printf 'want field users.plan default free\ntick 3\n' | "$PROGRAM" db > out
{
  for_keys 0 1 $((half - 1)) 'a: update users N tenant=cove'
  for_keys 1 1 2000 'b: insert users -N tenant=cove' tick 'a: find users.login cove newN'
} | in_transaction 2000

echo audit | "$PROGRAM" db > out
