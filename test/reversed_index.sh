#!/bin/sh
# A write-only unique index has a million entries with one value. Each run takes a few seconds, and
# would take minutes if it went through them for each row.
set -eu
. "$(dirname "$0")/helpers.sh"

rows=1000000

{
  printf 'create table t a b\nstart s\ns: begin\n'
  for_keys 0 1 $((rows - 1)) 's: insert t N a=x'
  printf 's: commit\nwant unique index t.u on a\ntick\ns: refresh\ntick\ns: refresh\ns: begin\n'
  for_keys 0 1 $((rows - 1)) 's: update t N b=y'
  echo 's: commit'
} | run_within 80 db

{ echo 'start s'; for_keys 1 1 100000 's: insert t -N a=x'; } | run_within 80 db
expect_lines 100000 'refused: u already has "x"'

# Opening the folder replays these ticks.
echo 'tick 100000' | run_within 80 db --batch 1
grep -q 'reversing index t.u: rows 0 and 1 both have "x"' out
echo status | run_within 80 db
grep -q 'purge .*resumes at row 99997, being removed' out

printf 'settle\naudit\n' | run_within 80 db --batch 10
grep -q 'index t.u is absent' out
