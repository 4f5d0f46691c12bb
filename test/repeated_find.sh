#!/bin/sh
# Repeating a find mustn't get slower with the rows that its transaction took out of the answer. Each
# run takes a few seconds at most, and would take minutes if every find looked at those rows.
set -eu
. "$(dirname "$0")/helpers.sh"

# Runs standard input, and expects this many rows to be found, and this many refusals.
run() {
  run_within 80 db --batch 1
  expect_lines "$1" 's: jobs'
  expect_lines "$2" refused
}

{
  printf 'create table jobs state\nwant index jobs.i on state\nsettle\nstart s\ns: begin\n'
  for_keys 0 1 999999 's: insert jobs N state=todo'
  printf 's: commit\ns: begin\n'
  for_keys 0 1 999999 's: update jobs N state=done'
  for_keys 1000000 1 1000499 \
    's: insert jobs N state=todo' 's: find jobs.i todo' 's: update jobs N state=done'
  echo 's: commit'
} | run 500 0
rm -r db

rows=100000
rounds=5000

# Row 0 stays in every answer. The other table is left with a backfill under way.
{
  printf 'create table jobs state queue\ncreate table logs text\nstart s\n'
  printf 'want index jobs.i on state\nwant index jobs.both on state queue\nsettle\n'
  printf 's: refresh\ns: begin\ns: insert jobs 0 state=todo queue=mail\n'
  for_keys 1 1 $rows 's: insert jobs N state=todo queue=mail'
  for_keys 1 1 $((rounds * 2)) 's: insert logs N'
  printf 's: commit\nwant index logs.i on text\nkill s\ntick 12\n'
} | run 0 0

# Begins a transaction that does $1 to every other row.
take_out() {
  printf 'start s\nstart o\ns: begin\n'
  for_keys 1 1 $rows "s: $1"
}

for find in 's: find jobs.i todo' 's: find jobs.both todo' 's: find jobs.both todo mail'; do
  for edit in 'delete jobs N' 'update jobs N state=done' 'update jobs N state=null'; do
    { take_out "$edit"; for_keys 1 1 $rounds "$find"; } | run $rounds 0
  done
done

find='s: find jobs.both todo mail'
{ take_out 'update jobs N queue=null'; for_keys 1 1 $rounds "$find"; } | run $rounds 0

# The rows are found before they're taken out, and some are the transaction's own.
{
  take_out 'insert jobs -N state=todo queue=mail'
  echo "$find"
  for_keys 1 1 $rows 's: delete jobs N' 's: update jobs -N state=done'
  for_keys 1 1 $rounds "$find"
} | run $((rows * 2 + 1 + rounds)) 0

# Nothing that comes between these finds changes their table, or the schema.
{
  take_out 'delete jobs N'
  for_keys 1 1 $rounds "$find" 's: find jobs.i todo' 'o: get jobs 0' \
    'o: insert jobs 0' 'o: insert logs -N' tick
} | run $((rounds * 2)) $rounds
expect_lines $rounds 'backfill of index logs.i'

# Another server changes the table just once: first outside the answer, and then inside it.
{
  take_out 'delete jobs N'
  printf '%s\no: insert jobs -1 state=held\n' "$find"
  for_keys 1 1 $rounds "$find"
  echo 'o: delete jobs 0'
  for_keys 1 1 $rounds "$find"
} | run $((1 + rounds)) $rounds
