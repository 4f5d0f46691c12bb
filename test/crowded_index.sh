#!/bin/sh
# Nearly all rows have the same values, and have their entries. For each kind of index, this writes
# them in every way as its stage changes, and sweeps them one at a time. Each run takes a second or
# two, and would take minutes if a write, a refusal or a sweep's visit went through the other entries.
set -eu
. "$(dirname "$0")/helpers.sh"

rows=200000
crowded='a=x b=y'

# Runs standard input on a folder.
run() {
  { echo 'start s'; cat; echo audit; } | run_within 30 "$1" --batch 1 --lease 1 ||
    { echo "that was for $index, from $stage"; exit 1; }
}

# Runs the statements after $1, which take the index to that stage.
move_to() {
  wanted=$1
  shift
  printf '%s\n' "$@" | run db
  grep 'index t.i is' out | tail -n 1 | grep -q "is $wanted"
  stage=$wanted
}

# Writes to a copy of the folder. $1 says whether the index refuses a row that gains those values.
write_rows() {
  mkdir -p copy
  cp db/tables.* copy
  {
    if [ "$1" = accepts ]; then echo 's: begin'; fi
    for_keys 1 2 $rows "s: insert t -N $crowded"
    for_keys 1 2 $rows "s: update t 0 $crowded c=N"
    if [ "$1" = refuses ]; then echo 's: begin'; fi
    for_keys 1 3 $rows 's: update t N c=again'
    for_keys 2 3 $rows 's: update t N a=N'
    for_keys 3 3 $rows 's: delete t N'
    echo 's: commit'
  } | run copy
  if [ "$1" = refuses ]; then refusals=$rows; else refusals=0; fi
  expect_lines $refusals refused
  grep -q committed out
}

# Makes a folder in which this index is write-only, and every row but row 0 has its entry.
fill() {
  index=$1
  stage=absent
  rm -rf db
  {
    printf 'create table t a b c\ns: begin\ns: insert t 0\n'
    for_keys 1 1 $rows "s: insert t N $crowded"
    printf 's: commit\nwant %s\ntick 2\ns: refresh\ns: begin\n' "$index"
    for_keys 1 1 $rows 's: update t N c=once'
    echo 's: commit'
  } | run db
  stage=write-only
}

for columns in a 'a b'; do
  fill "unique index t.i on $columns"
  write_rows refuses
  move_to backfill tick
  write_rows refuses
  move_to purge 'tick 3'
  write_rows accepts
  move_to absent settle

  fill "index t.i on $columns"
  move_to public settle
  write_rows accepts
  move_to absent 'drop index t.i' settle
done
