#!/bin/sh
# Nearly all rows share their values, and have their entries. For each kind of index, this writes them
# in every way as its stage changes, and sweeps them one at a time. Each run takes a second or two, and
# would take minutes if a write, a refusal or a sweep's visit went through the other entries.
set -eu

rows=200000
shared='a=x b=y'

# Prints a statement for every $1th key N, from key $2.
for_keys() {
  awk -v step="$1" -v first="$2" -v line="s: $3\n" -v rows=$rows 'BEGIN {
    count = split(line, parts, "N")
    for (key = first; key <= rows; key += step) {
      for (i = 1; i <= count; i++) printf "%s%s", parts[i], (i < count ? key : "")
    }
  }'
}

# Runs standard input on a folder.
run() {
  { echo 'start s'; cat; echo audit; } > script
  timeout 30 "$PROGRAM" "$1" script --batch 1 --lease 1 > out ||
    { echo "failed or too slow: $index, from $stage"; exit 1; }
}

# Runs the statements after $1, which take the index to that stage.
move_to() {
  wanted=$1
  shift
  printf '%s\n' "$@" | run db
  grep 'index t.i is' out | tail -n 1 | grep -q "is $wanted"
  stage=$wanted
}

# Writes to a copy of the folder. $1 says whether the index refuses a row that gains the shared values.
write_rows() {
  mkdir -p copy
  cp db/tables.* copy
  {
    if [ "$1" = accepts ]; then echo 's: begin'; fi
    for_keys 2 1 "insert t -N $shared"
    for_keys 2 1 "update t 0 $shared c=N"
    if [ "$1" = refuses ]; then echo 's: begin'; fi
    for_keys 3 1 'update t N c=again'
    for_keys 3 2 'update t N a=N'
    for_keys 3 3 'delete t N'
    echo 's: commit'
  } | run copy
  if [ "$1" = refuses ]; then refusals=$rows; else refusals=0; fi
  test "$(grep -c refused out)" = $refusals
  grep -q committed out
}

# Makes a folder in which this index is write-only, and every row but row 0 has its entry.
fill() {
  index=$1
  stage=absent
  rm -rf db
  {
    printf 'create table t a b c\ns: begin\ns: insert t 0\n'
    for_keys 1 1 "insert t N $shared"
    printf 's: commit\nwant %s\ntick 2\ns: refresh\ns: begin\n' "$index"
    for_keys 1 1 'update t N c=once'
    echo 's: commit'
  } | run db
  stage=write-only
}

for columns in a 'a b'; do
  fill "unique index t.i on $columns"
  write_rows refuses
  move_to backfill tick
  write_rows refuses
  move_to purge 'tick 3'
  write_rows accepts
  move_to absent settle

  fill "index t.i on $columns"
  move_to public settle
  write_rows accepts
  move_to absent 'drop index t.i' settle
done
