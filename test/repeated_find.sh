#!/bin/sh
# Repeating a find mustn't get slower with the rows that its transaction took out of the answer. Each
# run takes a few seconds at most, and would take minutes if every find looked at those rows.
set -eu

# Runs standard input, and expects this many rows to be found, and this many refusals.
run() {
  cat > script
  timeout 80 "$PROGRAM" db script --batch 1 > out ||
    { echo "failed or too slow: $(tail -n 5 script)"; exit 1; }
  test "$(grep -c 's: jobs' out)" = "$1"
  test "$(grep -c refused out)" = "$2"
}

awk -v rows=1000000 'BEGIN {
  print "create table jobs state\nwant index jobs.i on state\nsettle\nstart s\ns: begin"
  for (i = 0; i < rows; i++) print "s: insert jobs " i " state=todo"
  print "s: commit\ns: begin"
  for (i = 0; i < rows; i++) print "s: update jobs " i " state=done"
  for (i = rows; i < rows + 500; i++)
    print "s: insert jobs " i " state=todo\ns: find jobs.i todo\ns: update jobs " i " state=done"
  print "s: commit"
}' | run 500 0
rm -r db

rows=100000
rounds=5000

# Prints some statements for each key N from 1 to $1.
for_keys() {
  last=$1
  shift
  printf '%s\n' "$@" | awk -v last="$last" '
    { round = round $0 "\n" }
    END {
      count = split(round, parts, "N")
      for (key = 1; key <= last; key++) {
        for (i = 1; i <= count; i++) printf "%s%s", parts[i], (i < count ? key : "")
      }
    }'
}

# Row 0 stays in every answer. The other table is left with a backfill under way.
{
  printf 'create table jobs state queue\ncreate table logs text\nstart s\n'
  printf 'want index jobs.i on state\nwant index jobs.both on state queue\nsettle\n'
  printf 's: refresh\ns: begin\ns: insert jobs 0 state=todo queue=mail\n'
  for_keys $rows 's: insert jobs N state=todo queue=mail'
  for_keys $((rounds * 2)) 's: insert logs N'
  printf 's: commit\nwant index logs.i on text\nkill s\ntick 12\n'
} | run 0 0

# Begins a transaction that does $1 to every other row.
take_out() {
  printf 'start s\nstart o\ns: begin\n'
  for_keys $rows "s: $1"
}

for find in 's: find jobs.i todo' 's: find jobs.both todo' 's: find jobs.both todo mail'; do
  for edit in 'delete jobs N' 'update jobs N state=done' 'update jobs N state=null'; do
    { take_out "$edit"; for_keys $rounds "$find"; } | run $rounds 0
  done
done

find='s: find jobs.both todo mail'
{ take_out 'update jobs N queue=null'; for_keys $rounds "$find"; } | run $rounds 0

# The rows are found before they're taken out, and some are the transaction's own.
{
  take_out 'insert jobs -N state=todo queue=mail'
  echo "$find"
  for_keys $rows 's: delete jobs N' 's: update jobs -N state=done'
  for_keys $rounds "$find"
} | run $((rows * 2 + 1 + rounds)) 0

# Nothing that comes between these finds changes their table, or the schema.
{
  take_out 'delete jobs N'
  for_keys $rounds "$find" 's: find jobs.i todo' 'o: get jobs 0' 'o: insert jobs 0' 'o: insert logs -N' tick
} | run $((rounds * 2)) $rounds
test "$(grep -c 'backfill of index logs.i' out)" = $rounds

# Another server changes the table just once: first outside the answer, and then inside it.
{
  take_out 'delete jobs N'
  printf '%s\no: insert jobs -1 state=held\n' "$find"
  for_keys $rounds "$find"
  echo 'o: delete jobs 0'
  for_keys $rounds "$find"
} | run $((1 + rounds)) $rounds
