#!/bin/sh
# One tenant owns every row, and half have no email. Each step takes about a second, and would take
# many minutes if a write, a find or a backfill's visit went through the tenant's other rows.
set -eu

rows=200000

# Prints some statements for each key N from $1 up to $2.
for_keys() {
  first=$1
  end=$2
  shift 2
  printf '%s\n' "$@" | awk -v first="$first" -v end="$end" '
    { round = round $0 "\n" }
    END {
      count = split(round, parts, "N")
      for (key = first; key < end; key++) {
        for (i = 1; i <= count; i++) printf "%s%s", parts[i], (i < count ? key : "")
      }
    }'
}

# Runs standard input while server a has a transaction open, and expects this many rows to be found.
in_transaction() {
  { printf 'start a\nstart b\na: begin\n'; cat; echo 'a: commit'; } > script
  timeout 30 "$PROGRAM" db script --batch 1 > out ||
    { echo "failed or too slow: $(sed -n 4,5p script)"; exit 1; }
  test "$(grep -c refused out)" = 0
  test "$(grep -c 'a: users' out)" = "$1"
}

half=$((rows / 2))
echo 'create table users tenant email' | "$PROGRAM" db > out
for_keys 0 $half 'a: insert users N tenant=acme email=userN' | in_transaction 0
for_keys $half $rows 'a: insert users N tenant=acme' | in_transaction 0

printf 'want unique index users.login on tenant email\nsettle\n' | timeout 30 "$PROGRAM" db > out
grep -q 'is public' out
echo 'a: find users.login acme' | in_transaction $rows

for_keys $half $rows 'a: delete users N' 'a: find users.login acme userN' | in_transaction 0
for_keys $half $rows 'a: insert users N tenant=acme' 'a: find users.login acme userN' |
  in_transaction 0

# These edits name one column, and leave the other as it's stored.
for_keys 0 $rows 'a: update users N tenant=bolt' 'a: find users.login bolt userN' |
  in_transaction $half
for_keys 0 $half 'a: update users N email=newN' 'a: find users.login bolt newN' |
  in_transaction $half

# Neither another server's commits nor a backfill makes a find look at all the edits again.
printf 'want field users.plan default free\ntick 3\n' | "$PROGRAM" db > out
{
  for_keys 0 $half 'a: update users N tenant=cove'
  for_keys 1 2001 'b: insert users -N tenant=cove' tick 'a: find users.login cove newN'
} | in_transaction 2000

echo audit | "$PROGRAM" db > out
