# What the tests of speed share. It has no #! line, so it isn't run as a test.

# for_keys FIRST STEP LAST STATEMENT...
# Prints the statements once for each of those keys, with the key in place of every N.
for_keys() (
  first=$1 step=$2 last=$3
  shift 3
  printf '%s\n' "$@" | awk -v first="$first" -v step="$step" -v last="$last" '
    { round = round $0 "\n" }
    END {
      count = split(round, parts, "N")
      for (key = first; key <= last; key += step) {
        for (i = 1; i <= count; i++) printf "%s%s", parts[i], (i < count ? key : "")
      }
    }'
)

# run_within SECONDS FOLDER [OPTION...]
# Runs standard input as a script, and leaves what it printed in the file out. The script is saved
# first, so that making it doesn't count toward the time.
run_within() (
  seconds=$1
  shift
  cat > script
  timeout "$seconds" "$PROGRAM" "$@" < script > out && exit
  echo "failed or too slow, on $*, with a script that ends:"
  tail -n 5 script
  exit 1
)

# expect_lines COUNT PATTERN
# Fails unless just that many lines of out match.
expect_lines() (
  found=$(grep -c -- "$2" out) || test $? = 1
  test "$found" = "$1" || { echo "expected $1 lines with '$2', but got $found"; exit 1; }
)
