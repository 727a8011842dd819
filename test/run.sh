#!/bin/sh
# Tests the output and exit codes of the built program, $PROGRAM. It runs in an empty folder.
set -eu

# Runs a command, saves what it prints in the files out and err, and checks its exit code.
expect_exit() {
  expected_code=$1
  shift
  code=0
  "$@" > out 2> err || code=$?
  if [ "$code" != "$expected_code" ]; then
    echo "$*: expected exit code $expected_code, but got $code: $(cat err)"
    exit 1
  fi
}

expect_text() {
  grep -qF -- "$2" "$1" || { echo "expected '$2' in $1, but got: $(cat "$1")"; exit 1; }
}

cat > town <<END
road High Mill <-> Market minutes 10 capacity 1000
trips Mill -> Market 2000
END
expect_exit 0 "$PROGRAM" town
expect_text out '68,000.00 ±'

echo 'close Low' >> town
expect_exit 1 "$PROGRAM" town
expect_text err 'town:3:'

examples=$(dirname "$0")/../examples
expect_exit 0 "$PROGRAM" "$examples/braess.town" "$examples/shortcut.proposal" --summary
expect_text out 'Verdict: WORSE'

expect_exit 0 "$PROGRAM" "$examples/millford.town" "$examples/new-bridge.proposal" --routes
expect_text out 'Island  Market      37     37'
expect_text out 'New Bridge: BETTER'
expect_text out 'Park Drive: INCONCLUSIVE'

# Millford's drivers dodge its banned turn by a U-turn, and have no other way to Quay.
echo 'ban u-turns' > proposal
expect_exit 0 "$PROGRAM" "$examples/millford.town" proposal
expect_text out 'Verdict: CUTS OFF 300 trips'

# The most trips that can be counted, on the worst roads that can be described.
cat > town <<END
road One A -> B minutes 1000000 capacity 1 delay 1000000 power 10
road Two A -> B minutes 0 capacity 1 delay 1000000 power 10
trips A -> B 9223372036854775807
END
echo 'close Two' > proposal
expect_exit 0 "$PROGRAM" town proposal --routes --worse 9223372036854775807
expect_text out 'In all: 1 journey, 9,223,372,036,854,775,807 trips.'
expect_exit 0 "$PROGRAM" town proposal --routes
expect_text out '9,223,372,036,854,775,807'
expect_text out 'Verdict: WORSE'

expect_exit 2 "$PROGRAM" missing
expect_text err 'no such file or folder'

expect_exit 3 sh -c '"$0" town > /dev/full' "$PROGRAM"
expect_text err 'the output is incomplete'

expect_exit 0 "$PROGRAM" --help
expect_text out usage
