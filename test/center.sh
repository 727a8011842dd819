#!/bin/sh
# Checks that trips from many places to a few take $PROGRAM about as long as the reverse.
set -eu

fail() { echo "$1"; exit 1; }

# A city of $1 by $1 junctions. Road Ex_y runs east from x_y, and Sx_y runs south.
city() {
  awk -v n="$1" 'BEGIN { for (y = 0; y < n; y++) for (x = 0; x < n; x++) {
      p = x "_" y; m = 0.6 + (x * x * 37 + y * y * 61 + x * y) % 71 / 100
      if (x < n - 1) print "road E" p, p, "<->", x + 1 "_" y, "minutes", m, "capacity 3000"
      if (y < n - 1) print "road S" p, p, "<->", x "_" y + 1, "minutes", 2 - m, "capacity 3000"
    } }'
}

# Turns each trip and banned turn around.
mirror() { awk '$1 == "trips" || $3 == "onto" { first = $2; $2 = $4; $4 = first } { print }' "$1"; }

# Saves the report on the town $1 in $1.out, and sets $limit to a few times the seconds that it took.
# Those are the processor's seconds, so a busy machine doesn't change them much.
set_limit_by() {
  ("$PROGRAM" "$@" --summary > "$1.out"; times > spent)
  limit=$(awk -F '[ms ]+' 'END { print int(4 * (60 * ($1 + $3) + $2 + $4)) + 2 }' spent)
}

run_within_limit() {
  (ulimit -t "$limit"; "$PROGRAM" "$@" --summary > "$1.out") || fail "$1 should take under $limit s"
  if grep '^Warning' "$1.out"; then fail "$1 should settle"; fi
}

# Leaves out the errors and the decimals.
totals() { grep -E '^(Trips with|Total travel|With ideal)' "$1" | sed 's/\.[0-9]* ± [^ ]*//g' | tr -s ' '; }

check_against_mirror() {
  mirror morning > evening
  set_limit_by evening "$@"
  run_within_limit morning "$@"
  [ "$(totals morning.out)" = "$(totals evening.out)" ] || fail "$(cat morning.out evening.out)"
}

city 100 > morning
awk 'BEGIN { for (y = 0; y < 100; y++) for (x = 0; x < 100; x++) print "trips", x "_" y, "-> 50_50 1" }' >> morning
check_against_mirror

# Random cities with one to four centers, bans, junctions and a proposal.
for seed in 1 2 3 4; do
  echo "seed $seed"
  city 50 > morning
  awk -v seed=$seed 'function anywhere() { return int(50 * rand()) "_" int(50 * rand()) }
    BEGIN {
      srand(seed)
      for (i = 0; i < seed; i++) centers[i] = anywhere()
      for (y = 0; y < 49; y++) for (x = 0; x < 49; x++) {
        p = x "_" y
        if (rand() < 0.2) print "ban E" p, "onto S" p, "at", p
        if (rand() < 0.02) print "ban through at", p
        if (rand() < 0.1) print "junction", p, "minutes", rand(), "capacity 6000"
        if (rand() < 0.02) print "close E" p
        for (i = 0; i < seed; i++) if (rand() < 0.7) print "trips", p, "->", centers[i], 1
      }
      for (i = 0; i < seed; i++) print "trips", anywhere(), "->", anywhere(), 5
      print "trips Island ->", centers[0], 7
      if (seed % 2) print "ban u-turns"
    }' >> morning
  echo 'road Tunnel 10_10 <-> 30_30 minutes 8 capacity 3000' > proposal
  check_against_mirror proposal

  # At a change of shift, trips go both ways at once. That's twice the work.
  { cat morning; grep '^trips' evening; } > both
  limit=$((2 * limit))
  run_within_limit both proposal
done
