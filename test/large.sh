#!/bin/sh
# Runs $PROGRAM on a large, crowded town: 900 junctions, 1,740 two-way roads and 9,900 journeys.
set -eu

# Road Ex_y runs east from junction Jx_y, and Sx_y runs south.
awk 'function road(name, x, y, to_x, to_y, is_main) {
    printf "road %s%d_%d J%d_%d <-> J%d_%d minutes %.2f capacity %d\n", name, x, y, x, y, to_x, to_y,
      (is_main ? 0.4 : 0.6) + (x * 37 + to_y * 61) % 70 / 100, is_main ? 1800 : 600
  }
  BEGIN {
    for (y = 0; y < 30; y++) for (x = 0; x < 30; x++) {
      if (x < 29) road("E", x, y, x + 1, y, y % 5 == 0)
      if (y < 29) road("S", x, y, x, y + 1, x % 5 == 0)
      if (x < 29 && y < 29 && (x + y) % 4 == 0) printf "ban E%d_%d onto S%d_%d at J%d_%d\n", x, y, x, y, x, y
      if (x % 3 == 1 && y % 3 == 1) zones[count++] = "J" x "_" y
    }
    for (a = 0; a < count; a++) for (b = 0; b < count; b++) {
      if (a != b) print "trips", zones[a], "->", zones[b], 1 + (a * 7 + b * 13) % 20
    }
    print "close E14_15"
    print "trips Island -> J1_1 1234"
  }' > town
echo 'road Tunnel J5_5 <-> J25_25 minutes 8 capacity 3000' > proposal

"$PROGRAM" town proposal --routes --worse 9900 > out

fail() { echo "$1"; tail -n 20 out; exit 1; }
grep -q '^Verdict: BETTER$' out || fail "the tunnel should help"
grep -q '^Island  *J1_1  *1,234  *1,234$' out || fail "the island's trips should be listed"
if grep -q '^Warning' out; then fail "the traffic should settle"; fi

# Compares the journeys made worse with the table of journeys. Each loses less than the total's error,
# but the error in one journey's time is only a few hundredths of a minute.
awk '/^(Journeys|$)/ { section = $2; next }
  $1 !~ /^J/ { next }
  section == "(average" { position[$1, $2] = NR; cells[$1, $2] = $3 " " $4 " " $5; plain += $5 - $4 > 0.035 }
  section == "made" {
    if (cells[$1, $2] != $3 " " $4 " " $5 || $5 < $4) { print "not as in the table: " $0; bad = 1 }
    if (($6 - $3 * ($5 - $4)) ^ 2 > (0.01 * $3 + 0.005) ^ 2) { print "wrong extra: " $0; bad = 1 }
    if (rows++ && ($6 > extra || ($6 == extra && position[$1, $2] <= last))) { print "out of order: " $0; bad = 1 }
    extra = $6; last = position[$1, $2]; found += $5 - $4 > 0.035
  }
  END {
    if (found != plain || plain == 0) { print found " of " plain " plainly slower journeys are listed"; bad = 1 }
    exit bad
  }' out || fail "the journeys made worse are wrong"

# With a loose tolerance no rise is sure, so each one that the table shows is inconclusive.
"$PROGRAM" town proposal --tolerance 1e-4 --worse 1 | tr -d , > loose
rises=$(awk '/^(Journeys|$)/ { section = $2 }
  section == "(average" && $1 ~ /^J[0-9]/ && $5 > $4 { journeys++; trips += $3 }
  END { print journeys " journeys " trips " trips" }' loose)
grep -qx "Inconclusive rises: $rises." loose || fail "the rises of $rises should be inconclusive"

# Reads the printed routes, and checks them against the town's own lines.
awk 'FNR == NR {
    if ($1 == "ban") banned[$2, $4] = 1
    if ($1 == "close") closed[$2] = 1
    if ($1 == "trips" && $2 != "Island") journeys++
    next
  }
  /^Routes/ { stage = $2; next }
  /^$/ { stage = "" }
  stage != "" && $1 != "From" {
    for (i = 5; i <= NF; i += 2) {
      if ($i in closed || ($i, $(i + 2)) in banned) { print "illegal: " $0; bad = 1 }
    }
    if (!((stage, $1, $2) in minutes)) { minutes[stage, $1, $2] = $4; routed++ }
    # Equal times may be rounded to either side of a hundredth.
    if (($4 - minutes[stage, $1, $2]) ^ 2 > 0.011 ^ 2) { print "unequal: " $0; bad = 1 }
  }
  END {
    if (routed != 2 * journeys) { print routed " journeys have routes"; bad = 1 }
    exit bad
  }' town out || fail "the routes are wrong"

# Works out each road's and junction's time from its printed flow, and searches for a faster route
# than those that are printed. Flows are rounded to a tenth, so each has a least and a most time.
check_fastest() {
  stage=$1
  shift
  awk -v stage="$stage" '
    function add_link(from, to) {
      id[$2, from] = ++links; road[links] = $2; end[links] = to
      minutes[links] = $7; capacity[links] = $9
      exits[from, ++exit_count[from]] = links
    }
    function time_at(link, flow) {
      return minutes[link] * (1 + 0.15 * (flow > 0 ? flow / capacity[link] : 0) ^ 4)
    }
    function leave(place, by_road, time,   i, link) {
      for (i = 1; i <= exit_count[place]; i++) {
        link = exits[place, i]
        if (link in best && best[link] <= time + most[link]) continue
        if (road[link] in closed || (by_road, road[link], place) in banned) continue
        if (no_u_turns && by_road == road[link]) continue
        best[link] = time + most[link]
        if (!is_queued[link]) { is_queued[link] = 1; queue[++tail] = link }
      }
    }
    function search(origin,   head, link) {
      split("", best); split("", fastest); tail = 0
      leave(origin, "", 0)
      for (head = 1; head <= tail; head++) {
        link = queue[head]; is_queued[link] = 0
        if (!(end[link] in fastest) || best[link] < fastest[end[link]]) fastest[end[link]] = best[link]
        if (!(end[link] in no_through)) leave(end[link], road[link], best[link] + most[end[link]])
      }
    }
    FILENAME != "out" {
      if ($1 == "road") { add_link($3, $5); add_link($5, $3) }
      if ($1 == "junction") { minutes[$2] = $4; capacity[$2] = $6 }
      if ($1 == "ban" && $3 == "onto") banned[$2, $4, $6] = 1
      if ($1 == "ban" && $2 == "through") no_through[$4] = 1
      if ($0 == "ban u-turns") no_u_turns = 1
      if ($1 == "close") closed[$2] = 1
      next
    }
    /^(Roads|Junctions|Routes|$)/ { section = $1 == "Routes" ? $2 : $1; next }
    section == "Roads" && ($1, $2) in id {
      link = id[$1, $2]; flow = stage == "before" ? $4 : $5; gsub(",", "", flow)
      least[link] = time_at(link, flow - 0.05); most[link] = time_at(link, flow + 0.05)
    }
    section == "Junctions" && $1 in minutes {
      flow = stage == "before" ? $2 : $3; gsub(",", "", flow); printed[$1] = flow
      least[$1] = time_at($1, flow - 0.05); most[$1] = time_at($1, flow + 0.05)
    }
    section == stage && $1 != "From" {
      if ($1 != searched) search(searched = $1)
      place = $1; time = 0; checked++; trips = $3; gsub(",", "", trips)
      for (i = 5; i <= NF; i += 2) {
        link = id[$i, place]; place = end[link]; time += least[link]
        if (i == NF) break
        time += least[place]; passes[place] += trips; roundings[place]++
        if (place in no_through || (no_u_turns && $i == $(i + 2))) { print "illegal: " $0; bad = 1 }
      }

      # Minutes are rounded to a hundredth, and the solver has a tolerance of 1e-9.
      if (place != $2 || $4 + 0.005001 < time) { print "mistimed: " $0; bad = 1 }
      if ($4 - 0.005001 > fastest[$2]) { print fastest[$2] " minutes would do: " $0; bad = 1 }
    }
    END {
      for (place in printed) {
        if ((printed[place] - passes[place]) ^ 2 <= (0.050001 * (1 + roundings[place])) ^ 2) continue
        print place " has " passes[place] " passes, not " printed[place]; bad = 1
      }
      exit bad || checked < 9900
    }' "$@" out || fail "the routes $stage aren't the fastest"
}

check_fastest before town
check_fastest after town proposal

# Signals along the main roads, some neighborhoods closed to through traffic, and no U-turns.
awk 'BEGIN {
    for (y = 0; y < 30; y++) for (x = 0; x < 30; x++) {
      if (x % 5 == 0 || y % 5 == 0) printf "junction J%d_%d minutes 0.3 capacity 3000\n", x, y
      if (x % 9 == 4 && y % 9 == 4) printf "ban through at J%d_%d\n", x, y
    }
    print "ban u-turns"
  }' > signals

# With a third of the trips, it settles much sooner.
awk '$1 == "trips" { $5 = int(($5 + 2) / 3) } { print }' town > quieter
"$PROGRAM" quieter signals --routes > out
grep -q '^Verdict: WORSE$' out || fail "the signals and bans should cost time"
if grep -q '^Warning' out; then fail "the traffic should settle with signals"; fi
check_fastest after quieter signals
