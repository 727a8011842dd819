# Reviews

## 2027-01-08, at c907d62
Two bugs were found. Neither gives a wrong total, count or verdict.

### What was tried
- About 23,000 random towns of up to 7 places, with proposals and every kind of line, settled and cut
  short, against a separately written solver. Every total and change was within its ±, for the whole
  and for each added road both ways. Every `--worse` row was truly worse, in order, and counted.
  About 240 more were skipped because the other solver didn't settle.
- The 22 given cases, and the town of 900 junctions in test/large.sh with other proposals, looser
  tolerances and twice the trips. Also a chain of 200,000 roads, and a hub of 1,000.
- The largest and smallest numbers, wrong options, odd names, CR LF, a byte-order mark, text that
  isn't UTF-8, empty files, links, pipes, a full disk, and a town as its own proposal.

### Bug 1: a nearly empty pair of roads never settles, and turns seconds into minutes
Input, with no options:

    road Gate Yard -> Street minutes 0 capacity 100 delay 10 power 1
    road Ramp Yard -> Street minutes 0 capacity 1000 delay 1
    trips Yard -> Street 2

**Right answer:** almost all trips take Ramp, with no warning. The settings are in range, and
examples/braess.town also has `minutes 0` with a delay. It's neither overloaded nor a grid, which are
the cases that NOTES.md accepts, and README.md says that a larger `--max-rounds` is what a slow town needs.

**What it did:** the flows are right, but it warns that both the traffic and ideal routing "hadn't
settled", and advises a larger `--max-rounds`. It says the same at `--max-rounds 1000000`.

Add those three lines to the `town` that test/large.sh writes, and run it with `--summary`. Without
them it takes 11 seconds. With them it had **printed nothing after 500 seconds**, and was stopped.
With 5 trips in place of 2, or with `--tolerance 1e-8`, it takes 15 seconds or less and doesn't warn.

It's rare: three of the random towns didn't settle with the default options, nor in 100,000 rounds.
Each had a journey of a few trips that could go wholly by roads with `minutes 0`.

### Bug 2 (minor): a road's delay that's changed and put back still counts as a change
The town, and then the proposal:

    road Old A <-> B minutes 10 capacity 100
    trips A -> B 100

    road New A -> B minutes 5 capacity 100
    change Old delay 5
    change Old delay 1.5

**Right answer:** no section `Each added road alone`. Old ends with today's delay, 15% of 10 minutes,
and NOTES.md says that this "goes by the town that results", so "a change that's undone doesn't count".

**What it did:** it prints the section, which repeats New's verdict. With `power 5` and then `power 4`
in place of the two delays, it's rightly left out.

### For the owner to decide
README.md or NOTES.md allows each of these, but they could mislead a planner.

1. **Should `--worse` say when it has left journeys out?** This is NOTES.md's first open question. On
   test/large.sh's town and tunnel, `--tolerance 1e-4` prints `No journey was found to be worse.` and
   BETTER, with no warning. Yet 347 journeys are surely worse, and the table shows one going from 9.98
   to 10.77 minutes. At 1e-6, `In all` says 28. Even at the default, the proposal
   `change E15_15 minutes 1.12` counts 5,311, and leaves out 1,325 that show up to 0.02 minutes longer.
2. **Should a junction's gain be credited to a road that's judged alone?** A harmful road can then
   escape both checks. Add the first four lines to examples/braess.town, and propose the last three:

       road In X -> North minutes 1 capacity 4000
       road Out North -> Y minutes 1 capacity 4000
       trips X -> Y 4000
       junction North minutes 10 capacity 8000 delay 0

       road Cut1 North -> South minutes 0 capacity 4000
       road Cut2 North -> South minutes 0 capacity 4000
       junction North minutes 0 capacity 8000

   All five verdicts are INCONCLUSIVE. But the junction line by itself saves 60,000 minutes, and Cut1
   by itself costs 60,000.
3. **Should a town's own places get a warning about spelling?** Only a proposal's do. With one-minute
   roads `A -> Market` and `market -> B`, and a 30-minute road `A -> B`, everyone takes the long one.
   A new 10-minute road `A -> B` is then BETTER by 67%, with no warning, though nobody would use it.

## 2027-01-08, at 8e304c3
A second review of the same code, which looked where the first didn't. It found one more bug, of speed,
and no wrong total, count, route or verdict. The two bugs above are still open.

### What was tried
- 3,671 random towns of 24 to 120 junctions, with proposals: rings, corridors and irregular streets,
  with mixed powers, bans, and neighborhoods joined by roads of `minutes 0`. A separate checker read
  the printed tables and routes, before and after. Every route was legal and fastest, the flows, loads
  and delays agreed with the routes, and `no route` was right.
- The same towns reversed, shuffled, given twice under other names, and with the proposal's lines in
  the town's file. The selfish and ideal totals agreed within their ±. Replacing a road by its twin was
  always INCONCLUSIVE, with no journey made worse, even when cut short. One more town timed out.
- 2,179 towns of up to 200 junctions, many of them overloaded, to see whether they settle (item 7).
- Thousands of starting places, a proposal of 41 roads, bypasses in several parts, names in other
  scripts, odd ways to write numbers, a file cut short, and `-` or nothing for a file's name.

### Bug 3: trips into one center take minutes, and the same trips out of it take half a second
Input: a city of 10,000 junctions and 19,800 unlike two-way roads. In the morning, one trip goes from
each junction to the center. In the evening, they all go back.

    awk -v n=100 'BEGIN { for (y = 0; y < n; y++) for (x = 0; x < n; x++) {
      p = x "_" y; m = 0.6 + (x * x * 37 + y * y * 61 + x * y) % 71 / 100
      if (x < n-1) print "road E" p, p, "<->", x + 1 "_" y, "minutes", m, "capacity 3000"
      if (y < n-1) print "road S" p, p, "<->", x "_" y + 1, "minutes", 2 - m, "capacity 3000"
      print "trips", p, "->", n/2 "_" n/2, 1 } }' > morning
    awk '$1 == "trips" { t = $2; $2 = $4; $4 = t } 1' morning > evening

**Right answer:** a report on `morning` in seconds. It's the mirror image of `evening`, and the program
solves that at once. A planner with the home addresses of a hospital's staff would have such a file.
It isn't one of the slow cases that NOTES.md accepts: it settles within the default rounds, and its
busiest road is at 129%, or 78% with n=70.

**What it did:** both give the same totals, with no warning, but a release build takes:

| Input | `evening` | `morning` |
|-|-|-|
| n=50 | 0.05 s | 7 s |
| n=70 | 0.1 s | 46 s |
| n=70, with the proposal below | 0.2 s | **123 s** |
| n=100 | 0.5 s | **344 s** |

    road T1 10_10 <-> 30_30 minutes 8 capacity 3000
    road T2 60_60 <-> 40_40 minutes 8 capacity 3000

### For the owner to decide
These go on from the list above. README.md or NOTES.md allows each of them.

4. **Should a bypass that's written as several roads be judged as one?** Judging a part alone shows
   nothing, so two harmful bypasses still hide each other, with no junction involved. Add the first
   two lines to examples/braess.town, and propose the rest:

       road Far X -> Y minutes 30 capacity 4000 delay 0
       trips X -> Y 4000

       road Cut1a North -> M1 minutes 0 capacity 4000
       road Cut1b M1 -> South minutes 0 capacity 4000
       road Cut2a North -> M2 minutes 0 capacity 4000
       road Cut2b M2 -> South minutes 0 capacity 4000
       change Far minutes 10

   The verdict is BETTER, and all eight verdicts on roads are INCONCLUSIVE. Yet one bypass by itself
   is WORSE by 60,000 minutes, and SPEC.md says that such additions are flagged.
5. **Should the table of journeys show an Ideal time that depends on the order of the lines?** East and
   West are alike here, yet Ideal is 31.00 for East and 21.00 for West. Swap the lines for E and W, and
   it's the other way around. Nothing in the report says that who gains is arbitrary.

       road Fast Hub -> Work minutes 10 capacity 1000 delay 20 power 1
       road Slow Hub -> Work minutes 30 capacity 1000 delay 0
       road E East -> Hub minutes 1 capacity 1000 delay 0
       road W West -> Hub minutes 1 capacity 1000 delay 0
       trips East -> Work 500
       trips West -> Work 500

6. **Should roads that no trip would use take so long to judge?** Propose a housing estate for
   test/large.sh's town: a loop of 40 streets, joined by one road to J10_10. That takes 159 seconds,
   against 15 for the town by itself.
7. **Is the warning enough for a quiet town too?** Of the 2,179 towns, 17 didn't settle in 500 rounds,
   and 14 more were stopped after 40 seconds. Most of the 17 were heavily overloaded, but one had no
   load above 72%, and wasn't a grid. It mixed powers from 1 to 10, and settled with `--max-rounds 5000`,
   as did the three next quietest.
8. **Should a last line with no line break get a warning?** A town that's cut short within
   `trips Home -> Work 1500` is reported as having 15 trips.
