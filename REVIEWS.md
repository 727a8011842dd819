# Reviews

## 2027-01-08, at c907d62
Two bugs were found. Neither gives a wrong total, count or verdict.

### What was tried
- About 23,000 random towns of up to 7 places, with proposals and every kind of line, settled and cut
  short, against a separately written solver. Every total and change was within its ±, for the whole
  and for each added road both ways. Every `--worse` row was truly worse, in order, and counted.
  About 240 more were skipped because the other solver didn't settle.
- The 22 given cases, and the town of 900 junctions in test/large.sh with other proposals, looser
  tolerances and twice the trips. Also a chain of 200,000 roads, and a hub of 1,000.
- The largest and smallest numbers, wrong options, odd names, CR LF, a byte-order mark, text that
  isn't UTF-8, empty files, links, pipes, a full disk, and a town as its own proposal.

### Bug 1: a nearly empty pair of roads never settles, and turns seconds into minutes
Input, with no options:

    road Gate Yard -> Street minutes 0 capacity 100 delay 10 power 1
    road Ramp Yard -> Street minutes 0 capacity 1000 delay 1
    trips Yard -> Street 2

**Right answer:** almost all trips take Ramp, with no warning. The settings are in range, and
examples/braess.town also has `minutes 0` with a delay. It's neither overloaded nor a grid, which are
the cases that NOTES.md accepts, and README.md says that a larger `--max-rounds` is what a slow town needs.

**What it did:** the flows are right, but it warns that both the traffic and ideal routing "hadn't
settled", and advises a larger `--max-rounds`. It says the same at `--max-rounds 1000000`.

Add those three lines to the `town` that test/large.sh writes, and run it with `--summary`. Without
them it takes 11 seconds. With them it had **printed nothing after 500 seconds**, and was stopped.
With 5 trips in place of 2, or with `--tolerance 1e-8`, it takes 15 seconds or less and doesn't warn.

It's rare: three of the random towns didn't settle with the default options, nor in 100,000 rounds.
Each had a journey of a few trips that could go wholly by roads with `minutes 0`.

### Bug 2 (minor): a road's delay that's changed and put back still counts as a change
The town, and then the proposal:

    road Old A <-> B minutes 10 capacity 100
    trips A -> B 100

    road New A -> B minutes 5 capacity 100
    change Old delay 5
    change Old delay 1.5

**Right answer:** no section `Each added road alone`. Old ends with today's delay, 15% of 10 minutes,
and NOTES.md says that this "goes by the town that results", so "a change that's undone doesn't count".

**What it did:** it prints the section, which repeats New's verdict. With `power 5` and then `power 4`
in place of the two delays, it's rightly left out.

### For the owner to decide
README.md or NOTES.md allows each of these, but they could mislead a planner.

1. **Should `--worse` say when it has left journeys out?** This is NOTES.md's first open question. On
   test/large.sh's town and tunnel, `--tolerance 1e-4` prints `No journey was found to be worse.` and
   BETTER, with no warning. Yet 347 journeys are surely worse, and the table shows one going from 9.98
   to 10.77 minutes. At 1e-6, `In all` says 28. Even at the default, the proposal
   `change E15_15 minutes 1.12` counts 5,311, and leaves out 1,325 that show up to 0.02 minutes longer.
2. **Should a junction's gain be credited to a road that's judged alone?** A harmful road can then
   escape both checks. Add the first four lines to examples/braess.town, and propose the last three:

       road In X -> North minutes 1 capacity 4000
       road Out North -> Y minutes 1 capacity 4000
       trips X -> Y 4000
       junction North minutes 10 capacity 8000 delay 0

       road Cut1 North -> South minutes 0 capacity 4000
       road Cut2 North -> South minutes 0 capacity 4000
       junction North minutes 0 capacity 8000

   All five verdicts are INCONCLUSIVE. But the junction line by itself saves 60,000 minutes, and Cut1
   by itself costs 60,000.
3. **Should a town's own places get a warning about spelling?** Only a proposal's do. With one-minute
   roads `A -> Market` and `market -> B`, and a 30-minute road `A -> B`, everyone takes the long one.
   A new 10-minute road `A -> B` is then BETTER by 67%, with no warning, though nobody would use it.
