Every trip has a route.

Totals (times in minutes)
                                               before                         after
Trips with a route                                 10                            10
Trips with no route                                 0                             0
Total travel time                     200.00 ± 169.45               200.00 ± 184.88
With ideal routing                    200.00 ± 180.01               200.00 ± 190.01
Lost to selfish routing  inconclusive (0.00 ± 349.45)  inconclusive (0.00 ± 374.88)

Warning: "Y" is a new place that only "Stub" touches. Is it misspelled?
Warning: "X" is a new place that only "Stub" touches. Is it misspelled?

Warning: traffic before the change hadn't settled when the rounds ran out.
Warning: ideal routing before the change hadn't settled when the rounds ran out.
Warning: traffic after the change hadn't settled when the rounds ran out.
Warning: ideal routing after the change hadn't settled when the rounds ran out.
Warning: traffic without Three hadn't settled when the rounds ran out.
Warning: traffic without Stub hadn't settled when the rounds ran out.
Warning: traffic with Three alone hadn't settled when the rounds ran out.
Warning: traffic with Stub alone hadn't settled when the rounds ran out.
The errors that are shown allow for that. A larger --max-rounds may narrow them.

Each added road, with the rest of the proposal in place
Three: INCONCLUSIVE
  The change of 0.00 ± 354.32 minutes is within the solver's error: inconclusive.
Stub: INCONCLUSIVE
  The change of 0.00 ± 369.75 minutes is within the solver's error: inconclusive.

Each added road alone, in today's town
Three: INCONCLUSIVE
  The change of 0.00 ± 354.32 minutes is within the solver's error: inconclusive.
Stub: INCONCLUSIVE
  The change of 0.00 ± 338.90 minutes is within the solver's error: inconclusive.

Verdict: INCONCLUSIVE
  The change of 0.00 ± 354.32 minutes is within the solver's error: inconclusive.
