Every trip has a route.

Totals (times in minutes)
                                               before                         after
Trips with a route                                 10                            10
Trips with no route                                 0                             0
Total travel time                     200.00 ± 169.45               210.00 ± 184.88
With ideal routing                    200.00 ± 180.01               210.00 ± 190.01
Lost to selfish routing  inconclusive (0.00 ± 349.45)  inconclusive (0.00 ± 374.88)

Warning: traffic before the change hadn't settled when the rounds ran out.
Warning: ideal routing before the change hadn't settled when the rounds ran out.
Warning: traffic after the change hadn't settled when the rounds ran out.
Warning: ideal routing after the change hadn't settled when the rounds ran out.
The errors that are shown allow for that. A larger --max-rounds may narrow them.

No journey was found to be worse.
Inconclusive rises: 1 journey, 10 trips.

Verdict: INCONCLUSIVE
  The change of 10.00 ± 354.32 minutes is within the solver's error: inconclusive.
