# Braess's paradox. Each way to work has a narrow bridge, and a long road that never fills.
road "North Bridge" Home -> North  minutes 0   capacity 4000  delay 40  power 1
road "North Ring"   North -> Work  minutes 45  capacity 4000  delay 0
road "South Ring"   Home -> South  minutes 45  capacity 4000  delay 0
road "South Bridge" South -> Work  minutes 0   capacity 4000  delay 40  power 1

trips Home -> Work 4000
