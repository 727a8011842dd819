# For braess.town. Everyone takes this road, and everyone gets to work later.
road Shortcut North -> South  minutes 0  capacity 4000
