# For millford.town. A second river crossing, and a scenic drive that nobody turns out to use.
road "New Bridge" Orchard <-> Quay     minutes 7   capacity 1000
road "Park Drive" Hillside -> Station  minutes 25  capacity 600
