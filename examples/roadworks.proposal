# For millford.town. Roadworks close the only way to the quay, and narrow the bridge.
close "Quay Road"
change "Old Bridge" capacity 1000
