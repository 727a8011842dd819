# A river town in the morning peak hour, with one bridge and a flooded ford.
road "Hill Road"    Hillside <-> Market   minutes 6  capacity 1200
road "Orchard Way"  Orchard <-> Market    minutes 5  capacity 900
road "Back Lane"    Hillside <-> Orchard  minutes 4  capacity 500
road "Old Bridge"   Market <-> Station    minutes 3  capacity 1400
road "Mill Street"  Station <-> Mill      minutes 4  capacity 1000
road "Quay Road"    Station <-> Quay      minutes 3  capacity 800
road Towpath        Quay -> Mill          minutes 3  capacity 400
road Ford           Quay <-> Island       minutes 2  capacity 100

close Ford
ban "Old Bridge" onto "Quay Road" at Station

trips Hillside -> Mill     900
trips Hillside -> Station  500
trips Orchard -> Mill      600
trips Orchard -> Quay      300
trips Mill -> Market       250
trips Island -> Market     37
