daylight 1
ash 5200..5800 depth 0.5
ash 5800..12000 depth 0.2
