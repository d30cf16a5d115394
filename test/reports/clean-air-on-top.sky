daylight 1
ash 5200..5800 depth 0.5
