daylight 1
ash 3500..4100 depth 0.6
ash 4100..4700 depth 0.04
ash 4700..5200 depth 0.25
