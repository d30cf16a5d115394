daylight 0.5
ash 2100..2700 depth 0.06 shots 1..1000
