ash 4200..4800 depth 0.02 shots 1..1000
ash 4800..5400 depth 0.02 shots 1001..2000
cloud 4200..4500 depth 9 shots 2001..3000
