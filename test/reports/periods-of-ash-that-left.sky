ash 4200..4800 depth 0.02 shots 1..1000
cloud 600..900 depth 9 shots 2001..3000
