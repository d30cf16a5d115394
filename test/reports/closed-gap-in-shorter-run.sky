cloud 431..491 depth 0.46036
cloud 7324..7473 depth 9.2763 shots 10760..30000
