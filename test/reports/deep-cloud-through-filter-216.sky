cloud 2700..6100 depth 3 shots 9001..10000
