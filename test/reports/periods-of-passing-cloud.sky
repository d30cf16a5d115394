ash 4200..4800 depth 0.02
cloud 600..900 depth 9 shots 3000..6000
