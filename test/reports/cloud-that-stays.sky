cloud 600..900 depth 9 shots 100..10000
ash 4200..4800 depth 0.2 shots 5000..10000
