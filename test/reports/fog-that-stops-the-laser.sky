cloud 150..250 depth 20 shots 5000..10000
ash 4200..4800 depth 0.02
