cloud 7000..8000 depth 5 shots 5000..10000
ash 10500..11100 depth 0.02
