ash 3000..3600 depth 0.2 shots 5001..10000
ash 5100..5700 depth 0.2 shots 5001..10000
