cloud 1500..1600 depth 0.6
ash 3000..3900 depth 0.8 shots 5001..10000
ash 3900..5100 depth 0.14 shots 5001..10000
ash 5100..6000 depth 0.3 shots 5001..10000
