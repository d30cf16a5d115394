ash 3000..3900 depth 0.8 shots 3001..4000
ash 3900..5100 depth 0.14 shots 3001..4000
ash 5100..6000 depth 0.3 shots 3001..4000
