ash 4200..4800 depth 0.02 shots 57001..60000
