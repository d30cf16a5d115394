ash 4200..4800 depth 0.02
