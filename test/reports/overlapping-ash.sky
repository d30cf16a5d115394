ash 4200..4800 depth 0.02
ash 4500..5100 depth 0.02
