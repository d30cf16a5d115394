ash 4200..4800 depth 0.02
cloud 60..120 depth 20 shots 1500..9000
