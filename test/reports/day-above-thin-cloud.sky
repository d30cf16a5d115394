daylight 1
cloud 4500..4800 depth 0.6
