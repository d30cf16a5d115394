# The ash is there, but the lidar can't see it.
ash 4200..4800 depth 0.02
cloud 600..900 depth 9
