cloud 600..700 depth 0.3 shots 5000..10000
ash 3000..3600 depth 0.08 shots 5000..10000
