ash 900..1200 depth 0.05
cloud 3000..3300 depth 9
