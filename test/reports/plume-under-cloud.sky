ash 3000..3600 depth 0.7
ash 3600..4200 depth 0.05
cloud 4200..4500 depth 10
