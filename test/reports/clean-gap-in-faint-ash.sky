ash 0..1500 depth 0.1
ash 3000..3600 depth 0.05
