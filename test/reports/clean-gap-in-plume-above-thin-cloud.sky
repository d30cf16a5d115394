cloud 1500..1600 depth 0.3
ash 3000..3600 depth 0.1
ash 5100..5700 depth 0.1
