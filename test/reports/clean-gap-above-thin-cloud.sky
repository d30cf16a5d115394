cloud 2100..2700 depth 0.3
ash 3900..4500 depth 0.1
