ash 2100..2700 depth 0.06
