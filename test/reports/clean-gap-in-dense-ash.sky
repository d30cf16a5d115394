ash 5200..5800 depth 0.5
ash 7000..7500 depth 0.3
