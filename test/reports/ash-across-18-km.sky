ash 17400..18600 depth 0.02
