daylight 1
