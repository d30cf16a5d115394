daylight 1
cloud 337..592 depth 3.01
ash 337..592 depth 0.26
cloud 592..3902 depth 1.935
