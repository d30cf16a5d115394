cloud 2032..2442 depth 3.06
