cloud 9000..9900 depth 0.3
