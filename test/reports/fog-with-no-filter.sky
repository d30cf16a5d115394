cloud 0..200 depth 30
