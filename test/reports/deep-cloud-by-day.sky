daylight 1
cloud 10000..17000 depth 3 shots 39001..40000
