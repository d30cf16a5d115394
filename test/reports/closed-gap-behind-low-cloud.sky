cloud 300..330 depth 0.21
cloud 7333..7397 depth 3 shots 20831..100000
