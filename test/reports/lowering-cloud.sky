cloud 3000..3100 depth 5 shots 9001..9100
cloud 2910..3010 depth 5 shots 9101..9200
cloud 2820..2920 depth 5 shots 9201..9300
cloud 2730..2830 depth 5 shots 9301..9400
cloud 2640..2740 depth 5 shots 9401..9500
cloud 2550..2650 depth 5 shots 9501..9600
cloud 2460..2560 depth 5 shots 9601..9700
cloud 2370..2470 depth 5 shots 9701..9800
cloud 2280..2380 depth 5 shots 9801..9900
cloud 2190..2290 depth 5 shots 9901..10000
