base_m,source,photons,standard_error,ratio_to_clear_air
0,counter,941.752789,10.234938,1.008
30,counter,930.860770,10.155350,1.006
60,counter,919.167501,10.069740,1.009
90,counter,874.488400,9.740946,0.981
120,counter,870.467039,9.711216,1.002
150,counter,833.113559,9.433904,0.991
180,counter,800.250951,9.188106,0.987
210,counter,775.625887,9.002712,0.998
240,counter,750.861625,8.815153,1.013
270,counter,707.257321,8.481952,1.004
300,counter,679.443522,8.267273,1.019
330,counter,620.787208,7.808367,0.988
360,counter,588.133399,7.548820,0.997
390,counter,560.340707,7.325319,1.015
420,counter,504.840042,6.870896,0.980
450,counter,485.389864,6.708768,1.012
480,counter,447.166677,6.385168,1.003
510,counter,417.590359,6.129686,1.010
540,counter,386.770379,5.858055,1.010
570,counter,355.857410,5.579262,1.004
600,counter,328.308316,5.324644,1.002
630,counter,298.050266,5.037208,0.983
660,counter,284.636410,4.906819,1.015
690,counter,266.213679,4.724395,1.026
720,counter,245.883811,4.518078,1.023
750,counter,218.340993,4.228840,0.980
780,counter,208.228829,4.119427,1.007
810,counter,188.034451,3.894920,0.979
840,counter,179.037589,3.792025,1.001
870,counter,167.174315,3.653293,1.003
900,counter,155.976515,3.518815,1.003
930,counter,143.798618,3.368190,0.989
960,counter,132.665853,3.225973,0.974
990,counter,129.329361,3.182421,1.013
1020,counter,124.653366,3.120605,1.039
1050,counter,111.706738,2.944255,0.990
1080,counter,107.045576,2.878699,1.007
1110,counter,96.618218,2.727512,0.964
1140,counter,98.673396,2.757840,1.042
1170,counter,87.002092,2.581763,0.971
1200,counter,85.987196,2.565983,1.013
1230,counter,77.044530,2.423243,0.958
1260,counter,76.885934,2.420648,1.007
1290,counter,76.482885,2.414042,1.054
1320,counter,67.793230,2.267641,0.982
1350,counter,62.988305,2.183080,0.958
1380,counter,65.125063,2.221030,1.039
1410,counter,58.799220,2.106952,0.983
1440,counter,59.016291,2.110956,1.033
1470,counter,52.614573,1.989893,0.964
1500,counter,47.722363,1.892755,0.914
1530,counter,52.519872,1.988053,1.050
1560,counter,48.094320,1.900297,1.004
1590,counter,48.134540,1.901110,1.048
1620,counter,44.738717,1.831244,1.015
1650,counter,44.949227,1.835645,1.062
1680,counter,40.566747,1.741945,0.998
1710,counter,37.955344,1.683853,0.971
1740,counter,38.825051,1.703402,1.033
1770,counter,37.108741,1.664621,1.026
1800,counter,34.159610,1.595959,0.980
1830,counter,36.326033,1.646656,1.082
1860,counter,32.283849,1.550824,0.998
1890,counter,30.899563,1.516715,0.990
1920,counter,29.032645,1.469543,0.964
1950,counter,29.052041,1.470041,0.999
1980,counter,28.026021,1.443510,0.998
2010,counter,23.627567,1.324130,0.870
2040,counter,26.925266,1.414527,1.026
2070,counter,25.820519,1.384866,1.017
2100,counter,66.474550,2.244710,2.706
2130,counter,63.299791,2.188648,2.662
2160,counter,65.295068,2.224025,2.835
2190,counter,60.830724,2.144166,2.726
2220,counter,59.708291,2.123676,2.761
2250,counter,58.306605,2.097840,2.781
2280,counter,51.138723,1.961044,2.515
2310,counter,51.385744,1.965899,2.605
2340,counter,49.878233,1.936100,2.606
2370,counter,49.379627,1.926153,2.657
2400,counter,48.880451,1.916148,2.709
2430,counter,44.978607,1.836259,2.566
2460,counter,43.564940,1.806527,2.557
2490,counter,41.553689,1.763442,2.510
2520,counter,44.101769,1.817869,2.739
2550,counter,38.766005,1.702081,2.476
2580,counter,40.532803,1.741201,2.661
2610,counter,35.064402,1.617311,2.366
2640,counter,35.922129,1.637314,2.490
2670,counter,37.288730,1.668727,2.655
2700,counter,12.891861,0.976457,0.943
2730,counter,12.419213,0.958368,0.932
2760,counter,11.387487,0.917678,0.877
2790,counter,12.012456,0.942530,0.950
2820,counter,10.632163,0.886737,0.862
2850,counter,10.574829,0.884346,0.880
2880,counter,10.650989,0.887521,0.908
2910,counter,8.584400,0.796978,0.751
2940,counter,10.419371,0.877829,0.934
2970,counter,8.742996,0.804280,0.803
3000,counter,8.943237,0.813408,0.842
3030,counter,9.108107,0.820849,0.878
3060,counter,9.152890,0.822858,0.904
3090,counter,8.895316,0.811233,0.899
3120,counter,7.473377,0.743856,0.773
3150,counter,7.527574,0.746533,0.797
3180,counter,8.057556,0.772235,0.873
3210,counter,7.771742,0.758481,0.862
3240,counter,7.400355,0.740233,0.840
3270,counter,6.886061,0.714207,0.799
3300,counter,7.098853,0.725087,0.843
3330,counter,7.631973,0.751664,0.926
3360,counter,7.485928,0.744477,0.929
3390,counter,5.644682,0.647157,0.716
3420,counter,6.238273,0.680032,0.809
3450,counter,6.365492,0.686876,0.843
3480,counter,6.365492,0.686876,0.862
3510,counter,6.444790,0.691108,0.891
3540,counter,6.524087,0.695315,0.921
3570,counter,5.355730,0.630542,0.772
3600,counter,5.197135,0.621237,0.765
3630,counter,7.032106,0.721692,1.057
3660,counter,4.606681,0.585306,0.707
3690,counter,5.936771,0.663535,0.930
3720,counter,5.486086,0.638091,0.877
3750,counter,6.962221,0.718120,1.136
3780,counter,4.981206,0.608340,0.829
3810,counter,4.171685,0.557373,0.708
3840,counter,5.270157,0.625538,0.913
3870,counter,4.244707,0.562158,0.750
3900,counter,4.025640,0.547678,0.725
3930,counter,5.422477,0.634419,0.996
3960,counter,5.263882,0.625170,0.986
3990,counter,4.393889,0.571811,0.839
4020,counter,4.981206,0.608340,0.970
4050,counter,3.955756,0.542978,0.785
4080,counter,4.917596,0.604490,0.994
4110,counter,3.286004,0.495703,0.677
4140,counter,5.650957,0.647513,1.186
4170,counter,3.889009,0.538452,0.832
4200,counter,4.381339,0.571005,0.954
4230,counter,4.390752,0.571609,0.974
4260,counter,3.066937,0.479238,0.693
4290,counter,3.724138,0.527105,0.857
4320,counter,3.432049,0.506385,0.804
4350,counter,3.003328,0.474350,0.716
4380,counter,4.238432,0.561748,1.029
4410,counter,4.095525,0.552338,1.012
4440,counter,3.739826,0.528195,0.941
4470,counter,3.651116,0.522002,0.935
4500,counter,3.517622,0.512542,0.917
4530,counter,3.362164,0.501302,0.892
4560,counter,2.924030,0.468186,0.789
4590,counter,3.876458,0.537596,1.064
4620,counter,2.933443,0.468922,0.819
4650,counter,3.000190,0.474108,0.852
4680,counter,2.847870,0.462190,0.823
4710,counter,3.663666,0.522883,1.077
4740,counter,2.044625,0.393453,0.611
4770,counter,2.920892,0.467941,0.888
4800,counter,3.368439,0.501761,1.041
4830,counter,2.924030,0.468186,0.919
4860,counter,4.165409,0.556960,1.330
4890,counter,2.628803,0.444493,0.854
4920,counter,2.266829,0.413606,0.748
4950,counter,2.044625,0.393453,0.686
4980,counter,2.482759,0.432295,0.847
5010,counter,2.851008,0.462438,0.988
5040,counter,2.336714,0.419745,0.823
5070,counter,2.193807,0.407093,0.785
5100,counter,2.784261,0.457121,1.012
5130,counter,2.777986,0.456618,1.026
5160,counter,1.974740,0.386899,0.741
5190,counter,2.422287,0.427143,0.923
5220,counter,2.720652,0.451996,1.053
5250,counter,2.346127,0.420565,0.923
5280,counter,1.901718,0.379930,0.759
5310,counter,2.123922,0.400761,0.861
5340,counter,1.533469,0.342644,0.632
5370,counter,2.641354,0.445526,1.105
5400,counter,3.003328,0.474350,1.275
5430,counter,1.539744,0.343313,0.664
5460,counter,1.898580,0.379628,0.831
5490,counter,2.123922,0.400761,0.944
5520,counter,1.752535,0.365282,0.790
5550,counter,1.974740,0.386899,0.904
5580,counter,1.825558,0.372524,0.848
5610,counter,2.266829,0.413606,1.069
5640,counter,1.898580,0.379628,0.909
5670,counter,2.339852,0.420019,1.137
5700,counter,1.971602,0.386602,0.972
5730,counter,1.609629,0.350680,0.805
5760,counter,1.825558,0.372524,0.926
5790,counter,1.606491,0.350352,0.827
5820,counter,1.755673,0.365596,0.917
5850,counter,1.022312,0.282889,0.542
5880,counter,1.536606,0.342979,0.826
5910,counter,1.828695,0.372832,0.997
5940,counter,1.536606,0.342979,0.850
5970,counter,1.460446,0.334760,0.819
6000,counter,1.898580,0.379628,1.080
6030,counter,0.949290,0.273291,0.548
6060,counter,1.463584,0.335102,0.856
6090,counter,1.977878,0.387195,1.174
6120,counter,1.898580,0.379628,1.142
6150,counter,1.679513,0.357895,1.025
6180,counter,1.898580,0.379628,1.174
6210,counter,1.171495,0.301551,0.735
6240,counter,1.679513,0.357895,1.068
6270,counter,1.244517,0.310278,0.802
6300,counter,1.241379,0.309908,0.811
6330,counter,1.390562,0.327036,0.921
6360,counter,0.803245,0.253008,0.539
6390,counter,1.241379,0.309908,0.845
6420,counter,0.803245,0.253008,0.554
6450,counter,0.438134,0.193219,0.306
6480,counter,1.314402,0.318407,0.931
6510,counter,1.022312,0.282889,0.734
6540,counter,0.876268,0.263345,0.637
6570,counter,1.755673,0.365596,1.294
6600,counter,1.095335,0.292173,0.818
6630,counter,0.876268,0.263345,0.663
6660,counter,1.314402,0.318407,1.008
6690,counter,0.803245,0.253008,0.624
6720,counter,1.171495,0.301551,0.922
6750,counter,1.387424,0.326685,1.106
6780,counter,0.952428,0.273711,0.769
6810,counter,1.095335,0.292173,0.896
6840,counter,0.949290,0.273291,0.787
6870,counter,1.682651,0.358215,1.412
6900,counter,1.168357,0.301171,0.993
6930,counter,1.390562,0.327036,1.197
6960,counter,1.025450,0.283294,0.894
6990,counter,1.022312,0.282889,0.903
7020,counter,1.022312,0.282889,0.914
7050,counter,0.949290,0.273291,0.860
7080,counter,0.438134,0.193219,0.402
7110,counter,0.876268,0.263345,0.814
7140,counter,0.730223,0.242232,0.686
7170,counter,1.022312,0.282889,0.973
7200,counter,0.584178,0.219099,0.563
7230,counter,0.660338,0.231451,0.644
7260,counter,0.584178,0.219099,0.577
7290,counter,0.876268,0.263345,0.876
7320,counter,0.949290,0.273291,0.961
7350,counter,1.460446,0.334760,1.497
7380,counter,1.244517,0.310278,1.291
7410,counter,0.730223,0.242232,0.767
7440,counter,0.365112,0.178883,0.388
7470,counter,1.022312,0.282889,1.100
7500,counter,0.657201,0.230955,0.716
7530,counter,0.584178,0.219099,0.644
7560,counter,1.387424,0.326685,1.547
7590,counter,0.876268,0.263345,0.989
7620,counter,0.511156,0.206564,0.584
7650,counter,0.657201,0.230955,0.760
7680,counter,0.730223,0.242232,0.854
7710,counter,0.803245,0.253008,0.951
7740,counter,0.438134,0.193219,0.525
7770,counter,0.803245,0.253008,0.973
7800,counter,0.803245,0.253008,0.985
7830,counter,0.952428,0.273711,1.181
7860,counter,1.022312,0.282889,1.283
7890,counter,0.584178,0.219099,0.742
7920,counter,0.803245,0.253008,1.032
7950,counter,0.803245,0.253008,1.044
7980,counter,0.657201,0.230955,0.864
8010,counter,0.365112,0.178883,0.485
8040,counter,0.657201,0.230955,0.884
8070,counter,0.365112,0.178883,0.497
8100,counter,0.657201,0.230955,0.904
8130,counter,0.949290,0.273291,1.321
8160,counter,0.292089,0.163293,0.411
8190,counter,0.511156,0.206564,0.728
8220,counter,0.292089,0.163293,0.421
8250,counter,0.438134,0.193219,0.638
8280,counter,0.511156,0.206564,0.753
8310,counter,0.438134,0.193219,0.653
8340,counter,0.292089,0.163293,0.440
8370,counter,0.657201,0.230955,1.001
8400,counter,0.438134,0.193219,0.675
8430,counter,0.292089,0.163293,0.455
8460,counter,0.657201,0.230955,1.035
8490,counter,0.657201,0.230955,1.047
8520,counter,0.511156,0.206564,0.823
8550,counter,0.511156,0.206564,0.832
8580,counter,0.511156,0.206564,0.841
8610,counter,0.657201,0.230955,1.094
8640,counter,0.584178,0.219099,0.983
8670,counter,0.733361,0.242705,1.248
8700,counter,0.657201,0.230955,1.130
8730,counter,0.292089,0.163293,0.508
8760,counter,0.803245,0.253008,1.412
8790,counter,0.073022,0.103270,0.130
8820,counter,0.365112,0.178883,0.656
8850,counter,0.511156,0.206564,0.928
8880,counter,0.219067,0.146051,0.402
8910,counter,0.292089,0.163293,0.542
8940,counter,0.511156,0.206564,0.958
8970,counter,0.292089,0.163293,0.554
9000,counter,0.365112,0.178883,0.699
9030,counter,0.657201,0.230955,1.272
9060,counter,0.219067,0.146051,0.429
9090,counter,0.584178,0.219099,1.155
9120,counter,0.438134,0.193219,0.876
9150,counter,0.073022,0.103270,0.147
9180,counter,0.438134,0.193219,0.894
9210,counter,0.657201,0.230955,1.355
9240,counter,0.511156,0.206564,1.065
9270,counter,0.292089,0.163293,0.615
9300,counter,0.438134,0.193219,0.932
9330,counter,0.219067,0.146051,0.471
9360,counter,0.438134,0.193219,0.952
9390,counter,0.073022,0.103270,0.160
9420,counter,0.295227,0.163994,0.655
9450,counter,0.292089,0.163293,0.655
9480,counter,0.511156,0.206564,1.158
9510,counter,0.292089,0.163293,0.668
9540,counter,0.365112,0.178883,0.844
9570,counter,0.511156,0.206564,1.194
9600,counter,0.511156,0.206564,1.206
9630,counter,0.511156,0.206564,1.219
9660,counter,0.146045,0.126482,0.352
9690,counter,0.292089,0.163293,0.711
9720,counter,0.292089,0.163293,0.718
9750,counter,0.438134,0.193219,1.088
9780,counter,0.292089,0.163293,0.733
9810,counter,0.073022,0.103270,0.185
9840,counter,0.219067,0.146051,0.561
9870,counter,0.219067,0.146051,0.566
9900,counter,0.438134,0.193219,1.144
9930,counter,0.219067,0.146051,0.578
9960,counter,0.146045,0.126482,0.389
9990,counter,0.292089,0.163293,0.786
10020,counter,0.219067,0.146051,0.595
10050,counter,0.219067,0.146051,0.601
10080,counter,0.219067,0.146051,0.607
10110,counter,0.146045,0.126482,0.409
10140,counter,0.438134,0.193219,1.239
10170,counter,0.292089,0.163293,0.834
10200,counter,0.438134,0.193219,1.263
10230,counter,0.219067,0.146051,0.638
10260,counter,0.438134,0.193219,1.288
10290,counter,0.219067,0.146051,0.650
10320,counter,0.292089,0.163293,0.876
10350,counter,0.219067,0.146051,0.663
10380,counter,0.438134,0.193219,1.340
10410,counter,0.292089,0.163293,0.902
10440,counter,0.219067,0.146051,0.683
10470,counter,0.219067,0.146051,0.690
10500,counter,0.511156,0.206564,1.625
10530,counter,0.219067,0.146051,0.703
10560,counter,0.146045,0.126482,0.473
10590,counter,0.438134,0.193219,1.433
10620,counter,0.365112,0.178883,1.206
10650,counter,0.219067,0.146051,0.731
10680,counter,0.073022,0.103270,0.246
10710,counter,0.292089,0.163293,0.993
10740,counter,0.073022,0.103270,0.251
10770,counter,0.292089,0.163293,1.012
10800,counter,0.292089,0.163293,1.022
10830,counter,0.365112,0.178883,1.289
10860,counter,0.146045,0.126482,0.521
10890,counter,0.146045,0.126482,0.526
10920,counter,0.511156,0.206564,1.857
10950,counter,0.219067,0.146051,0.803
10980,counter,0.000000,0.073022,0.000
11010,counter,0.292089,0.163293,1.091
11040,counter,0.292089,0.163293,1.102
11070,counter,0.073022,0.103270,0.278
11100,counter,0.292089,0.163293,1.123
11130,counter,0.000000,0.073022,0.000
11160,counter,0.365112,0.178883,1.430
11190,counter,0.219067,0.146051,0.866
11220,counter,0.219067,0.146051,0.874
11250,counter,0.146045,0.126482,0.588
11280,counter,0.365112,0.178883,1.484
11310,counter,0.219067,0.146051,0.898
11340,counter,0.146045,0.126482,0.604
11370,counter,0.292089,0.163293,1.220
11400,counter,0.219067,0.146051,0.924
11430,counter,0.219067,0.146051,0.932
11460,counter,0.146045,0.126482,0.627
11490,counter,0.146045,0.126482,0.633
11520,counter,0.073022,0.103270,0.319
11550,counter,0.511156,0.206564,2.256
11580,counter,0.146045,0.126482,0.650
11610,counter,0.146045,0.126482,0.656
11640,counter,0.365112,0.178883,1.656
11670,counter,0.292089,0.163293,1.337
11700,counter,0.219067,0.146051,1.012
11730,counter,0.146045,0.126482,0.681
11760,counter,0.146045,0.126482,0.687
11790,counter,0.073022,0.103270,0.347
11820,counter,0.073022,0.103270,0.350
11850,counter,0.219067,0.146051,1.058
11880,counter,0.219067,0.146051,1.068
11910,counter,0.073022,0.103270,0.359
11940,counter,0.292089,0.163293,1.450
11970,counter,0.219067,0.146051,1.097
12000,counter,0.146045,0.126482,0.738
12030,counter,0.219067,0.146051,1.117
12060,counter,0.073022,0.103270,0.376
12090,counter,0.073022,0.103270,0.379
12120,counter,0.219067,0.146051,1.147
12150,counter,0.073022,0.103270,0.386
12180,counter,0.292089,0.163293,1.556
12210,counter,0.146045,0.126482,0.785
12240,counter,0.073022,0.103270,0.396
12270,counter,0.073022,0.103270,0.400
12300,counter,0.073022,0.103270,0.403
12330,counter,0.073022,0.103270,0.407
12360,counter,0.292089,0.163293,1.641
12390,counter,0.146045,0.126482,0.828
12420,counter,0.073022,0.103270,0.417
12450,counter,0.073022,0.103270,0.421
12480,counter,0.073022,0.103270,0.425
12510,counter,0.146045,0.126482,0.857
12540,counter,0.292089,0.163293,1.729
12570,counter,0.146045,0.126482,0.872
12600,counter,0.146045,0.126482,0.880
12630,counter,0.146045,0.126482,0.887
12660,counter,0.073022,0.103270,0.447
12690,counter,0.146045,0.126482,0.903
12720,counter,0.146045,0.126482,0.911
12750,counter,0.219067,0.146051,1.378
12780,counter,0.219067,0.146051,1.389
12810,counter,0.146045,0.126482,0.934
12840,counter,0.073022,0.103270,0.471
12870,counter,0.219067,0.146051,1.426
12900,counter,0.073022,0.103270,0.479
12930,counter,0.219067,0.146051,1.450
12960,counter,0.219067,0.146051,1.463
12990,counter,0.000000,0.073022,0.000
13020,counter,0.365112,0.178883,2.480
13050,counter,0.073022,0.103270,0.500
13080,counter,0.073022,0.103270,0.504
13110,counter,0.146045,0.126482,1.017
13140,counter,0.000000,0.073022,0.000
13170,counter,0.292089,0.163293,2.070
13200,counter,0.146045,0.126482,1.044
13230,counter,0.146045,0.126482,1.052
13260,counter,0.219067,0.146051,1.592
13290,counter,0.000000,0.073022,0.000
13320,counter,0.000000,0.073022,0.000
13350,counter,0.073022,0.103270,0.544
13380,counter,0.146045,0.126482,1.098
13410,counter,0.000000,0.073022,0.000
13440,counter,0.073022,0.103270,0.558
13470,counter,0.000000,0.073022,0.000
13500,counter,0.292089,0.163293,2.270
13530,counter,0.292089,0.163293,2.289
13560,counter,0.292089,0.163293,2.308
13590,counter,0.073022,0.103270,0.582
13620,counter,0.000000,0.073022,0.000
13650,counter,0.219067,0.146051,1.774
13680,counter,0.000000,0.073022,0.000
13710,counter,0.000000,0.073022,0.000
13740,counter,0.219067,0.146051,1.819
13770,counter,0.073022,0.103270,0.611
13800,counter,0.000000,0.073022,0.000
13830,counter,0.365112,0.178883,3.107
13860,counter,0.073022,0.103270,0.627
13890,counter,0.146045,0.126482,1.263
13920,counter,0.073022,0.103270,0.637
13950,counter,0.292089,0.163293,2.569
13980,counter,0.000000,0.073022,0.000
14010,counter,0.000000,0.073022,0.000
14040,counter,0.000000,0.073022,0.000
14070,counter,0.000000,0.073022,0.000
14100,counter,0.073022,0.103270,0.669
14130,counter,0.000000,0.073022,0.000
14160,counter,0.146045,0.126482,1.360
14190,counter,0.000000,0.073022,0.000
14220,counter,0.146045,0.126482,1.382
14250,counter,0.146045,0.126482,1.393
14280,counter,0.073022,0.103270,0.702
14310,counter,0.073022,0.103270,0.708
14340,counter,0.073022,0.103270,0.714
14370,counter,0.000000,0.073022,0.000
14400,counter,0.000000,0.073022,0.000
14430,counter,0.073022,0.103270,0.731
14460,counter,0.000000,0.073022,0.000
14490,counter,0.073022,0.103270,0.743
14520,counter,0.073022,0.103270,0.749
14550,counter,0.292089,0.163293,3.019
14580,counter,0.073022,0.103270,0.761
14610,counter,0.146045,0.126482,1.534
14640,counter,0.146045,0.126482,1.546
14670,counter,0.000000,0.073022,0.000
14700,counter,0.073022,0.103270,0.786
14730,counter,0.219067,0.146051,2.375
14760,counter,0.146045,0.126482,1.596
14790,counter,0.146045,0.126482,1.609
14820,counter,0.000000,0.073022,0.000
14850,counter,0.146045,0.126482,1.635
14880,counter,0.073022,0.103270,0.824
14910,counter,0.073022,0.103270,0.830
14940,counter,0.146045,0.126482,1.674
14970,counter,0.000000,0.073022,0.000
15000,counter,0.073022,0.103270,0.850
15030,counter,0.146045,0.126482,1.714
15060,counter,0.000000,0.073022,0.000
15090,counter,0.000000,0.073022,0.000
15120,counter,0.073022,0.103270,0.877
15150,counter,0.073022,0.103270,0.884
15180,counter,0.073022,0.103270,0.891
15210,counter,0.073022,0.103270,0.898
15240,counter,0.000000,0.073022,0.000
15270,counter,0.000000,0.073022,0.000
15300,counter,0.000000,0.073022,0.000
15330,counter,0.000000,0.073022,0.000
15360,counter,0.146045,0.126482,1.867
15390,counter,0.000000,0.073022,0.000
15420,counter,0.146045,0.126482,1.897
15450,counter,0.000000,0.073022,0.000
15480,counter,0.073022,0.103270,0.963
15510,counter,0.073022,0.103270,0.971
15540,counter,0.073022,0.103270,0.978
15570,counter,0.073022,0.103270,0.986
15600,counter,0.000000,0.073022,0.000
15630,counter,0.000000,0.073022,0.000
15660,counter,0.000000,0.073022,0.000
15690,counter,0.219067,0.146051,3.049
15720,counter,0.073022,0.103270,1.024
15750,counter,0.000000,0.073022,0.000
15780,counter,0.219067,0.146051,3.120
15810,counter,0.146045,0.126482,2.096
15840,counter,0.146045,0.126482,2.112
15870,counter,0.000000,0.073022,0.000
15900,counter,0.000000,0.073022,0.000
15930,counter,0.073022,0.103270,1.081
15960,counter,0.073022,0.103270,1.089
15990,counter,0.146045,0.126482,2.194
16020,counter,0.000000,0.073022,0.000
16050,counter,0.146045,0.126482,2.228
16080,counter,0.219067,0.146051,3.367
16110,counter,0.000000,0.073022,0.000
16140,counter,0.073022,0.103270,1.139
16170,counter,0.000000,0.073022,0.000
16200,counter,0.073022,0.103270,1.157
16230,counter,0.000000,0.073022,0.000
16260,counter,0.073022,0.103270,1.174
16290,counter,0.073022,0.103270,1.183
16320,counter,0.073022,0.103270,1.192
16350,counter,0.073022,0.103270,1.201
16380,counter,0.000000,0.073022,0.000
16410,counter,0.146045,0.126482,2.439
16440,counter,0.000000,0.073022,0.000
16470,counter,0.073022,0.103270,1.238
16500,counter,0.073022,0.103270,1.247
16530,counter,0.073022,0.103270,1.256
16560,counter,0.000000,0.073022,0.000
16590,counter,0.073022,0.103270,1.275
16620,counter,0.073022,0.103270,1.285
16650,counter,0.073022,0.103270,1.295
16680,counter,0.073022,0.103270,1.304
16710,counter,0.000000,0.073022,0.000
16740,counter,0.073022,0.103270,1.324
16770,counter,0.000000,0.073022,0.000
16800,counter,0.000000,0.073022,0.000
16830,counter,0.146045,0.126482,2.707
16860,counter,0.000000,0.073022,0.000
16890,counter,0.000000,0.073022,0.000
16920,counter,0.000000,0.073022,0.000
16950,counter,0.073022,0.103270,1.394
16980,counter,0.000000,0.073022,0.000
17010,counter,0.146045,0.126482,2.830
17040,counter,0.000000,0.073022,0.000
17070,counter,0.000000,0.073022,0.000
17100,counter,0.000000,0.073022,0.000
17130,counter,0.146045,0.126482,2.914
17160,counter,0.000000,0.073022,0.000
17190,counter,0.000000,0.073022,0.000
17220,counter,0.073022,0.103270,1.489
17250,counter,0.000000,0.073022,0.000
17280,counter,0.000000,0.073022,0.000
17310,counter,0.000000,0.073022,0.000
17340,counter,0.073022,0.103270,1.534
17370,counter,0.073022,0.103270,1.545
17400,counter,0.000000,0.073022,0.000
17430,counter,0.000000,0.073022,0.000
17460,counter,0.073022,0.103270,1.579
17490,counter,0.000000,0.073022,0.000
17520,counter,0.073022,0.103270,1.602
17550,counter,0.146045,0.126482,3.227
17580,counter,0.073022,0.103270,1.625
17610,counter,0.073022,0.103270,1.637
17640,counter,0.073022,0.103270,1.649
17670,counter,0.000000,0.073022,0.000
17700,counter,0.000000,0.073022,0.000
17730,counter,0.000000,0.073022,0.000
17760,counter,0.073022,0.103270,1.697
17790,counter,0.000000,0.073022,0.000
17820,counter,0.146045,0.126482,3.444
17850,counter,0.000000,0.073022,0.000
17880,counter,0.000000,0.073022,0.000
17910,counter,0.000000,0.073022,0.000
17940,counter,0.000000,0.073022,0.000
17970,counter,0.000000,0.073022,0.000
18000,counter,0.000000,0.073022,0.000
18030,counter,0.073022,0.103270,1.811
18060,counter,0.146045,0.126482,3.647
18090,counter,0.073022,0.103270,1.837
18120,counter,0.000000,0.073022,0.000
18150,counter,0.000000,0.073022,0.000
18180,counter,0.000000,0.073022,0.000
18210,counter,0.146045,0.126482,3.780
18240,counter,0.073022,0.103270,1.903
18270,counter,0.073022,0.103270,1.917
18300,counter,0.073022,0.103270,1.931
18330,counter,0.073022,0.103270,1.944
18360,counter,0.073022,0.103270,1.958
18390,counter,0.073022,0.103270,1.972
18420,counter,0.000000,0.073022,0.000
18450,counter,0.000000,0.073022,0.000
18480,counter,0.000000,0.073022,0.000
18510,counter,0.073022,0.103270,2.029
18540,counter,0.073022,0.103270,2.043
18570,counter,0.000000,0.073022,0.000
18600,counter,0.073022,0.103270,2.072
18630,counter,0.000000,0.073022,0.000
18660,counter,0.000000,0.073022,0.000
18690,counter,0.000000,0.073022,0.000
18720,counter,0.000000,0.073022,0.000
18750,counter,0.146045,0.126482,4.293
18780,counter,0.000000,0.073022,0.000
18810,counter,0.000000,0.073022,0.000
18840,counter,0.000000,0.073022,0.000
18870,counter,0.000000,0.073022,0.000
18900,counter,0.073022,0.103270,2.223
18930,counter,0.000000,0.073022,0.000
18960,counter,0.000000,0.073022,0.000
18990,counter,0.000000,0.073022,0.000
19020,counter,0.000000,0.073022,0.000
19050,counter,0.000000,0.073022,0.000
19080,counter,0.000000,0.073022,0.000
19110,counter,0.073022,0.103270,2.334
19140,counter,0.000000,0.073022,0.000
19170,counter,0.000000,0.073022,0.000
19200,counter,0.146045,0.126482,4.767
19230,counter,0.073022,0.103270,2.400
19260,counter,0.000000,0.073022,0.000
19290,counter,0.073022,0.103270,2.433
19320,counter,0.073022,0.103270,2.450
19350,counter,0.000000,0.073022,0.000
19380,counter,0.000000,0.073022,0.000
19410,counter,0.000000,0.073022,0.000
19440,counter,0.073022,0.103270,2.519
19470,counter,0.000000,0.073022,0.000
19500,counter,0.000000,0.073022,0.000
19530,counter,0.073022,0.103270,2.572
19560,counter,0.000000,0.073022,0.000
19590,counter,0.146045,0.126482,5.214
19620,counter,0.073022,0.103270,2.625
19650,counter,0.000000,0.073022,0.000
19680,counter,0.073022,0.103270,2.662
19710,counter,0.073022,0.103270,2.680
19740,counter,0.219067,0.146051,8.095
19770,counter,0.000000,0.073022,0.000
19800,counter,0.073022,0.103270,2.735
19830,counter,0.000000,0.073022,0.000
19860,counter,0.000000,0.073022,0.000
19890,counter,0.000000,0.073022,0.000
19920,counter,0.000000,0.073022,0.000
19950,counter,0.073022,0.103270,2.830
19980,counter,0.000000,0.073022,0.000
20010,counter,0.000000,0.073022,0.000
20040,counter,0.073022,0.103270,2.889
20070,counter,0.000000,0.073022,0.000
20100,counter,0.000000,0.073022,0.000
20130,counter,0.219067,0.146051,8.845
20160,counter,0.000000,0.073022,0.000
20190,counter,0.073022,0.103270,2.989
20220,counter,0.000000,0.073022,0.000
20250,counter,0.073022,0.103270,3.029
20280,counter,0.073022,0.103270,3.050
20310,counter,0.000000,0.073022,0.000
20340,counter,0.000000,0.073022,0.000
20370,counter,0.073022,0.103270,3.113
20400,counter,0.000000,0.073022,0.000
20430,counter,0.000000,0.073022,0.000
20460,counter,0.000000,0.073022,0.000
20490,counter,0.000000,0.073022,0.000
20520,counter,0.000000,0.073022,0.000
20550,counter,0.073022,0.103270,3.241
20580,counter,0.000000,0.073022,0.000
20610,counter,0.000000,0.073022,0.000
20640,counter,0.000000,0.073022,0.000
20670,counter,0.000000,0.073022,0.000
20700,counter,0.000000,0.073022,0.000
20730,counter,0.000000,0.073022,0.000
20760,counter,0.000000,0.073022,0.000
20790,counter,0.000000,0.073022,0.000
20820,counter,0.000000,0.073022,0.000
20850,counter,0.073022,0.103270,3.466
20880,counter,0.000000,0.073022,0.000
20910,counter,0.000000,0.073022,0.000
20940,counter,0.073022,0.103270,3.536
20970,counter,0.073022,0.103270,3.559
