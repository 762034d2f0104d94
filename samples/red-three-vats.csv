roll,yards,X,Y,Z
V1-01,52.5,21.037,12.715,5.515
V1-01,52.5,21.292,12.892,5.621
V1-01,52.5,21.219,12.835,5.529
V1-02,64,20.203,12.165,5.332
V1-02,64,20.303,12.226,5.375
V1-02,64,20.304,12.249,5.400
V1-03,55,20.166,12.052,5.015
V1-03,55,20.214,12.068,4.996
V1-03,55,20.253,12.102,5.021
V1-04,64.5,20.362,12.101,4.862
V1-04,64.5,20.392,12.121,4.886
V1-04,64.5,20.412,12.127,4.889
V1-05,93,21.588,12.801,5.408
V1-05,93,21.607,12.812,5.383
V1-05,93,21.517,12.738,5.360
V1-06,96,21.313,12.856,5.274
V1-06,96,21.155,12.759,5.251
V1-06,96,21.189,12.763,5.201
V1-07,48.5,20.967,12.393,5.229
V1-07,48.5,21.004,12.408,5.242
V1-07,48.5,21.019,12.407,5.257
V1-08,59.5,21.781,13.020,5.755
V1-08,59.5,21.705,12.944,5.724
V1-08,59.5,21.875,13.076,5.803
V1-09,46,20.313,12.061,4.823
V1-09,46,20.416,12.129,4.899
V1-09,46,20.304,12.049,4.865
V1-10,93.5,21.470,12.957,5.388
V1-10,93.5,21.595,13.051,5.452
V1-10,93.5,21.603,13.056,5.468
V1-11,69,21.588,12.888,5.325
V1-11,69,21.537,12.828,5.294
V1-11,69,21.392,12.750,5.289
V1-12,97.5,20.607,12.327,5.131
V1-12,97.5,20.673,12.369,5.184
V1-12,97.5,20.739,12.427,5.208
V1-13,77.5,20.176,12.088,5.203
V1-13,77.5,20.073,12.001,5.143
V1-13,77.5,20.128,12.048,5.179
V1-14,88,20.545,12.249,5.126
V1-14,88,20.513,12.231,5.131
V1-14,88,20.631,12.287,5.164
V1-15,85,21.190,12.838,5.450
V1-15,85,21.133,12.774,5.445
V1-15,85,21.136,12.807,5.467
V1-16,90,20.326,12.039,5.004
V1-16,90,21.177,12.642,5.343
V1-16,90,21.850,13.114,5.629
V1-17,111,20.282,12.112,4.990
V1-17,111,20.386,12.174,5.041
V1-17,111,20.263,12.086,4.978
V1-18,62.5,21.109,12.676,5.393
V1-18,62.5,21.078,12.671,5.413
V1-18,62.5,21.153,12.710,5.402
V1-19,110,20.897,12.537,5.225
V1-19,110,20.819,12.502,5.236
V1-19,110,20.910,12.571,5.207
V1-20,49,21.444,12.712,5.338
V1-20,49,21.364,12.655,5.284
V1-20,49,21.338,12.636,5.303
V2-01,76.5,21.954,13.545,5.532
V2-01,76.5,22.023,13.611,5.575
V2-01,76.5,22.053,13.640,5.596
V2-02,96.5,21.469,12.940,5.243
V2-02,96.5,21.529,12.975,5.229
V2-02,96.5,21.369,12.876,5.178
V2-03,110,21.773,13.370,5.599
V2-03,110,21.617,13.257,5.503
V2-03,110,21.793,13.384,5.602
V2-04,100.5,20.882,12.674,4.987
V2-04,100.5,20.871,12.671,5.023
V2-04,100.5,20.856,12.674,5.020
V2-05,100.5,21.762,13.352,5.490
V2-05,100.5,21.917,13.436,5.518
V2-05,100.5,21.954,13.457,5.551
V2-06,97,21.163,12.914,5.062
V2-06,97,21.091,12.862,5.037
V2-06,97,21.098,12.856,5.007
V2-07,110,21.928,13.360,5.657
V2-07,110,21.960,13.358,5.693
V2-07,110,21.940,13.342,5.655
V2-08,85,21.612,12.863,4.978
V2-08,85,21.506,12.786,4.971
V2-08,85,21.587,12.859,4.968
V2-09,56.5,20.947,12.947,5.259
V2-09,56.5,20.917,12.952,5.250
V2-09,56.5,20.954,12.974,5.249
V2-10,59.5,21.823,13.331,5.465
V2-10,59.5,21.998,13.480,5.578
V2-10,59.5,21.780,13.325,5.491
V2-11,71,21.813,13.248,5.369
V2-11,71,21.809,13.232,5.369
V2-11,71,21.922,13.317,5.407
V2-12,82.5,21.609,13.067,5.443
V2-12,82.5,21.565,13.038,5.448
V2-12,82.5,21.488,12.978,5.387
V2-13,54.5,20.523,12.706,4.933
V2-13,54.5,20.409,12.645,4.891
V2-13,54.5,20.425,12.621,4.865
V2-14,68,21.295,12.982,5.384
V2-14,68,21.118,12.868,5.307
V2-14,68,21.133,12.871,5.336
V2-15,87,21.202,13.088,5.085
V2-15,87,21.262,13.152,5.128
V2-15,87,21.187,13.073,5.064
V2-16,72.5,20.603,12.403,4.964
V2-16,72.5,20.605,12.403,4.922
V2-16,72.5,20.710,12.481,5.012
V2-17,52,21.378,13.097,5.182
V2-17,52,21.345,13.058,5.114
V2-17,52,21.233,12.989,5.090
V2-18,70.5,21.312,12.928,5.391
V2-18,70.5,21.322,12.924,5.397
V2-18,70.5,21.419,13.005,5.429
V2-19,108,21.083,12.816,5.198
V2-19,108,21.198,12.918,5.242
V2-19,108,21.268,12.951,5.240
V2-20,49.5,20.930,12.624,4.925
V2-20,49.5,20.951,12.644,4.962
V2-20,49.5,20.985,12.670,4.983
V3-01,91.5,20.487,12.017,5.350
V3-01,91.5,20.406,11.970,5.297
V3-01,91.5,20.324,11.911,5.262
V3-02,59,20.584,11.968,5.245
V3-02,59,20.449,11.912,5.224
V3-02,59,20.531,11.947,5.237
V3-03,113,20.722,12.134,5.218
V3-03,113,20.675,12.094,5.188
V3-03,113,20.647,12.092,5.159
V3-04,114,21.341,12.636,5.578
V3-04,114,21.326,12.623,5.611
V3-04,114,21.397,12.649,5.616
V3-05,95,21.860,12.628,5.733
V3-05,95,22.592,13.143,6.042
V3-05,95,23.331,13.682,6.333
V3-06,62,20.103,11.896,5.064
V3-06,62,20.103,11.918,5.099
V3-06,62,20.170,11.947,5.108
V3-07,98.5,20.884,12.166,5.380
V3-07,98.5,20.854,12.147,5.350
V3-07,98.5,20.868,12.159,5.356
V3-08,65.5,20.757,12.034,5.283
V3-08,65.5,20.722,12.002,5.276
V3-08,65.5,20.786,12.055,5.297
V3-09,75.5,20.134,11.838,5.141
V3-09,75.5,20.156,11.847,5.123
V3-09,75.5,20.042,11.758,5.109
V3-10,62.5,20.416,11.985,5.288
V3-10,62.5,20.452,12.021,5.284
V3-10,62.5,20.462,12.032,5.308
V3-11,74.5,20.389,11.870,5.223
V3-11,74.5,20.372,11.861,5.219
V3-11,74.5,20.441,11.901,5.268
V3-12,114.5,20.275,11.909,5.346
V3-12,114.5,20.292,11.926,5.371
V3-12,114.5,20.345,11.985,5.368
V3-13,87.5,20.827,12.249,5.261
V3-13,87.5,20.626,12.094,5.136
V3-13,87.5,20.773,12.193,5.238
V3-14,108,21.012,12.422,5.442
V3-14,108,21.061,12.448,5.504
V3-14,108,21.139,12.502,5.502
V3-15,70,20.847,12.249,5.433
V3-15,70,21.598,12.796,5.736
V3-15,70,22.178,13.209,6.022
V3-16,89,20.219,11.769,5.135
V3-16,89,20.148,11.722,5.104
V3-16,89,20.158,11.729,5.116
V3-17,64,20.237,11.849,4.994
V3-17,64,20.278,11.857,4.992
V3-17,64,20.399,11.950,5.047
V3-18,71.5,20.637,12.213,5.556
V3-18,71.5,20.606,12.199,5.547
V3-18,71.5,20.602,12.206,5.582
V3-19,52.5,20.750,12.260,5.378
V3-19,52.5,20.737,12.217,5.361
V3-19,52.5,20.825,12.281,5.407
V3-20,91,20.742,12.055,5.182
V3-20,91,20.943,12.192,5.268
V3-20,91,20.820,12.109,5.216
