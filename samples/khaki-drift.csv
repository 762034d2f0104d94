roll,yards,X,Y,Z
K01,75.5,29.536,30.327,20.559
K01,75.5,29.577,30.355,20.630
K02,99.5,29.798,30.584,20.892
K02,99.5,29.875,30.668,20.973
K03,49,30.025,30.812,21.193
K03,49,30.098,30.898,21.170
K04,98,30.150,30.956,21.257
K04,98,30.103,30.943,21.237
K05,51.5,30.382,31.220,21.419
K05,51.5,30.430,31.290,21.458
K06,50,30.566,31.407,21.645
K06,50,30.686,31.547,21.721
K07,71.5,30.880,31.736,21.935
K07,71.5,30.718,31.578,21.735
K08,82.5,30.732,31.582,21.967
K08,82.5,30.964,31.825,22.181
K09,85,31.071,31.940,22.236
K09,85,31.040,31.914,22.231
K10,79,31.164,32.025,22.245
K10,79,31.109,31.961,22.215
K11,108.5,31.635,32.494,22.643
K11,108.5,31.645,32.526,22.621
K12,50.5,31.638,32.511,22.732
K12,50.5,31.630,32.519,22.727
K13,79,31.900,32.796,22.983
K13,79,31.708,32.581,22.831
K14,105,32.062,32.960,23.408
K14,105,32.069,32.957,23.421
K15,72.5,32.291,33.185,23.415
K15,72.5,32.105,33.027,23.302
K16,77.5,32.513,33.363,23.585
K16,77.5,32.590,33.457,23.655
K17,93.5,32.654,33.570,23.823
K17,93.5,32.765,33.664,23.882
K18,87,32.704,33.598,23.956
K18,87,32.698,33.602,23.967
K19,105,33.101,34.021,24.217
K19,105,32.954,33.908,24.056
K20,59,33.175,34.146,24.346
K20,59,33.306,34.242,24.504
K21,62.5,33.354,34.296,24.479
K21,62.5,33.435,34.367,24.488
K22,83,33.497,34.437,24.835
K22,83,33.456,34.389,24.738
K23,55.5,33.935,34.875,25.123
K23,55.5,33.797,34.743,25.005
K24,94.5,34.180,35.145,25.343
K24,94.5,34.223,35.192,25.373
