roll,yards,X,Y,Z
N01,75,4.082,4.092,9.619
N01,75,4.072,4.085,9.647
N01,75,4.106,4.120,9.678
N02,106,4.159,4.169,9.873
N02,106,4.168,4.177,9.878
N02,106,4.201,4.207,9.946
N03,96,4.650,4.673,10.824
N03,96,4.641,4.670,10.811
N03,96,4.634,4.659,10.806
N04,52.5,4.130,4.138,9.767
N04,52.5,4.113,4.112,9.720
N04,52.5,4.149,4.152,9.787
N05,80,4.712,4.726,11.024
N05,80,4.671,4.685,10.933
N05,80,4.712,4.723,10.989
N06,78.5,4.054,4.047,9.554
N06,78.5,4.023,4.035,9.488
N06,78.5,4.047,4.041,9.521
N07,78,4.532,4.539,10.632
N07,78,4.540,4.554,10.618
N07,78,4.556,4.569,10.697
N08,84.5,4.305,4.320,10.035
N08,84.5,4.587,4.607,10.546
N08,84.5,4.872,4.899,11.057
N09,92.5,3.437,3.423,8.469
N09,92.5,3.428,3.411,8.445
N09,92.5,3.414,3.401,8.411
N10,94.5,4.403,4.421,10.281
N10,94.5,4.418,4.433,10.369
N10,94.5,4.383,4.396,10.307
