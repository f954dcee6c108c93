part,inspector,trial,reading
1,Ana,1,25.012
1,Ana,2,25.014
1,Ana,3,25.010
1,Ben,1,25.017
1,Ben,2,25.019
1,Ben,3,25.017
1,Chloe,1,25.014
1,Chloe,2,25.006
1,Chloe,3,25.009
2,Ana,1,24.966
2,Ana,2,24.965
2,Ana,3,24.967
2,Ben,1,24.973
2,Ben,2,24.973
2,Ben,3,24.974
2,Chloe,1,24.973
2,Chloe,2,24.968
2,Chloe,3,24.959
3,Ana,1,25.042
3,Ana,2,25.039
3,Ana,3,25.039
3,Ben,1,25.050
3,Ben,2,25.044
3,Ben,3,25.038
3,Chloe,1,25.039
3,Chloe,2,25.037
3,Chloe,3,25.034
4,Ana,1,24.987
4,Ana,2,24.988
4,Ana,3,24.990
4,Ben,1,25.027
4,Ben,2,25.028
4,Ben,3,25.034
4,Chloe,1,24.984
4,Chloe,2,24.984
4,Chloe,3,24.986
5,Ana,1,25.070
5,Ana,2,25.064
5,Ana,3,25.071
5,Ben,1,25.065
5,Ben,2,25.066
5,Ben,3,25.070
5,Chloe,1,25.060
5,Chloe,2,25.061
5,Chloe,3,25.065
6,Ana,1,24.954
6,Ana,2,24.951
6,Ana,3,24.950
6,Ben,1,24.960
6,Ben,2,24.956
6,Ben,3,24.954
6,Chloe,1,24.952
6,Chloe,2,24.945
6,Chloe,3,24.949
7,Ana,1,25.022
7,Ana,2,25.020
7,Ana,3,25.018
7,Ben,1,25.025
7,Ben,2,25.022
7,Ben,3,25.022
7,Chloe,1,25.013
7,Chloe,2,25.022
7,Chloe,3,25.015
8,Ana,1,24.982
8,Ana,2,24.979
8,Ana,3,24.977
8,Ben,1,24.984
8,Ben,2,24.983
8,Ben,3,24.982
8,Chloe,1,24.950
8,Chloe,2,24.997
8,Chloe,3,24.978
9,Ana,1,25.051
9,Ana,2,25.052
9,Ana,3,25.054
9,Ben,1,25.054
9,Ben,2,25.060
9,Ben,3,25.048
9,Chloe,1,25.045
9,Chloe,2,25.037
9,Chloe,3,25.049
10,Ana,1,25.001
10,Ana,2,25.007
10,Ana,3,25.000
10,Ben,1,24.998
10,Ben,2,25.009
10,Ben,3,25.000
10,Chloe,1,24.994
10,Chloe,2,24.997
10,Chloe,3,25.000
