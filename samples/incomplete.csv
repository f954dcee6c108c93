part,inspector,trial,reading
1,Ana,1,25.013
1,Ana,2,25.016
1,Ana,3,25.010
1,Ben,1,25.020
1,Ben,2,25.016
1,Ben,3,25.020
1,Chloe,1,25.006
1,Chloe,2,25.010
1,Chloe,3,25.003
2,Ana,1,24.966
2,Ana,2,24.968
2,Ana,3,24.970
2,Chloe,1,24.962
2,Chloe,2,24.969
2,Chloe,3,24.967
3,Ana,1,25.036
3,Ana,2,25.043
3,Ana,3,25.037
3,Ben,1,25.042
3,Ben,2,25.041
3,Ben,3,25.044
3,Chloe,1,25.046
3,Chloe,2,25.039
3,Chloe,3,25.038
4,Ana,1,24.999
4,Ana,2,24.988
4,Ana,3,24.989
4,Ben,1,24.993
4,Ben,2,24.995
4,Ben,3,24.993
4,Chloe,1,24.992
4,Chloe,2,24.986
