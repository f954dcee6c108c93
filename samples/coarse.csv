part,inspector,trial,reading
1,Ana,1,25.0
1,Ana,2,25.0
1,Ana,3,25.0
1,Ben,1,25.0
1,Ben,2,25.0
1,Ben,3,25.0
1,Chloe,1,25.0
1,Chloe,2,25.0
1,Chloe,3,25.0
2,Ana,1,25.0
2,Ana,2,25.0
2,Ana,3,25.0
2,Ben,1,25.0
2,Ben,2,25.0
2,Ben,3,25.0
2,Chloe,1,25.0
2,Chloe,2,25.0
2,Chloe,3,25.0
3,Ana,1,25.0
3,Ana,2,25.0
3,Ana,3,25.0
3,Ben,1,25.0
3,Ben,2,25.0
3,Ben,3,25.1
3,Chloe,1,25.0
3,Chloe,2,25.0
3,Chloe,3,25.0
4,Ana,1,25.0
4,Ana,2,25.0
4,Ana,3,25.0
4,Ben,1,25.0
4,Ben,2,25.0
4,Ben,3,25.0
4,Chloe,1,25.0
4,Chloe,2,25.0
4,Chloe,3,25.0
5,Ana,1,25.1
5,Ana,2,25.1
5,Ana,3,25.1
5,Ben,1,25.1
5,Ben,2,25.1
5,Ben,3,25.1
5,Chloe,1,25.1
5,Chloe,2,25.1
5,Chloe,3,25.1
