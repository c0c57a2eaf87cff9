offset,density
0,1.1
4,1.3
8,1.5
