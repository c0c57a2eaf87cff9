offset,density
0.5,1.1
8.5,1.2
