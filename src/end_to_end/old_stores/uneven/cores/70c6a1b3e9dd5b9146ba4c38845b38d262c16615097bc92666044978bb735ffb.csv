offset,density
0.5,1.1
4.25,1.2
8.5,1.3
