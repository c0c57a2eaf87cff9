offset,density
1,1.4
3,1.5
7,1.7
