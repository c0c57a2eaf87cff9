offset,density
1,2.1
5,2.2
