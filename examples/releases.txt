# Six years of an appliance's releases, oldest first.
1.0  reads 1      writes 1
1.1  reads 1      writes 1
2.0  reads 1 2    writes 1 2
2.1  reads 1 2    writes 2
3.0  reads 2 3    writes 2 3
3.1  reads 2 3    writes 3
4.0  reads 3 4    writes 3 4
5.0  reads 3 4    writes 4
