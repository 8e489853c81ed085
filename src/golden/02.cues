pictures 48 width 384 height 176
0 0 poet catches salmon 2 3 6
0 1 diva loses roe 0 11 0
6 0 poet loses salmon 0 1 0
12 1 diva catches salmon 0 12 0
18 0 poet catches roe 0 3 0
24 1 diva loses salmon 2 11 0
30 0 poet loses roe 2 1 0
36 1 diva catches roe 2 12 0
42 0 poet catches salmon 2 3 0
