pictures 48 width 384 height 176
0 0 poet catches roe 0 3 6
0 1 clerk loses salmon 1 6 0
6 0 poet loses roe 2 1 0
12 1 clerk catches roe 1 9 0
18 0 poet catches salmon 2 3 0
24 1 clerk loses roe 3 6 0
30 0 poet loses salmon 0 1 0
36 1 clerk catches salmon 3 9 0
42 0 poet catches roe 0 3 0
