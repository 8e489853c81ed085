pictures 48 width 1920 height 176
0 0 poet catches roe 0 3 6
0 1 clerk loses salmon 1 6 0
0 2 diva loses roe 0 11 6
0 3 coach catches roe 3 18 0
0 4 poet catches salmon 2 3 6
0 5 clerk loses roe 3 6 0
0 6 diva loses salmon 2 11 6
0 7 coach catches salmon 1 18 0
0 8 clerk catches roe 1 9 6
0 9 diva loses salmon 2 11 0
6 0 poet loses roe 2 1 0
6 2 diva catches salmon 0 12 0
6 4 poet loses salmon 0 1 0
6 6 diva catches roe 2 12 0
6 8 clerk loses roe 3 6 0
12 1 clerk catches roe 1 9 0
12 3 coach loses roe 1 16 0
12 5 clerk catches salmon 3 9 0
12 7 coach loses salmon 3 16 0
12 9 diva catches roe 2 12 0
18 0 poet catches salmon 2 3 0
18 2 diva loses salmon 2 11 0
18 4 poet catches roe 0 3 0
18 6 diva loses roe 0 11 0
18 8 clerk catches salmon 3 9 0
24 1 clerk loses roe 3 6 0
24 3 coach catches salmon 1 18 0
24 5 clerk loses salmon 1 6 0
24 7 coach catches roe 3 18 0
24 9 diva loses roe 0 11 0
30 0 poet loses salmon 0 1 0
30 2 diva catches roe 2 12 0
30 4 poet loses roe 2 1 0
30 6 diva catches salmon 0 12 0
30 8 clerk loses salmon 1 6 0
36 1 clerk catches salmon 3 9 0
36 3 coach loses salmon 3 16 0
36 5 clerk catches roe 1 9 0
36 7 coach loses roe 1 16 0
36 9 diva catches salmon 0 12 0
42 0 poet catches roe 0 3 0
42 2 diva loses roe 0 11 0
42 4 poet catches salmon 2 3 0
42 6 diva loses salmon 2 11 0
42 8 clerk catches roe 1 9 0
