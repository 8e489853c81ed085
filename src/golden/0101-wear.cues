pictures 96 width 768 height 176
0 0 poet loses roe 2 1 6
0 1 clerk catches roe 2 7 0
0 2 poet catches omelette 3 3 6
0 3 clerk loses mackerel 0 6 0
6 0 poet catches salmon 2 3 0
6 2 poet loses omelette 1 1 0
12 1 clerk loses roe 3 6 0
12 3 clerk catches omelette 0 9 0
18 0 poet loses salmon 0 1 0
18 2 poet catches roe 1 4 0
24 1 clerk catches salmon 3 9 0
24 3 clerk loses omelette 2 6 0
30 0 poet catches mackerel 0 2 0
30 2 poet loses roe 2 1 0
36 1 clerk loses salmon 1 6 0
36 3 clerk catches roe 2 7 0
42 0 poet loses mackerel 3 1 0
42 2 poet catches salmon 2 3 0
48 1 clerk catches mackerel 1 8 0
48 3 clerk loses roe 3 6 0
54 0 poet catches omelette 3 3 0
54 2 poet loses salmon 0 1 0
60 1 clerk loses mackerel 0 6 0
60 3 clerk catches salmon 3 9 0
66 0 poet loses omelette 1 1 0
66 2 poet catches mackerel 0 2 0
72 1 clerk catches omelette 0 9 0
72 3 clerk loses salmon 1 6 0
78 0 poet catches roe 1 4 0
78 2 poet loses mackerel 3 1 0
84 1 clerk loses omelette 2 6 0
84 3 clerk catches mackerel 1 8 0
90 0 poet loses roe 2 1 0
90 2 poet catches omelette 3 3 0
