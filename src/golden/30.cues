pictures 168 width 384 height 176
0 0 poet hurries omelette 3 15 6
0 1 clerk loses roe 3 1 0
6 0 poet loses omelette 3 16 0
12 1 clerk catches omelette 3 4 0
18 0 poet catches roe 3 17 0
24 1 clerk hurries omelette 0 0 0
30 0 poet hurries roe 2 15 0
36 1 clerk hurries omelette 0 0 0
42 0 poet hurries roe 2 15 0
48 1 clerk hurries omelette 0 0 0
54 0 poet hurries roe 2 15 0
60 1 clerk hurries omelette 0 0 0
66 0 poet hurries roe 2 15 0
72 1 clerk hurries omelette 0 0 0
78 0 poet hurries roe 2 15 0
84 1 clerk loses omelette 0 1 0
90 0 poet loses roe 2 16 0
96 1 clerk catches roe 0 2 0
102 0 poet catches omelette 2 19 0
108 1 clerk hurries roe 3 0 0
114 0 poet hurries omelette 3 15 0
120 1 clerk hurries roe 3 0 0
126 0 poet hurries omelette 3 15 0
132 1 clerk hurries roe 3 0 0
138 0 poet hurries omelette 3 15 0
144 1 clerk hurries roe 3 0 0
150 0 poet hurries omelette 3 15 0
156 1 clerk hurries roe 3 0 0
162 0 poet hurries omelette 3 15 0
