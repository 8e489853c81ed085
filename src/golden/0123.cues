pictures 192 width 768 height 176
0 0 poet hurries salmon 0 0 6
0 1 clerk hurries mackerel 0 5 0
0 2 diva hurries roe 0 10 6
0 3 coach loses omelette 0 16 0
6 0 poet hurries salmon 0 0 0
6 2 diva loses roe 0 11 0
12 1 clerk loses mackerel 0 6 0
12 3 coach catches roe 0 19 0
18 0 poet loses salmon 0 1 0
18 2 diva catches mackerel 0 13 0
24 1 clerk catches salmon 0 7 0
24 3 coach hurries roe 1 15 0
30 0 poet catches omelette 0 4 0
30 2 diva hurries mackerel 1 10 0
36 1 clerk hurries salmon 1 5 0
36 3 coach hurries roe 1 15 0
42 0 poet hurries omelette 1 0 0
42 2 diva hurries mackerel 1 10 0
48 1 clerk hurries salmon 1 5 0
48 3 coach loses roe 1 16 0
54 0 poet hurries omelette 1 0 0
54 2 diva loses mackerel 1 11 0
60 1 clerk loses salmon 1 6 0
60 3 coach catches mackerel 1 19 0
66 0 poet loses omelette 1 1 0
66 2 diva catches salmon 1 13 0
72 1 clerk catches omelette 1 7 0
72 3 coach hurries mackerel 2 15 0
78 0 poet catches roe 1 4 0
78 2 diva hurries salmon 2 10 0
84 1 clerk hurries omelette 2 5 0
84 3 coach hurries mackerel 2 15 0
90 0 poet hurries roe 2 0 0
90 2 diva hurries salmon 2 10 0
96 1 clerk hurries omelette 2 5 0
96 3 coach loses mackerel 2 16 0
102 0 poet hurries roe 2 0 0
102 2 diva loses salmon 2 11 0
108 1 clerk loses omelette 2 6 0
108 3 coach catches salmon 2 19 0
114 0 poet loses roe 2 1 0
114 2 diva catches omelette 2 13 0
120 1 clerk catches roe 2 7 0
120 3 coach hurries salmon 3 15 0
126 0 poet catches mackerel 2 4 0
126 2 diva hurries omelette 3 10 0
132 1 clerk hurries roe 3 5 0
132 3 coach hurries salmon 3 15 0
138 0 poet hurries mackerel 3 0 0
138 2 diva hurries omelette 3 10 0
144 1 clerk hurries roe 3 5 0
144 3 coach loses salmon 3 16 0
150 0 poet hurries mackerel 3 0 0
150 2 diva loses omelette 3 11 0
156 1 clerk loses roe 3 6 0
156 3 coach catches omelette 3 19 0
162 0 poet loses mackerel 3 1 0
162 2 diva catches roe 3 13 0
168 1 clerk catches mackerel 3 7 0
168 3 coach hurries omelette 0 15 0
174 0 poet catches salmon 3 4 0
174 2 diva hurries roe 0 10 0
180 1 clerk hurries mackerel 0 5 0
180 3 coach hurries omelette 0 15 0
186 0 poet hurries salmon 0 0 0
186 2 diva hurries roe 0 10 0
