pictures 48 width 384 height 176
0 0 poet catches omelette 3 3 6
0 1 diva loses mackerel 1 11 0
6 0 poet loses omelette 1 1 0
12 1 diva catches omelette 1 12 0
18 0 poet catches mackerel 1 3 0
24 1 diva loses omelette 3 11 0
30 0 poet loses mackerel 3 1 0
36 1 diva catches mackerel 3 12 0
42 0 poet catches omelette 3 3 0
