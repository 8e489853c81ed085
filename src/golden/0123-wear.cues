pictures 72 width 768 height 176
0 0 clerk catches prawn 1 4 6
0 1 diva hurries salmon 2 5 0
0 2 intern hurries prawn 0 10 6
0 3 poet loses salmon 0 16 0
6 0 clerk hurries prawn 2 0 0
6 2 intern loses prawn 0 11 0
12 1 diva loses salmon 2 6 0
12 3 poet catches prawn 0 19 0
18 0 clerk loses prawn 2 1 0
18 2 intern catches salmon 0 14 0
24 1 diva catches prawn 2 7 0
24 3 poet hurries prawn 1 15 0
30 0 clerk catches salmon 2 2 0
30 2 intern hurries salmon 3 10 0
36 1 diva hurries prawn 3 5 0
36 3 poet loses prawn 1 16 0
42 0 clerk hurries salmon 1 0 0
42 2 intern loses salmon 3 11 0
48 1 diva loses prawn 3 6 0
48 3 poet catches salmon 1 17 0
54 0 clerk loses salmon 1 1 0
54 2 intern catches prawn 3 13 0
60 1 diva catches salmon 3 8 0
60 3 poet hurries salmon 0 15 0
66 0 clerk catches prawn 1 4 0
66 2 intern hurries prawn 0 10 0
