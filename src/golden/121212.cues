pictures 48 width 1152 height 176
0 0 diva catches prawn 0 8 6
0 1 intern loses roe 1 11 0
0 2 diva loses prawn 3 6 6
0 3 intern catches prawn 1 14 0
0 4 diva catches roe 3 7 6
0 5 intern loses prawn 0 11 0
6 0 diva loses prawn 3 6 0
6 2 diva catches roe 3 7 0
6 4 diva loses roe 0 6 0
12 1 intern catches prawn 1 14 0
12 3 intern loses prawn 0 11 0
12 5 intern catches roe 0 13 0
18 0 diva catches roe 3 7 0
18 2 diva loses roe 0 6 0
18 4 diva catches prawn 0 8 0
24 1 intern loses prawn 0 11 0
24 3 intern catches roe 0 13 0
24 5 intern loses roe 1 11 0
30 0 diva loses roe 0 6 0
30 2 diva catches prawn 0 8 0
30 4 diva loses prawn 3 6 0
36 1 intern catches roe 0 13 0
36 3 intern loses roe 1 11 0
36 5 intern catches prawn 1 14 0
42 0 diva catches prawn 0 8 0
42 2 diva loses prawn 3 6 0
42 4 diva catches roe 3 7 0
