pictures 144 width 576 height 176
0 0 clerk hurries roe 0 15 0
0 1 diva hurries salmon 3 5 6
0 2 intern loses octopus 3 1 0
6 1 diva loses salmon 3 6 0
12 0 clerk loses roe 0 16 0
12 2 intern catches salmon 3 2 0
18 1 diva catches roe 3 8 0
24 0 clerk catches octopus 0 18 0
24 2 intern hurries salmon 2 0 0
30 1 diva hurries roe 2 5 0
36 0 clerk hurries octopus 2 15 0
36 2 intern hurries salmon 2 0 0
42 1 diva hurries roe 2 5 0
48 0 clerk hurries octopus 2 15 0
48 2 intern loses salmon 2 1 0
54 1 diva loses roe 2 6 0
60 0 clerk loses octopus 2 16 0
60 2 intern catches roe 2 2 0
66 1 diva catches octopus 2 9 0
72 0 clerk catches salmon 2 17 0
72 2 intern hurries roe 1 0 0
78 1 diva hurries octopus 0 5 0
84 0 clerk hurries salmon 1 15 0
84 2 intern hurries roe 1 0 0
90 1 diva hurries octopus 0 5 0
96 0 clerk hurries salmon 1 15 0
96 2 intern loses roe 1 1 0
102 1 diva loses octopus 0 6 0
108 0 clerk loses salmon 1 16 0
108 2 intern catches octopus 1 3 0
114 1 diva catches salmon 0 8 0
120 0 clerk catches roe 1 17 0
120 2 intern hurries octopus 3 0 0
126 1 diva hurries salmon 3 5 0
132 0 clerk hurries roe 0 15 0
132 2 intern hurries octopus 3 0 0
138 1 diva hurries salmon 3 5 0
