10 A$ = "THE GILDED DOOR"
20 B$ = "HERON"
30 CUT A$, 3
40 DUMP
50 C$ = "PAPER EEL"
60 PRINT A$
70 DUMP
