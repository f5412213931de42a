10 CUT Z$, 3
20 A$ = "ANCHOR"
30 B$ = "DOOR"
40 CUT A$, 6
50 CUTA$,65535
60 CUT B$ , 0
70 CUT B$, 0
80 PRINT A$
90 PRINT B$
100 DUMP
