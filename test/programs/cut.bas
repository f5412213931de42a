10 A$ = "IDLE HERON"
20 B$ = "EEL"
30 CUT A$, 4
40 PRINT A$
50 DUMP
60 FRE
70 DUMP
