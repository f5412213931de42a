10 A$ = "HERON"
20 B$ = "ANCHOR"
30 CUT A$, 4
40 CUT B$, 4
50 DUMP
60 FRE
70 DUMP
