10 A$ = "WINTER ANCHOR"
20 B$ = "HERON"
30 CUT A$, 6
40 PRINT A$
50 DUMP
