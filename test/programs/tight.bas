10 A$ = "HERON"
20 B$ = "EEL"
30 B$ = "OX" + "EN"
40 PRINT B$
50 FRE
60 DUMP
