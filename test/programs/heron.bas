10 REM EACH + LEAVES GARBAGE
20 LET A$ = "IDLE " + "HERON"
30 B$ = "EEL"
40 B$ = B$ + "S"
50 PRINT A$
60 DUMP
70 FRE
80 DUMP
