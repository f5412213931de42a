10 DIM N$(999)
20 FOR I = 0 TO 999
30 N$(I) = "WENDELL " + "PICKERING"
40 NEXT
50 FOR I = 1 TO 999
60 CUT N$(I), 12
70 CUT N$(I), 7
80 NEXT
90 FRE
100 G$ = N$(999) + "!"
110 PRINT N$(0)
120 PRINT G$
