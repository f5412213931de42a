5 B$="-"

10 DIMA$(99)
20 FORI=98TO99
30 A$(I)="AB"
40 FOR J = 1 TO 1
50 A$(I)=A$(I)+B$+E$+A$( I )
60 NEXT
70 PRINTA$(I)
80 NEXT I
90 A$=A$(99)
100 B$=""
110 PRINT B$
120 DUMP
