10 FOR I = 1 TO 17
20 A$ = A$ + "FIFTEEN LETTERS"
30 NEXT
40 PRINT "255 FIT"
1000 A$ = A$ + "!"
1010 PRINT "NEVER"
1020 DUMP
