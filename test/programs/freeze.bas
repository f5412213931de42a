10 DIM A$(1999)
20 FOR I = 0 TO 1999
30 A$(I) = "GILDED " + "DOOR"
40 NEXT I
50 PRINT "WAIT FOR IT"
60 FRE
70 FRE
80 PRINT A$(1999)
