10 FOR I = 1 TO 3
20 DIM A$(1)
30 A$(1) = A$(1) + "HA"
40 PRINT A$(1)
50 NEXT
