10 PRINT "A"
