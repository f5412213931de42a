10 REM HI20 PRINT "A"