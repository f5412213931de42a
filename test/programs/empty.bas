10 REM NOTHING
