THE FORTUNE TELLER'S FREEZE
A Sibyl-79 at 1 MHz, with 48 bytes of string space.
Running heron.bas, with 2 variables.

  IDLE HERON
String space at line 60 (old search):
  $0034  5 bytes of garbage
  $002A  "IDLE HERON"  A$ at $0000
  $0024  6 bytes of garbage
  $0020  "EELS"  B$ at $0003
  $0009  23 bytes free
String space at line 60 (back-links):
  $0032  "IDLE "  05 FF  dead
  $0026  "IDLE HERON"  00 00  A$ at $0000
  $0021  "EEL"  03 FF  dead
  $001C  "EEL"  03 FF  dead
  $0016  "EELS"  03 00  B$ at $0003
  $0009  13 bytes free
      . . . old search: frozen for < 1 ms in line 70 . . .
      . . . old search: 34 bytes free . . .
      . . . back-links: frozen for < 1 ms in line 70 . . .
      . . . back-links: 30 bytes free . . .
String space at line 80 (old search):
  $002F  "IDLE HERON"  A$ at $0000
  $002B  "EELS"  B$ at $0003
  $0009  34 bytes free
String space at line 80 (back-links):
  $002D  "IDLE HERON"  00 00  A$ at $0000
  $0027  "EELS"  03 00  B$ at $0003
  $0009  30 bytes free

                              old search  back-links
Lines printed                          1           1
Collections                            1           1
Longest pause, in cycles             952         837
  by the clock                    < 1 ms      < 1 ms
  descriptors read                     9           2
  bytes moved                         14          18
Average pause, in cycles             952         837
All pauses, in cycles                952         837
  by the clock                    < 1 ms      < 1 ms
Other string work, in cycles       1,650       1,914
Live strings at the end                2           2
  bytes of text                       14          14
  bytes of links                       0           4
  bytes to spare                      34          30

Both machines printed the same 1 line.
Checked: every live string is intact, and every back-link leads to its owner.
