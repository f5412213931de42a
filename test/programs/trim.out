THE FORTUNE TELLER'S FREEZE
A Sibyl-79 at 1 MHz, with 20 bytes of string space.
Running trim.bas, with 2 variables.

String space at line 50 (old search):
  $001C  1 byte of garbage
  $0018  "HERO"  A$ at $0000
  $0016  2 bytes of garbage
  $0012  "ANCH"  B$ at $0003
  $0009  9 bytes free
String space at line 50 (back-links):
  $001C  1 byte of garbage
  $0016  "HERO"  00 00  A$ at $0000
  $0014  ""  00 FF  dead
  $000E  "ANCH"  03 00  B$ at $0003
  $0009  5 bytes free
      . . . old search: frozen for < 1 ms in line 60 . . .
      . . . old search: 12 bytes free . . .
      . . . back-links: frozen for < 1 ms in line 60 . . .
      . . . back-links: 8 bytes free . . .
String space at line 70 (old search):
  $0019  "HERO"  A$ at $0000
  $0015  "ANCH"  B$ at $0003
  $0009  12 bytes free
String space at line 70 (back-links):
  $0017  "HERO"  00 00  A$ at $0000
  $0011  "ANCH"  03 00  B$ at $0003
  $0009  8 bytes free

                              old search  back-links
Lines printed                          0           0
Collections                            1           1
Longest pause, in cycles             856         696
  by the clock                    < 1 ms      < 1 ms
  descriptors read                     9           2
  bytes moved                          8          12
Average pause, in cycles             856         696
All pauses, in cycles                856         696
  by the clock                    < 1 ms      < 1 ms
Other string work, in cycles       1,176       1,368
Live strings at the end                2           2
  bytes of text                        8           8
  bytes of links                       0           4
  bytes to spare                      12           8

Checked: every live string is intact, and every back-link leads to its owner.
