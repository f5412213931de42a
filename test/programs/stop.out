THE FORTUNE TELLER'S FREEZE
A Sibyl-79 at 1 MHz, with 20 bytes of string space.
Running stop.bas, with 2 variables.

      . . . back-links: frozen for < 1 ms in line 20 . . .
      . . . back-links: out of string space in line 20 . . .
  WINTER
String space at line 50 (old search):
  $0016  7 bytes of garbage
  $0010  "WINTER"  A$ at $0000
  $000B  "HERON"  B$ at $0003
  $0009  2 bytes free
String space at line 50 (back-links):
  $000E  "WINTER ANCHOR"  00 00  A$ at $0000
  $0009  5 bytes free

                              old search  back-links
Lines printed                          1           0
Collections                            0           1
Longest pause, in cycles               0         197
  by the clock                      0 ms      < 1 ms
  descriptors read                     0           1
  bytes moved                          0           0
Average pause, in cycles               -         197
All pauses, in cycles                  0         197
  by the clock                      0 ms      < 1 ms
Other string work, in cycles       1,038         756
Live strings at the end                2           1
  bytes of text                       11          13
  bytes of links                       0           2
  bytes to spare                       9           5

?OUT OF STRING SPACE (back-links) in line 20.
That machine stopped there, so its figures cover only part of the session.
Checked: every live string is intact, and every back-link leads to its owner.
