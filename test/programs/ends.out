THE FORTUNE TELLER'S FREEZE
A Sibyl-79 at 1 MHz, with 32 bytes of string space.
Running ends.bas, with 3 variables.

  ANCHOR
  
String space at line 100 (old search):
  $0026  "ANCHOR"  A$ at $0003
  $0022  4 bytes of garbage
  $000C  22 bytes free
String space at line 100 (back-links):
  $0024  "ANCHOR"  03 00  A$ at $0003
  $001E  "DOOR"  04 FF  dead
  $000C  18 bytes free

                              old search  back-links
Lines printed                          2           2
Collections                            0           0
Longest pause, in cycles               0           0
  by the clock                      0 ms        0 ms
  descriptors read                     0           0
  bytes moved                          0           0
Average pause, in cycles               -           -
All pauses, in cycles                  0           0
  by the clock                      0 ms        0 ms
Other string work, in cycles       1,910       2,030
Live strings at the end                1           1
  bytes of text                        6           6
  bytes of links                       0           2
  bytes to spare                      26          24

Both machines printed the same 2 lines.
Checked: every live string is intact, and every back-link leads to its owner.
