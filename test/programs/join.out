THE FORTUNE TELLER'S FREEZE
A Sibyl-79 at 1 MHz, with 26 bytes of string space.
Running join.bas, with 103 variables.

  AB-AB
      . . . back-links: frozen for < 1 ms in line 30 . . .
      . . . back-links: frozen for < 1 ms in line 50 . . .
  AB-AB
      . . . old search: frozen for 13 ms in line 90 . . .
      . . . back-links: frozen for < 1 ms in line 90 . . .
  
String space at line 120 (old search):
  $0151  1 byte of garbage
  $014C  "AB-AB"  A$(98) at $0129
  $0147  "AB-AB"  A$(99) at $012C
  $0142  "AB-AB"  A$ at $0132
  $0138  10 bytes free
String space at line 120 (back-links):
  $014F  "-"  01 FF  dead
  $0148  "AB-AB"  29 01  A$(98) at $0129
  $0141  "AB-AB"  2C 01  A$(99) at $012C
  $013A  "AB-AB"  32 01  A$ at $0132
  $0138  2 bytes free

                              old search  back-links
Lines printed                          3           3
Collections                            1           3
Longest pause, in cycles          13,972         623
  by the clock                     13 ms      < 1 ms
  descriptors read                   416           4
  bytes moved                         10           5
Average pause, in cycles          13,972         612
All pauses, in cycles             13,972       1,837
  by the clock                     13 ms        1 ms
Other string work, in cycles       3,730       4,282
Live strings at the end                3           3
  bytes of text                       15          15
  bytes of links                       0           6
  bytes to spare                      11           5

Both machines printed the same 3 lines.
Checked: every live string is intact, and every back-link leads to its owner.
