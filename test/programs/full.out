THE FORTUNE TELLER'S FREEZE
A Sibyl-79 at 1 MHz, with 24 bytes of string space.
Running full.bas, with 3 variables.

String space at line 40 (old search):
  $0018  12 bytes of garbage
  $0015  "THE"  A$ at $0000
  $0010  "HERON"  B$ at $0003
  $000C  4 bytes free
String space at line 40 (back-links):
  $0018  "ILDED DOOR"  0A FF  dead
  $0013  "THE"  00 00  A$ at $0000
  $000C  "HERON"  03 00  B$ at $0003
  $000C  0 bytes free
      . . . old search: frozen for < 1 ms in line 50 . . .
      . . . back-links: frozen for < 1 ms in line 50 . . .
  THE
String space at line 70 (old search):
  $0021  "THE"  A$ at $0000
  $001C  "HERON"  B$ at $0003
  $0013  "PAPER EEL"  C$ at $0006
  $000C  7 bytes free
String space at line 70 (back-links):
  $001F  "THE"  00 00  A$ at $0000
  $0018  "HERON"  03 00  B$ at $0003
  $000D  "PAPER EEL"  06 00  C$ at $0006
  $000C  1 byte free

                              old search  back-links
Lines printed                          1           1
Collections                            1           1
Longest pause, in cycles             952         651
  by the clock                    < 1 ms      < 1 ms
  descriptors read                    12           2
  bytes moved                          8          12
Average pause, in cycles             952         651
All pauses, in cycles                952         651
  by the clock                    < 1 ms      < 1 ms
Other string work, in cycles       1,464       1,656
Live strings at the end                3           3
  bytes of text                       17          17
  bytes of links                       0           6
  bytes to spare                       7           1

Both machines printed the same 1 line.
Checked: every live string is intact, and every back-link leads to its owner.
