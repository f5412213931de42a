THE FORTUNE TELLER'S FREEZE
A Sibyl-79 at 1 MHz, with 16 bytes of string space.
Running tight.bas, with 2 variables.

      . . . back-links: frozen for < 1 ms in line 30 . . .
      . . . back-links: out of string space in line 30 . . .
  OXEN
      . . . old search: frozen for < 1 ms in line 50 . . .
      . . . old search: 7 bytes free . . .
String space at line 60 (old search):
  $0014  "HERON"  A$ at $0000
  $0010  "OXEN"  B$ at $0003
  $0009  7 bytes free
String space at line 60 (back-links):
  $0012  "HERON"  00 00  A$ at $0000
  $000D  "EEL"  03 00  B$ at $0003
  $0009  "OX"  02 FF  dead
  $0009  0 bytes free

                              old search  back-links
Lines printed                          1           0
Collections                            1           1
Longest pause, in cycles             722         351
  by the clock                    < 1 ms      < 1 ms
  descriptors read                     9           3
  bytes moved                          4           0
Average pause, in cycles             722         351
All pauses, in cycles                722         351
  by the clock                    < 1 ms      < 1 ms
Other string work, in cycles       1,224       1,304
Live strings at the end                2           2
  bytes of text                        9           8
  bytes of links                       0           4
  bytes to spare                       7           4

?OUT OF STRING SPACE (back-links) in line 30.
That machine stopped there, so its figures cover only part of the session.
Checked: every live string is intact, and every back-link leads to its owner.
