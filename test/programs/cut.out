THE FORTUNE TELLER'S FREEZE
A Sibyl-79 at 1 MHz, with 32 bytes of string space.
Running cut.bas, with 2 variables.

  IDLE
String space at line 50 (old search):
  $0023  6 bytes of garbage
  $001F  "IDLE"  A$ at $0000
  $001C  "EEL"  B$ at $0003
  $0009  19 bytes free
String space at line 50 (back-links):
  $0023  "ERON"  04 FF  dead
  $001D  "IDLE"  00 00  A$ at $0000
  $0018  "EEL"  03 00  B$ at $0003
  $0009  15 bytes free
      . . . old search: frozen for < 1 ms in line 60 . . .
      . . . old search: 25 bytes free . . .
      . . . back-links: frozen for < 1 ms in line 60 . . .
      . . . back-links: 21 bytes free . . .
String space at line 70 (old search):
  $0025  "IDLE"  A$ at $0000
  $0022  "EEL"  B$ at $0003
  $0009  25 bytes free
String space at line 70 (back-links):
  $0023  "IDLE"  00 00  A$ at $0000
  $001E  "EEL"  03 00  B$ at $0003
  $0009  21 bytes free

                              old search  back-links
Lines printed                          1           1
Collections                            1           1
Longest pause, in cycles             840         635
  by the clock                    < 1 ms      < 1 ms
  descriptors read                     9           2
  bytes moved                          7          11
Average pause, in cycles             840         635
All pauses, in cycles                840         635
  by the clock                    < 1 ms      < 1 ms
Other string work, in cycles         958       1,102
Live strings at the end                2           2
  bytes of text                        7           7
  bytes of links                       0           4
  bytes to spare                      25          21

Both machines printed the same 1 line.
Checked: every live string is intact, and every back-link leads to its owner.
