THE FORTUNE TELLER'S FREEZE
A Sibyl-79 at 1 MHz, with 24 bytes of string space.
Running again.bas, with 2 variables.

  HA
  HAHA
      . . . back-links: frozen for < 1 ms in line 30 . . .
  HAHAHA

                              old search  back-links
Lines printed                          3           3
Collections                            0           1
Longest pause, in cycles               0         696
  by the clock                      0 ms      < 1 ms
  descriptors read                     0           2
  bytes moved                          0          12
Average pause, in cycles               -         696
All pauses, in cycles                  0         696
  by the clock                      0 ms      < 1 ms
Other string work, in cycles       1,788       2,076
Live strings at the end                1           1
  bytes of text                        6           6
  bytes of links                       0           2
  bytes to spare                      18          16

Both machines printed the same 3 lines.
Checked: every live string is intact, and every back-link leads to its owner.
