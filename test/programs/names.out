THE FORTUNE TELLER'S FREEZE
A Sibyl-79 at 1 MHz, with 40,960 bytes of string space.
Running names.bas, with 1,001 variables.

      . . . old search: frozen for 32.3 s in line 90 . . .
      . . . old search: 33,950 bytes free . . .
      . . . back-links: frozen for 426 ms in line 90 . . .
      . . . back-links: 31,950 bytes free . . .
  WENDELL PICKERING
  WENDELL!

                              old search  back-links
Lines printed                          2           2
Collections                            1           1
Longest pause, in cycles      32,338,404     426,190
  by the clock                    32.3 s      426 ms
  descriptors read             1,003,002       1,000
  bytes moved                      7,010       9,010
Average pause, in cycles      32,338,404     426,190
All pauses, in cycles         32,338,404     426,190
  by the clock                    32.3 s      426 ms
Other string work, in cycles   1,400,240   1,592,240
Live strings at the end            1,001       1,001
  bytes of text                    7,018       7,018
  bytes of links                       0       2,002
  bytes to spare                  33,942      31,940

Both machines printed the same 2 lines.
Checked: every live string is intact, and every back-link leads to its owner.
