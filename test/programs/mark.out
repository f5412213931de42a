THE FORTUNE TELLER'S FREEZE
A Sibyl-79 at 1 MHz, with 40,960 bytes of string space.
Running mark.bas, with 0 variables.

  A

                              old search  back-links
Lines printed                          1           1
Collections                            0           0
Longest pause, in cycles               0           0
  by the clock                      0 ms        0 ms
  descriptors read                     0           0
  bytes moved                          0           0
Average pause, in cycles               -           -
All pauses, in cycles                  0           0
  by the clock                      0 ms        0 ms
Other string work, in cycles           0           0
Live strings at the end                0           0
  bytes of text                        0           0
  bytes of links                       0           0
  bytes to spare                  40,960      40,960

Both machines printed the same 1 line.
Checked: every live string is intact, and every back-link leads to its owner.
