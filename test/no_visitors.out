THE FORTUNE TELLER'S FREEZE
A Sibyl-79 at 1 MHz, with 40,960 bytes of string space.
1 card, 0 visitors, seed 1979.

Before the first visitor:
  THE CARDS ARE NAMED. MADAME SIBYL IS IN.

                              old search  back-links
Fortunes told                          0           0
Collections                            0           0
Longest pause, in cycles               0           0
  by the clock                      0 ms        0 ms
  descriptors read                     0           0
  bytes moved                          0           0
Average pause, in cycles               -           -
All pauses, in cycles                  0           0
  by the clock                      0 ms        0 ms
Other string work, in cycles       1,630       1,774
Live strings at the end                2           2
  bytes of text                       49          49
  bytes of links                       0           4
  bytes to spare                  40,911      40,907

The old machine never had to collect. Try more visitors, or less space.

The cure: two bytes after each string name its descriptor, or mark it as dead,
so one sweep from the top finds every string without a search.
The price is 4 bytes of live links, and a space that fills sooner.

Checked: every live string is intact, and every back-link leads to its owner.
