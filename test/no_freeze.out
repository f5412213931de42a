THE FORTUNE TELLER'S FREEZE
A Sibyl-79 at 1 MHz, with 36,000 bytes of string space.
2,500 cards, 3 visitors, seed 1979.

Visitor 3:
  SIT, MABEL. MIND THE CAT.
  YOU STILL OWE THE VELVET BELL A LETTER.
  TRUST THE SOUR MAP, NOT THE WAX SAILOR.
  WHILE YOU SLEEP, THE WINTER MOTH WILL
  LEAVE YOU A SMALL, HAUNTED FORTUNE.
  GO NOW, MABEL, AND AVOID SOUP.

                               old search  back-links
Fortunes told                           3           3
Collections                             1           2
Longest pause, in cycles      180,153,828     695,675
  by the clock                  3 min 0 s      695 ms
  descriptors read              5,609,223       1,792
  bytes moved                      22,957      21,971
Average pause, in cycles      180,153,828     552,515
All pauses, in cycles         180,153,828   1,105,030
  by the clock                  3 min 0 s       1.1 s
Other string work, in cycles    1,937,436   2,181,924
Live strings at the end             2,502       2,502
  bytes of text                    25,673      25,673
  bytes of links                        0       5,004
  bytes to spare                   10,327       5,323

Why it freezes: to find each next string to move, the old collector reads all
2,503 descriptors. In its longest pause, it did that 2,241 times.
Twice the strings would mean twice the searches, each twice as long.

The cure: two bytes after each string name its descriptor, or mark it as dead,
so one sweep from the top finds every string without a search.
The price is 5,004 bytes of live links, and a space that fills sooner.

Both machines told the same 3 fortunes.
Checked: every live string is intact, and every back-link leads to its owner.
