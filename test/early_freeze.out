THE FORTUNE TELLER'S FREEZE
A Sibyl-79 at 1 MHz, with 40,960 bytes of string space.
2,500 cards, 10 visitors, seed 2.

Visitor 2:
      . . . old search: frozen for 3 min 21 s . . .
  YOU ARE LATE, CLIVE. I KNEW YOU WOULD BE.
  YOUR MOTHER WAS RIGHT ABOUT THE AMBER HARE.
  EVEN NOW THE TIN GOAT IS ON THE STAIRS.
  AT YOUR NEXT WEDDING, THE GLASS TOWER WILL
  OFFER YOU A JOB IN COMPUTING.
  FAREWELL, CLIVE. SAVE YOUR WORK OFTEN.

                               old search  back-links
Fortunes told                          10          10
Collections                             1           1
Longest pause, in cycles      201,218,816     788,683
  by the clock                 3 min 21 s      788 ms
  descriptors read              6,265,009       2,027
  bytes moved                      25,818      24,964
Average pause, in cycles      201,218,816     788,683
All pauses, in cycles         201,218,816     788,683
  by the clock                 3 min 21 s      788 ms
Other string work, in cycles    2,061,220   2,317,444
Live strings at the end             2,502       2,502
  bytes of text                    25,806      25,806
  bytes of links                        0       5,004
  bytes to spare                   15,154      10,150

Why it freezes: to find each next string to move, the old collector reads all
2,503 descriptors. In its longest pause, it did that 2,503 times.
Twice the strings would mean twice the searches, each twice as long.

The cure: two bytes after each string name its descriptor, or mark it as dead,
so one sweep from the top finds every string without a search.
The price is 5,004 bytes of live links, and a space that fills sooner.

Both machines told the same 10 fortunes.
Checked: every live string is intact, and every back-link leads to its owner.
