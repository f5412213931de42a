THE FORTUNE TELLER'S FREEZE
A Sibyl-79 at 1 MHz, with 40,960 bytes of string space.
2,500 cards, 200 visitors, seed 1979.

Visitor 2:
  AH, WENDELL. THE TEA LEAVES WARNED ME.
  YOU LEFT THE WINTER ANCHOR OUT IN THE RAIN.
      . . . old search: frozen for 3 min 21 s . . .
  TRUST THE IDLE HERON, NOT THE GILDED DOOR.
  WHILE YOU SLEEP, THE PAPER EEL WILL
  OFFER YOU A JOB IN COMPUTING.
  FAREWELL, WENDELL. SAVE YOUR WORK OFTEN.

                                 old search  back-links
Fortunes told                           200         200
Collections                               8          13
Longest pause, in cycles        201,297,362     881,815
  by the clock                   3 min 21 s      881 ms
  descriptors read                6,267,512       2,503
  bytes moved                        25,713      30,169
Average pause, in cycles        201,292,447     867,209
All pauses, in cycles         1,610,339,578  11,273,726
  by the clock                  26 min 50 s      11.2 s
Other string work, in cycles      5,013,250   5,567,386
Live strings at the end               2,502       2,502
  bytes of text                      25,694      25,694
  bytes of links                          0       5,004
  bytes to spare                     15,266      10,262

Why it freezes: to find each next string to move, the old collector reads all
2,503 descriptors. In its longest pause, it did that 2,504 times.
Twice the strings would mean twice the searches, each twice as long.

The cure: two bytes after each string name its descriptor, or mark it as dead,
so one sweep from the top finds every string without a search.
The price is 5,004 bytes of live links, and a space that fills sooner.

Both machines told the same 200 fortunes.
Checked: every live string is intact, and every back-link leads to its owner.
