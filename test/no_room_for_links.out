THE FORTUNE TELLER'S FREEZE
A Sibyl-79 at 1 MHz, with 30,000 bytes of string space.
2,500 cards, 200 visitors, seed 1979.

Visitor 2:
  AH, WENDELL. THE TEA LEAVES WARNED ME.
  YOU LEFT THE WINTER ANCHOR OUT IN THE RAIN.
      . . . old search: frozen for 3 min 21 s . . .
  TRUST THE IDLE HERON, NOT THE GILDED DOOR.
  WHILE YOU SLEEP, THE PAPER EEL WILL
  OFFER YOU A JOB IN COMPUTING.
  FAREWELL, WENDELL. SAVE YOUR WORK OFTEN.

                                 old search  back-links
Fortunes told                           200           0
Collections                              27           9
Longest pause, in cycles        201,296,370     579,275
  by the clock                   3 min 21 s      579 ms
  descriptors read                6,267,512       1,491
  bytes moved                        25,651      18,308
Average pause, in cycles        199,354,549     259,993
All pauses, in cycles         5,382,572,840   2,339,939
  by the clock                   1 h 29 min       2.3 s
Other string work, in cycles      5,013,250   2,088,608
Live strings at the end               2,502       2,447
  bytes of text                      25,694      25,086
  bytes of links                          0       4,894
  bytes to spare                      4,306          20

Why it freezes: to find each next string to move, the old collector reads all
2,503 descriptors. In its longest pause, it did that 2,504 times.
Twice the strings would mean twice the searches, each twice as long.

The cure: two bytes after each string name its descriptor, or mark it as dead,
so one sweep from the top finds every string without a search.
The price is 4,894 bytes of live links, and a space that fills sooner.

?OUT OF STRING SPACE (back-links) while naming the cards.
That machine stopped there, so its figures cover only part of the session.
Checked: every live string is intact, and every back-link leads to its owner.
