THE FORTUNE TELLER'S FREEZE
A Sibyl-79 at 1 MHz, with 2,000 bytes of string space.
100 cards, 5 visitors, seed 1979.

Visitor 1:
  YOU ARE LATE, CLIVE. I KNEW YOU WOULD BE.
  YOU LEFT THE CROOKED COMET OUT IN THE RAIN.
      . . . old search: frozen for 373 ms . . .
  NOW THE VELVET EEL CROSSES THE CROOKED OWL.
  AT YOUR NEXT WEDDING, THE BLIND CROWN WILL
  TEACH YOU TO DANCE THE HUSTLE.
  THE MISTS CLOSE, CLIVE. SO DO WE, AT FIVE.

                              old search  back-links
Fortunes told                          5           5
Collections                            3           5
Longest pause, in cycles         373,602      38,811
  by the clock                    373 ms       38 ms
  descriptors read                10,712         100
  bytes moved                      1,078       1,221
Average pause, in cycles         372,526      35,435
All pauses, in cycles          1,117,580     177,176
  by the clock                     1.1 s      177 ms
Other string work, in cycles     148,992     165,984
Live strings at the end              102         102
  bytes of text                    1,051       1,051
  bytes of links                       0         204
  bytes to spare                     949         745

Why it freezes: to find each next string to move, the old collector reads all
103 descriptors. In its longest pause, it did that 104 times.
Twice the strings would mean twice the searches, each twice as long.

The cure: two bytes after each string name its descriptor, or mark it as dead,
so one sweep from the top finds every string without a search.
The price is 204 bytes of live links, and a space that fills sooner.

Both machines told the same 5 fortunes.
Checked: every live string is intact, and every back-link leads to its owner.
