THE FORTUNE TELLER'S FREEZE
A Sibyl-79 at 1 MHz, with 260 bytes of string space.
3 cards, 2 visitors, seed 5.

Before the first visitor:
  THE CARDS ARE NAMED. MADAME SIBYL IS IN.

Visitor 1:
  HUSH, KEITH. THE SPIRITS ARE LOADING.
      . . . back-links: frozen for 2 ms . . .
  YOU STILL OWE THE RED PEAR A LETTER.
      . . . old search: frozen for 3 ms . . .
  TODAY THE LUCKY OWL LIES UPSIDE DOWN.
      . . . old search: frozen for 3 ms . . .
      . . . back-links: frozen for 2 ms . . .
  AT YOUR NEXT WEDDING, THE PALE SAILOR WILL
      . . . back-links: frozen for 2 ms . . .
      . . . old search: frozen for 2 ms . . .
  RETURN WITH THE WINTER CROWN, AND APOLOGIZE.
      . . . back-links: frozen for 2 ms . . .
      . . . old search: frozen for 3 ms . . .
      . . . back-links: frozen for 2 ms . . .
  TELL NO ONE, KEITH. NOT EVEN THE LOST MOON.

Visitor 2:
  HUSH, KEITH. THE SPIRITS ARE LOADING.
      . . . old search: frozen for 3 ms . . .
      . . . back-links: frozen for 2 ms . . .
  YOUR MOTHER WAS RIGHT ABOUT THE ASHEN SPOON.
      . . . old search: frozen for 3 ms . . .
      . . . back-links: frozen for 2 ms . . .
  TRUST THE SLY FOX, NOT THE SLY FOX.
      . . . old search: frozen for 3 ms . . .
      . . . back-links: frozen for 1 ms . . .
  WHEN THE TAPE RUNS OUT, THE PALE EEL WILL
  LEAVE YOU A SMALL, HAUNTED FORTUNE.
      . . . old search: frozen for 3 ms . . .
      . . . back-links: frozen for 1 ms . . .
  FAREWELL, KEITH. SAVE YOUR WORK OFTEN.

                              old search  back-links
Fortunes told                          2           2
Collections                            8           9
Longest pause, in cycles           3,994       2,946
  by the clock                      3 ms        2 ms
  descriptors read                    42           6
  bytes moved                        110         109
Average pause, in cycles           3,439       2,376
All pauses, in cycles             27,514      21,392
  by the clock                     27 ms       21 ms
Other string work, in cycles      36,714      40,362
Live strings at the end                5           5
  bytes of text                       80          80
  bytes of links                       0          10
  bytes to spare                     180         170

Why it freezes: to find each next string to move, the old collector reads all
6 descriptors. In its longest pause, it did that 7 times.
Twice the strings would mean twice the searches, each twice as long.

The cure: two bytes after each string name its descriptor, or mark it as dead,
so one sweep from the top finds every string without a search.
The price is 10 bytes of live links, and a space that fills sooner.

Both machines told the same 2 fortunes.
Checked: every live string is intact, and every back-link leads to its owner.
