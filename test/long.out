THE FORTUNE TELLER'S FREEZE
A Sibyl-79 at 1 MHz, with 53,000 bytes of string space.
4,000 cards, 20,000 visitors, seed 1979.

Visitor 15:
  COME CLOSER, PRIYA. NOT THAT CLOSE.
  YOU LEFT THE GILDED GOAT OUT IN THE RAIN.
      . . . old search: frozen for 8 min 33 s . . .
  TODAY THE GILDED BISHOP LIES UPSIDE DOWN.
  AT YOUR NEXT WEDDING, THE DROWNED SPOON WILL
  FIND THE THING BEHIND THE SOFA.
  GO NOW, PRIYA, AND AVOID SOUP.

                                   old search     back-links
Fortunes told                          20,000         20,000
Collections                               940          3,210
Longest pause, in cycles          514,078,354      1,385,496
  by the clock                     8 min 34 s          1.3 s
  descriptors read                 16,028,012          4,003
  bytes moved                          41,355         49,350
Average pause, in cycles          513,937,146      1,343,060
All pauses, in cycles         483,100,917,732  4,311,223,674
  by the clock                   134 h 11 min     1 h 11 min
Other string work, in cycles      317,025,652    348,957,292
Live strings at the end                 4,002          4,002
  bytes of text                        41,132         41,132
  bytes of links                            0          8,004
  bytes to spare                       11,868          3,864

Why it freezes: to find each next string to move, the old collector reads all
4,003 descriptors. In its longest pause, it did that 4,004 times.
Twice the strings would mean twice the searches, each twice as long.

The cure: two bytes after each string name its descriptor, or mark it as dead,
so one sweep from the top finds every string without a search.
The price is 8,004 bytes of live links, and a space that fills sooner.

Both machines told the same 20,000 fortunes.
Checked: every live string is intact, and every back-link leads to its owner.
