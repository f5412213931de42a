THE FORTUNE TELLER'S FREEZE
A Sibyl-79 at 1 MHz, with 40,960 bytes of string space.
Running freeze.bas, with 2,000 variables.

      . . . back-links: frozen for 744 ms in line 30 . . .
  WAIT FOR IT
      . . . old search: frozen for 2 min 8 s in line 60 . . .
      . . . old search: 18,960 bytes free . . .
      . . . back-links: frozen for 199 ms in line 60 . . .
      . . . back-links: 14,960 bytes free . . .
      . . . old search: frozen for 2 min 8 s in line 70 . . .
      . . . old search: 18,960 bytes free . . .
      . . . back-links: frozen for 154 ms in line 70 . . .
      . . . back-links: 14,960 bytes free . . .
  GILDED DOOR

                               old search  back-links
Lines printed                           2           2
Collections                             2           3
Longest pause, in cycles      128,740,212     744,811
  by the clock                  2 min 8 s      744 ms
  descriptors read              4,004,001       1,862
  bytes moved                      22,000      24,202
Average pause, in cycles      128,494,212     365,982
All pauses, in cycles         256,988,424   1,097,948
  by the clock                 4 min 16 s       1.0 s
Other string work, in cycles    1,576,000   1,768,000
Live strings at the end             2,000       2,000
  bytes of text                    22,000      22,000
  bytes of links                        0       4,000
  bytes to spare                   18,960      14,960

Both machines printed the same 2 lines.
Checked: every live string is intact, and every back-link leads to its owner.
