THE FORTUNE TELLER'S FREEZE
A Sibyl-79 at 1 MHz, with 300 bytes of string space.
Running grow.bas, with 1 variable.

      . . . old search: frozen for < 1 ms in line 20 . . .
      . . . old search: out of string space in line 20 . . .
      . . . back-links: frozen for < 1 ms in line 20 . . .
      . . . back-links: out of string space in line 20 . . .

                              old search  back-links
Lines printed                          0           0
Collections                            1           1
Longest pause, in cycles             492         274
  by the clock                    < 1 ms      < 1 ms
  descriptors read                     6           2
  bytes moved                          0           0
Average pause, in cycles             492         274
All pauses, in cycles                492         274
  by the clock                    < 1 ms      < 1 ms
Other string work, in cycles       3,950       4,046
Live strings at the end                1           1
  bytes of text                      100         100
  bytes of links                       0           2
  bytes to spare                     200         198

?OUT OF STRING SPACE (old search) in line 20.
That machine stopped there, so its figures cover only part of the session.
?OUT OF STRING SPACE (back-links) in line 20.
That machine stopped there, so its figures cover only part of the session.
Checked: every live string is intact, and every back-link leads to its owner.
