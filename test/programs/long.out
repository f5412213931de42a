THE FORTUNE TELLER'S FREEZE
A Sibyl-79 at 1 MHz, with 40,960 bytes of string space.
Running long.bas, with 1 variable.

  255 FIT
      . . . old search: string too long in line 1000 . . .
      . . . back-links: string too long in line 1000 . . .

                              old search  back-links
Lines printed                          1           1
Collections                            0           0
Longest pause, in cycles               0           0
  by the clock                      0 ms        0 ms
  descriptors read                     0           0
  bytes moved                          0           0
Average pause, in cycles               -           -
All pauses, in cycles                  0           0
  by the clock                      0 ms        0 ms
Other string work, in cycles      82,440      84,456
Live strings at the end                1           1
  bytes of text                      255         255
  bytes of links                       0           2
  bytes to spare                  40,705      40,703

?STRING TOO LONG (old search) in line 1000.
That machine stopped there, so its figures cover only part of the session.
?STRING TOO LONG (back-links) in line 1000.
That machine stopped there, so its figures cover only part of the session.
Both machines printed the same 1 line.
Checked: every live string is intact, and every back-link leads to its owner.
