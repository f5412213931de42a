# The Fortune Teller's Freeze

The Sibyl-79 is an imaginary 1979 home computer, and its fortune teller sometimes stops dead in the
middle of a prophecy. This command shows why, and shows the cure. It runs one session on two
simulated machines, and reports their string collection pauses in cycles and what the cure costs in
bytes.

    stet build -o tmp/freeze
    tmp/freeze

That prints a prophecy that froze, and then the figures. Here are some of them:

    Visitor 2:
      AH, WENDELL. THE TEA LEAVES WARNED ME.
      YOU LEFT THE WINTER ANCHOR OUT IN THE RAIN.
          . . . old search: frozen for 3 min 21 s . . .
      TRUST THE IDLE HERON, NOT THE GILDED DOOR.
      WHILE YOU SLEEP, THE PAPER EEL WILL
      OFFER YOU A JOB IN COMPUTING.
      FAREWELL, WENDELL. SAVE YOUR WORK OFTEN.

                                     old search  back-links
    Fortunes told                           200         200
    Collections                               8          13
    Longest pause, in cycles        201,297,362     881,815
      by the clock                   3 min 21 s      881 ms
      descriptors read                6,267,512       2,503
    ...
    Live strings at the end               2,502       2,502
      bytes of text                      25,694      25,694
      bytes of links                          0       5,004

Other things to try:

    tmp/freeze --transcript --visitors 20     # every fortune, and every pause
    tmp/freeze --cards 1250 --space 20480     # half the strings, a quarter of the freeze
    tmp/freeze --space 30000                  # room for the strings, but not for their links
    tmp/freeze --seed 7                       # other fortunes

It exits with 1 if a machine ran out of string space, and with 2 for a bad option. On a real
computer with four cores and AVX-512, the default run takes about 3 ms. A long one with nearly all
of RAM in use (`--cards 4000 --space 53000 --visitors 20000`) takes about 0.12 s and 1.5 MB.

## How it works
A string variable is a descriptor of three bytes: a length and an address. Strings pile up from the
top of RAM, and each `+` leaves garbage. When the space is full, a collector packs the live strings
back against the top.

- **The old search** (src/search.stet) can't tell who owns a string. To find each next one to move,
  it reads every descriptor, so 2,500 strings cost over six million reads.
- **Back-links** (src/sweep.stet) follow each string with two bytes: the address of its descriptor,
  or its length and a dead marker. One sweep from the top packs everything.

Those reads all really happen. To get through them, the real computer makes a collection's searches
side by side, in vector lanes and on every core, and runs the two machines at the same time.

src/layout.stet has the memory map, src/cycles.stet the prices, and src/words.stet the prophecies.

## How far to trust it
**Proved:** a trailer's 16-bit encoding reads back as it was written, so no back-link looks like a
dead marker. Recording a pause keeps the count, the total and the longest pause right. The
collectors themselves aren't proved.

**Checked on every run,** against the teller's own record of her variables: each line that either
machine prints, and each string that it holds when it finishes or runs out of space. At that point
every back-link is checked too. A difference would be a panic.

**Tested,** on generated programs against simple models:
- A collection changes no live string, even in the middle of a join, and frees all the garbage.
- After every step, each live back-link leads to the descriptor that owns it.
- A machine runs out only when its live strings leave no room, and then no variable has changed.
- Less room may cut a session short, but never changes a fortune.
- The tuned collectors, LET, teller and audit agree with plain versions of them, cycles included.

The collectors' cycle counts are tested against formulas worked out by hand. The scripts in test/
run the built program with all of RAM in use, and on one, two and four cores.
