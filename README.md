# The Fortune Teller's Freeze

The Sibyl-79 is an imaginary 1979 home computer, and its fortune teller sometimes stops dead in the
middle of a prophecy. This command shows why, and shows the cure. It runs one session on two
simulated machines, and reports their string collection pauses in cycles and what the cure costs in
bytes.

    stet build -o tmp/freeze
    tmp/freeze

That prints a prophecy that froze, and then the figures. Here are some of them:

    Visitor 2:
      AH, WENDELL. THE TEA LEAVES WARNED ME.
      YOU LEFT THE WINTER ANCHOR OUT IN THE RAIN.
          . . . old search: frozen for 3 min 21 s . . .
      TRUST THE IDLE HERON, NOT THE GILDED DOOR.
      WHILE YOU SLEEP, THE PAPER EEL WILL
      OFFER YOU A JOB IN COMPUTING.
      FAREWELL, WENDELL. SAVE YOUR WORK OFTEN.

                                     old search  back-links
    Fortunes told                           200         200
    Collections                               8          13
    Longest pause, in cycles        201,297,362     881,815
      by the clock                   3 min 21 s      881 ms
      descriptors read                6,267,512       2,503
    ...
    Live strings at the end               2,502       2,502
      bytes of text                      25,694      25,694
      bytes of links                          0       5,004

Other things to try:

    tmp/freeze --transcript --visitors 20     # every fortune, and every pause
    tmp/freeze --cards 1250 --space 20480     # half the strings, a quarter of the freeze
    tmp/freeze --space 30000                  # room for the strings, but not for their links
    tmp/freeze --seed 7                       # other fortunes

It exits with 1 if a machine had to stop, and with 2 for a bad option or program. On a real
computer with four cores and AVX-512, the default run takes about 3 ms. A long one with nearly all
of RAM in use (`--cards 4000 --space 53000 --visitors 20000`) takes about 0.12 s and 3 MB. What's
printed reaches a file or a pipe within about a second, so a run that you interrupt keeps its output.

## Running your own program
`--run FILE` runs a small BASIC program on both machines, in place of the teller. Its only other
option is `--space`. This is test/programs/heron.bas:

    10 REM EACH + LEAVES GARBAGE
    20 LET A$ = "IDLE " + "HERON"
    30 B$ = "EEL"
    40 B$ = B$ + "S"
    50 PRINT A$
    60 DUMP
    70 FRE
    80 DUMP

With `--space 48`, its first DUMP shows this, from the top of string space down. The two bytes after
a live string are its back-link, low byte first. After a dead one, they're its length and $FF.

    String space at line 60 (old search):
      $0034  5 bytes of garbage
      $002A  "IDLE HERON"  A$ at $0000
      $0024  6 bytes of garbage
      $0020  "EELS"  B$ at $0003
      $0009  23 bytes free
    String space at line 60 (back-links):
      $0032  "IDLE "  05 FF  dead
      $0026  "IDLE HERON"  00 00  A$ at $0000
      $0021  "EEL"  03 FF  dead
      $001C  "EEL"  03 FF  dead
      $0016  "EELS"  03 00  B$ at $0003
      $0009  13 bytes free

Each line has a number, higher than the last, and one statement. Numbers are 0 to 65535, and spaces
are optional. A line ends at LF, CR LF or CR, and the file may begin with a byte-order mark.

| Statement | What it does |
|-|-|
| `REM anything` | Nothing. |
| `DIM A$(9)` | Declares elements 0 to 9, once, above any use. |
| `LET A$ = part + part ...` | Joins one part or more. `LET` is optional. |
| `CUT A$, 4` | Keeps at most the first 4 characters, where they lie. The rest becomes garbage. |
| `PRINT part` | Prints it. |
| `FOR I = 1 TO 9` | Counts up, repeating down to its `NEXT` or `NEXT I`. Loops may nest. |
| `FRE` | Collects now, and shows the bytes then free. |
| `DUMP` | Shows each machine's string space. |

A name is a capital, perhaps another capital or a digit, and `$`. A variable is a name or an array's
element, and starts empty. A subscript is a number, or an enclosing loop's letter. A part is a
variable, or up to 255 printable ASCII characters in quotes. Variables get descriptors from $0000 in
order of first mention, and an array gets all of its own at its DIM.

A machine stops if it runs out of space, or a join would pass 255 bytes. It then skips everything
but DUMP, and the run ends when both have stopped. Any other mistake is refused before anything
runs, by its place in the file, as in `bad.bas:5`. That's the first line that's wrong, or if there's
none, the first FOR that has no NEXT. A file may have up to 64 MiB, counting each line end as one byte.

## Limits
- Adding to a string needs about three times its length, because the old string, a copy of it and
  the longer one all take room at once. With 100 bytes in `A$` and `--space 300`, `A$ = A$ + "S"`
  stops both machines, though the figures show about 200 bytes to spare.
- A file near 64 MiB can take 1.1 GB of real memory. Without enough, the command stops with exit
  code 102.
- The old collector really searches, so thousands of collections of a full RAM take many real
  seconds.
- The back-links' collector pays for each filler that a CUT leaves. In a space full of fillers, it can
  pause longer than the old search.

## How it works
A string variable is a descriptor of three bytes: a length and an address. Strings pile up from the
top of RAM, and each `+` leaves garbage. When the space is full, a collector packs the live strings
back against the top.

- **The old search** (src/search.stet) can't tell who owns a string. To find each next one to move,
  it reads every descriptor, so 2,500 strings cost over six million reads.
- **Back-links** (src/sweep.stet) follow each string with two bytes: the address of its descriptor,
  or its length and a dead marker. One sweep from the top packs everything.

Those reads all really happen. To get through them, the real computer makes a collection's searches
side by side, in vector lanes and on every core, and runs the two machines at the same time.

A CUT lowers the length in the descriptor. With links, it also writes a new back-link after the text
that's kept, and makes what's left a dead string. If only one byte is left, that becomes a filler,
$FE, which a dump shows as `1 byte of garbage`. A back-link can end in $FE too, but unlike a filler,
it leads to a descriptor whose string ends there.

src/layout.stet has the memory map, src/cycles.stet the prices, and src/words.stet the prophecies.
Your own program is read by src/parser.stet and run by src/interpreter.stet, and src/dump.stet lists
the string space. src/output.stet flushes the output while the machines work.

## How far to trust it
**Proved,** for both machines and any size of RAM, in the tuned code that really runs:
- A collection changes no live string, even one that's halfway through a join. It frees all the
  garbage, and it always ends.
- No two strings overlap, and each live string's back-link leads to its own descriptor. With links,
  all garbage is marked as dead or is a filler, and is never mistaken for a live string.
- A LET that succeeds gives its variable the joined parts, and changes no other.
- A machine only stops at a LET that would make over 255 bytes, or whose next join wouldn't fit even
  with no garbage. The variable's old string and the half-joined one both still take room then.
  Stopping changes no string.
- A CUT leaves its variable just the characters to be kept, where they lie, and changes no other
  string. It takes no free space, never collects and never stops a machine. A stopped machine skips it.
- Both machines hold the same strings after the same statements, until one stops.
- FRE changes no string, frees all the garbage and counts as one pause.
- A dump's rows cover every byte of the string space once, from the top down. Each has the bytes
  that are in RAM, and is what it says: that descriptor's string, one dead string, one filler, a
  whole run of garbage, or the free space. A dump changes nothing.
- Parsing ends on any file, and doesn't panic unless its count of variables overflows, which there
  are too few names for.
- A FOR is only said to have no NEXT once the parser has reached the end of the file, and has refused
  no line. No line that it reads holds a CR or an LF.
- Each of the old collector's searches finds the next live string down.
- Collections, LETs and CUTs count just the steps that the Sibyl-79 would take, such as copying a byte
  or reading a descriptor. A LET counts one pause for each join that didn't fit. The counts of a LET
  that's too long aren't proved.
- The pauses that a LET or a FRE lists are those that it adds to the count and the total.
- The counts of live strings, text bytes and link bytes are those of the descriptors in RAM.

The main claims are on `Machine`, `Machine.let`, `Machine.cut`, `Space.collect`, `Space.dump`,
`Run.step`, `Run.let` and `Run.cut`. src/rules.stet, src/costs.stet and src/proofs/dump.stet define
their terms, and src/proofs/ has the lemmas.

**Where the proofs stop:**
- They start from the statement that a machine is given. That it's given what you wrote is only
  tested. That includes which programs are accepted, how loops run, and which variable, text or
  number each statement gets.
- They stop short of the report. It's only tested that a collection's steps become the right pause in
  cycles, that the longest pause is the one reported, and that lines, dumps and figures are printed
  correctly, with the right names.
- They don't rule out every crash. The collectors, LET, CUT and dumps are proved not to panic on valid
  arguments, unless a count of steps, cycles or pauses overflows. The teller, the interpreter and the
  report aren't, and nothing is proved about the real computer's memory.
- Without `--transcript`, each machine gets its own copy of the teller after the prophecy that's shown.
  That the two copies make the same statements is only tested.
- The counts are proved to be right, but not that this program does all the reading that it counts.
  That takes a look at `scan` in src/search.stet.
- LET has a quick path for short strings, which is proved to give the same strings and counts. That
  it's ever taken is only tested.

**Checked on every run,** of the teller or of your own program: each line that either machine prints,
and each string that it holds when it finishes or stops, is compared with a plain record of the
variables. At that point an audit checks every back-link too. A difference would be a panic.

It's proved that the audit is always made, and for the teller, that the comparisons are too. That
these checks notice damage is only tested, by spoiling a machine on purpose.

**Only tested:**
- The teller and the audit agree with plain versions of them, and a collection passes the audit.
- A session passes every statement to the machines, and less room never changes a fortune.
- Each collection's price matches formulas worked out by hand.
- A transcript shows just the pauses that the figures describe.
- No subscript of an accepted program leaves its array. A refusal names the first bad line, or else
  the first FOR that's left open.
- A file gets the same answer with any line ends, and with or without a byte-order mark.
- If the old machine froze in any reading, the sample shows a freeze.
- What's been printed reaches a file or a pipe while long work goes on.
- Generated programs show the same lines, pauses and dumps as a plain model of both machines, down
  to the text of each dead string.
- The report's wording and figures, its message for running out, and the exit codes.

The proved code is also tested against plain models, on generated programs. The scripts in test/
run the built program with all of RAM in use, on one, two and four cores, and on the largest files,
and interrupt it in the middle of long work.
