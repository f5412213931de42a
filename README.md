# The Fortune Teller's Freeze

The Sibyl-79 is an imaginary 1979 home computer, and its fortune teller sometimes stops dead in the
middle of a prophecy. This command shows why, and shows the cure.

Each time that the computer joins two strings, it makes a new one. Strings that are still in use are
*live*, and the rest are *dead*, or garbage. When the string space is full, everything pauses while
a *collector* packs the live strings together.

Each variable has a *descriptor*, which holds its string's length and address. To find each next
string to move, the old collector reads every descriptor, which can take minutes in all. The cure is
to follow each string with a *back-link* to its descriptor, so that there's nothing to search for.

The command runs the same session on two simulated machines, one with each collector. It reports how
long they paused, and how many bytes the links cost.

## Running the fortune teller
The teller names a deck of cards, each of which is a live string, and then gives each visitor a
reading. Build the command and run it, from the top of this project:

    stet build -o tmp/freeze
    tmp/freeze

The pauses are simulated, so that takes only a few milliseconds. The report begins with a sample
reading and the figures for both machines, and then goes on to explain them:

    THE FORTUNE TELLER'S FREEZE
    A Sibyl-79 at 1 MHz, with 40,960 bytes of string space.
    2,500 cards, 200 visitors, seed 1979.

    Visitor 2:
      AH, WENDELL. THE TEA LEAVES WARNED ME.
      YOU LEFT THE WINTER ANCHOR OUT IN THE RAIN.
          . . . old search: frozen for 3 min 21 s . . .
      TRUST THE IDLE HERON, NOT THE GILDED DOOR.
      WHILE YOU SLEEP, THE PAPER EEL WILL
      OFFER YOU A JOB IN COMPUTING.
      FAREWELL, WENDELL. SAVE YOUR WORK OFTEN.

                                     old search  back-links
    Fortunes told                           200         200
    Collections                               8          13
    Longest pause, in cycles        201,297,362     881,815
      by the clock                   3 min 21 s      881 ms
      descriptors read                6,267,512       2,503
      bytes moved                        25,713      30,169
    Average pause, in cycles        201,292,447     867,209
    All pauses, in cycles         1,610,339,578  11,273,726
      by the clock                  26 min 50 s      11.2 s
    Other string work, in cycles      5,013,250   5,567,386
    Live strings at the end               2,502       2,502
      bytes of text                      25,694      25,694
      bytes of links                          0       5,004
      bytes to spare                     15,266      10,262

Here are some other things to try. `tmp/freeze --help` lists the options.

    tmp/freeze --transcript --visitors 20     # every fortune, and every pause
    tmp/freeze --cards 1250 --space 20480     # half the strings, a quarter of the freeze
    tmp/freeze --space 30000                  # room for the strings, but not for their links
    tmp/freeze --seed 7                       # other fortunes

Both machines get the same string space, and the links come out of it. A machine that runs out of
space stops, and the other carries on. If a machine stops for any reason, the report is still
printed, and the exit code is 1. A bad option or program is refused with exit code 2.

## Running your own program
`--run FILE` runs a small BASIC program on both machines, in place of the teller. The only option
that goes with it is `--space`. This is test/programs/heron.bas:

    10 REM EACH + LEAVES GARBAGE
    20 LET A$ = "IDLE " + "HERON"
    30 B$ = "EEL"
    40 B$ = B$ + "S"
    50 PRINT A$
    60 DUMP
    70 FRE
    80 DUMP

Run it in a string space of 48 bytes:

    tmp/freeze --run test/programs/heron.bas --space 48

Its report begins like this:

    THE FORTUNE TELLER'S FREEZE
    A Sibyl-79 at 1 MHz, with 48 bytes of string space.
    Running test/programs/heron.bas, with 2 variables.

      IDLE HERON
    String space at line 60 (old search):
      $0034  5 bytes of garbage
      $002A  "IDLE HERON"  A$ at $0000
      $0024  6 bytes of garbage
      $0020  "EELS"  B$ at $0003
      $0009  23 bytes free
    String space at line 60 (back-links):
      $0032  "IDLE "  05 FF  dead
      $0026  "IDLE HERON"  00 00  A$ at $0000
      $0021  "EEL"  03 FF  dead
      $001C  "EEL"  03 FF  dead
      $0016  "EELS"  03 00  B$ at $0003
      $0009  13 bytes free

A dump lists a machine's string space from the top down. `A$ at $0000` gives the address of that
variable's descriptor, which takes three bytes. With back-links, the two bytes after a live string
are that address, low byte first. After a dead string, they're its length and $FF.

Each line of a program has a number, higher than the last, and one statement. Numbers are 0 to
65535, and spaces are optional. A line ends at LF, CR LF or CR, and the file may begin with a
byte-order mark.

| Statement | What it does |
|-|-|
| `REM anything` | Nothing. |
| `DIM A$(9)` | Declares elements 0 to 9, once, above any use. |
| `LET A$ = part + part ...` | Joins one part or more. `LET` is optional. |
| `CUT A$, 4` | Keeps at most the first 4 characters, where they lie. The rest becomes garbage. |
| `PRINT part` | Prints it. |
| `FOR I = 1 TO 9` | Counts up, repeating down to its `NEXT` or `NEXT I`. Loops may nest. |
| `FRE` | Collects now, and shows the bytes then free. |
| `DUMP` | Shows each machine's string space. |

A name is a capital, perhaps another capital or a digit, and `$`. A variable is a name or an array's
element, and starts empty. A subscript is a number, or an enclosing loop's letter. A part is a
variable, or up to 255 printable ASCII characters in quotes. Variables get descriptors from $0000 in
order of first mention, and an array gets all of its own at its DIM.

With back-links, the bytes that a CUT gives up become a dead string. A single byte is too small for
that, so it becomes a *filler*, which a dump shows as `1 byte of garbage`.

A machine stops if it runs out of space, or if a join would pass 255 bytes. It then skips everything
but DUMP, and the run ends when both have stopped. Any other mistake is refused before anything
runs, with its place in the file, as in `bad.bas:5`. A file may have up to 64 MiB.

## Limits
- Adding to a string needs about three times its length, because the old string, a copy of it and
  the longer one all take room at once. With 100 bytes in `A$` and `--space 300`, `A$ = A$ + "S"`
  stops both machines, though the figures show about 200 bytes to spare. To see that, run
  `tmp/freeze --run test/programs/grow.bas --space 300`.
- A file near 64 MiB can take 1.1 GB of real memory. Without enough, the command stops with exit
  code 102.
- The old collector really searches, so thousands of collections of a full RAM take many real
  seconds.
- In a space full of fillers, back-links can pause longer than the old search, since their collector
  has to pass each filler separately.

## What is proved, and what is only tested
Stet's compiler **proves** these rules, for both machines and any size of string space:
- A collection frees all the garbage and changes no live string, even one that's halfway through a
  join.
- No two strings overlap, and each live string's back-link leads to its own descriptor.
- A LET that succeeds gives its variable the joined parts, and a CUT leaves it just the characters
  to be kept. Neither changes any other variable.
- A machine only stops at a LET whose string would be too long, or whose next join wouldn't fit even
  with no garbage. Stopping changes no string.
- Given the same statements, both machines hold the same strings until one of them stops.
- A dump accounts for every byte of the string space once, as it really is in RAM.
- Collections, LETs and CUTs count just the steps that the Sibyl-79 would take, such as copying a
  byte. The count for a LET whose string is too long isn't proved.
- Reading a program's text always ends, and a FOR is only said to have no NEXT if no line was
  refused.

**Every run checks** each line that a machine prints, and each string that it ends with, against a
plain record of the variables. It checks the back-links at the end too, and crashes if anything is
wrong. That these checks notice damage is only tested.

The rest is **only tested.** That includes which programs are accepted, and that the machines are
given just the statements that you or the teller wrote. It also includes turning steps into pauses,
the choice of the sample, the exit codes and all that's printed, even the text of a dump. It isn't
proved that the command never crashes, or that it really does all the searching that it counts.

To check the proofs and run the tests, use these commands:

    stet prove --thorough
    stet test --thorough --scripts

## Finding your way in the code
NOTES.md has the rules that a change has to keep. The code is in src/:

| To see | Read |
|-|-|
| The memory map, and the price of each step | layout.stet and cycles.stet |
| The old collector, which uses vector instructions and every core to get through its searches | search.stet |
| The new collector, and the back-links, dead markers and fillers that it reads | sweep.stet and trailer.stet |
| One machine, and the two that are compared | machine.stet and pair.stet |
| The fortune teller, her words, her session and the choice of the sample | teller.stet, words.stet, session.stet and sample.stet |
| How your own program is read and run | source_file.stet, parser.stet and interpreter.stet |
| The wording of the report | report.stet and program_report.stet |
| The terms that the claims use, and the lemmas | rules.stet, let_rules.stet, costs.stet and proofs/ |

Most tests are in a .tests file beside their module. Those of the whole command are in main.tests,
sample.tests, own_program.tests and refusals.tests, and own_program_model.tests compares `--run`
with a plain model. The scripts in test/ try the built command on the largest inputs and Ctrl-C.
