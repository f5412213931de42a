# Reviews

## 2027-01-06, at 6ae7941
Three small bugs, all in what's printed. I found no changed string, wrong figure, wrong dump or panic.

### What I tried
- 6,000 random programs against a model of my own, comparing every line, pause, dump, figure and exit
  code. They had up to 21,759 variables, from no space to all of RAM, CUTs of one and two bytes,
  fillers that look like back-links, and machines that stop. All matched.
- 300 teller sessions in tight spaces. The figures were the same with `--transcript` and on one core,
  and more room changed no fortune. For 300 seeds, I compared the sample with the transcript.
- The edges of each option and number, names that resemble keywords, faulty loops, tabs, line ends
  and a statement of nearly 64 MiB.
- Files that are links, pipes, folders, endless or oddly named, the command piped into itself, a full
  disk, and an interrupted run.

### Bugs, worst first
**1. A refusal blames a good FOR, and says that it has no NEXT when it has one.**

    10 FOR I = 1 TO 2
    20 FORTUNE$ = "X"
    30 NEXT

- Right: name `b.bas:2`, whose name is too long. It's the only bad line, and README.md says that a
  refusal names the first. With `FO$` the program runs, and with `DESTINY$` line 2 is named.
- Seen: `freeze: b.bas:1: this FOR has no NEXT`.

The same message comes for this, where `<TAB>` is a tab:

    10 FOR I = 1 TO 2
    20 PRINT "X"
    30<TAB>NEXT I

- Right: name `b.bas:3`. NOTES.md says that a faulty NEXT is named, and not its FOR.

**2. In a pipe or a file, a program's output is held back, and Ctrl-C loses it.**

    10 PRINT "HI"
    20 FOR I=0 TO 65535
    30 FOR J=0 TO 65535
    40 NEXT
    50 NEXT

- Right: the heading and `HI` appear at once, as they do on a terminal. NOTES.md says "A program's
  output is printed as it runs", and a run has no time limit, so a user may have to interrupt it.
- Seen: through a pipe, the first line came after 24 s. And
  `timeout -s INT 3 tmp/main --run s.bas > out` left `out` empty.

**3. The sample isn't always the first prophecy that the old machine froze in.** Run `--seed 2`.
- Right: visitor 2, by the rule in NOTES.md. `--transcript` shows a freeze of 3 min 21 s there, ahead
  of the first line.
- Seen: visitor 54. With `--visitors 10` it's visitor 10, with no freeze, above figures that count
  one. Of seeds 1 to 300, 61 pass over the first freeze.
- A test expects a freeze ahead of the first line to be passed over, so it may be NOTES.md that's wrong.

### For the owner to decide
- A file whose lines end in CR alone, as on many old computers, is read as one line. If it begins with
  a REM, as `10 REM HI<CR>20 PRINT "A"<CR>` does, nothing runs, there's no warning, and the exit code is
  0. That follows from "a REM may hold any bytes".
- A file that begins with a byte-order mark is refused with `expected a number from 0 to 65535`, for a
  line that looks right in an editor.
- The limit of 64 MiB still lets a file take 1.1 GB of memory: one LET of 22 million parts, which ran
  in 2.7 s. On a small computer that could break "No file crashes the command".
- The cure can pause longer than the old search, since it pays for each filler. After 250 strings of
  255 bytes are cut a byte at a time, a FRE takes 2.9 s with back-links and 2.0 s without.

## 2027-01-06, at 246a2b6
A second look, where the review above didn't. I found no new bug, only likelier inputs for its bug 1.
The code hasn't changed since, so its three bugs are still open.

### What I tried
- The teller against a model of my own, given her statements. In 900 sessions, half of which ran out
  of space, every fortune, count, figure in cycles and exit code matched.
- "The same reports as before, and as fast." 1,500 teller sessions printed just what the builds from
  before CUT and before `--run` do, and the same figures as the build from before the tuning. 250
  programs without CUT matched the build from before CUT, and three long runs were as fast, within noise.
- Other processors. 500 programs printed the same without AVX-512, and with `STET_CORES` at 3, 7 or 64.
  Their arrays ended at the edges of the search's vectors and groups, and their strings at the quick LET's.
- 40,000 programs against a parser of my own. Most had a token, a line or a byte changed, or were cut
  short. Both accepted the same ones, with the same count of variables, and none crashed. Each refusal
  named the line that mine did, or a FOR that was still open there. I didn't judge those 1,924 FORs
  one by one.
- 26 nested loops, a file replaced during its run, repeated options, closed streams, an empty
  environment, 16 runs at once, five million visitors, and the 16 given cases.

### More inputs for bug 1 above
Ordinary BASIC of the time sets it off, with a colon between statements:

    10 FOR I=1 TO 2
    20 FOR J=1 TO 9: NEXT
    30 NEXT

- Right: name `b.bas:2`, the only bad line, as it does if that line ends in `NEXT J` and the last is
  `30 NEXT I`.
- Seen: `freeze: b.bas:1: this FOR has no NEXT`.

The same message comes for a loop that ends in `20 PRINT "X": NEXT I`, and for two that end in
`30 NEXT J,I`. Those two could count as unclosed FORs, but a user can see the NEXT, and isn't told
what's wrong with it.

### For the owner to decide
- Adding to a string takes three times its length, since LET copies its first part before joining.
  With 100 bytes in `A$` and `--space 300`, `A$ = A$ + "S"` stops both machines, and the figures then
  show 200 and 198 bytes to spare. That follows NOTES.md and the given dumps, but the report doesn't
  say how much room was needed, so it looks like a mistake.
- A short program can take long in real time, because the old collector really searches. Fill
  `DIM A$(16317)` with `"X"` and then with `"Y"`, in `--space 16319`. Its 16,317 collections took 30 s
  on four cores, or 106 s of processor time.
