# Notes

## Rules that must always hold
These hold for the teller, and for any program that's given to `--run`.
1. A collection never changes a live string, even one that's halfway through being joined.
2. Every live back-link leads to the one descriptor that owns its string.
3. Given enough room, both machines print the same lines.
4. Running out of space is reported, and every string is left as it was.
5. A machine only runs out when its live strings really leave no room: a collection frees all the
   garbage.
6. The cycles in the report are for work that the collectors really did, at the same prices on both
   machines. The old collector really makes its searches, though they may run in any order.
7. A dump shows what's really in RAM, and accounts for every byte of string space exactly once.
   Looking changes no string, address or figure.
8. No file crashes the command, given enough real memory: see [Limits](README.md#limits). A program
   is either refused before any of it runs, or run.
9. After a CUT, each running machine's variable holds just the characters that were to be kept, and
   no other variable's text has changed. A CUT never stops a machine, however full its space is.
10. A refusal names the first line that's wrong, given only the lines above it. A NEXT that doesn't
    name the innermost loop is such a line. Only if there's none does it name the first FOR that's
    still open.
11. A program gives the same report, or the same refusal, whichever line ends it's saved with, and
    with or without a byte-order mark. A line ends at LF, CR LF or a CR alone, even in a REM or inside
    quotes, and a file may mix them. One mark, EF BB BF, is skipped at the very start, and anywhere
    else those bytes are only allowed in a REM. A file of over 64 MiB is refused as unreadable,
    counting one byte for each line end and none for a mark that's skipped.
12. If the old machine froze in any reading, the sample shows a freeze. The sample is the scene
    that's printed without `--transcript`. It's the first reading in which the old machine froze
    after the teller's first line, or else the last in which it froze at all, or else the last scene.
    Naming the cards isn't a reading.

## Other rules
- The descriptors and the string space share 65,280 bytes of RAM. Options that need more are
  refused, with the largest `--space` that would fit, if any would. A mistake in a program's text is
  reported ahead of that.
- A join needs room for its result while both halves, and the variable's old string, are still live.
- An empty string takes no space and has no link.
- A join that's too long is refused before it looks for room, so it causes no collection.
- A collection only starts when a new string doesn't fit, or at a FRE. A string that's already in
  place isn't copied, on either machine.
- Pauses while the cards are being named count in the report. A pause is one collection, in a
  transcript as in the figures, so one statement may cause several.
- Only string work costs cycles. Printing, looping, dumping and picking random numbers are free.
- The same options always print the same report, on any number of cores. Times and averages are
  rounded down.
- In a program, spaces may also begin or end a line, but can't be inside a word, a name or a number.
  A tab is only allowed in a REM, which may hold any bytes but a line end, or in a blank line.
  Numbers may have leading zeros, and the last line needs no line end.
- A program's output is printed as it runs, and nothing limits how long that takes. The teller's
  sample is printed when her session ends.
- Whatever has been printed reaches a file or a pipe within about a second, however much work follows,
  unless the system refuses the thread that sees to it.
- A DIM inside a loop is one declaration, and clears nothing as the loop repeats.
- A CUT costs 250 cycles, even if it cuts nothing. With links, shortening a string also writes a
  back-link and a dead marker, and cutting it to 0 writes just the dead marker.
- A filler costs as much to write as a dead marker, and has a row of its own in a dump. With links, a
  CUT of two bytes leaves a dead string with no text, shown as `""  00 FF  dead`.
- The sweep pays for a filler as for a trailer. If the filler and the byte below it spell a
  descriptor's address, which takes over 21,000 variables, it also pays to read that descriptor.
