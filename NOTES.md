# Notes

## Open questions about the spec
- "Running out of space" doesn't say what happens next. Here the machine that ran out stops, as a
  BASIC program would, and the other one carries on. The report is still printed, and the exit code
  is 1.
- "The same session runs on both" doesn't say who pays for the links. Here both machines get the
  same string space and the links come out of it, so the new machine collects more often and runs
  out sooner.
- "The old collector searches every string descriptor" might bind only the imaginary machine. Here
  it binds this program too (rule 6), though a collection's searches may run in any order. They are
  most of the real running time. Sorting the descriptors and only charging for the searches would
  print the same report sooner.

## Rules that must always hold
1. A collection never changes a live string, even one that's halfway through being joined.
2. Every live back-link leads to the one descriptor that owns its string.
3. Given enough room, both machines tell the same fortunes.
4. Running out of space is reported, and every string is left as it was.
5. A machine only runs out when its live strings really leave no room: a collection frees all the
   garbage.
6. The cycles in the report are for work that the collectors really did, at the same prices on both
   machines.

## Other rules
- The descriptors and the string space share 65,280 bytes of RAM. Options that need more are
  refused, with the largest `--space` that would fit.
- A join needs room for its result while both halves, and the variable's old string, are still live.
- An empty string takes no space and has no link. A string has at most 255 bytes.
- A collection only starts when a new string doesn't fit. A string that's already in place isn't
  copied, on either machine.
- Pauses while the cards are being named count in the report. A pause is one collection, in a
  transcript as in the figures, so one statement may cause several.
- Only string work costs cycles. Printing and picking random numbers are free.
- The same options always print the same report, on any number of cores. Times and averages are
  rounded down.
- Without `--transcript`, the report shows the first prophecy that the old machine froze in, or the
  last scene if it froze in none.
