# Notes

## Open questions about the spec
- "Running out of space" doesn't say what happens next. Here the machine that ran out stops, as a
  BASIC program would, and the other one carries on. The report is still printed, and the exit code
  is 1.
- "The same session runs on both" doesn't say who pays for the links. Here both machines get the
  same string space and the links come out of it, so the new machine collects more often and runs
  out sooner.

## Rules that must always hold
1. A collection never changes a live string, even one that's halfway through being joined.
2. Every live back-link leads to the one descriptor that owns its string.
3. Given enough room, both machines tell the same fortunes.
4. Running out of space is reported, and every string is left as it was.
5. A machine only runs out when its live strings really leave no room: a collection frees all the
   garbage.
6. The cycles in the report are for work that the collectors really did, at the same prices on both
   machines.
