#!/bin/sh
# Runs long sessions through the built program, since only that has real threads and vector code.
set -eu

# This report was made by the plain collectors, on one core.
timeout 120 "$PROGRAM" --cards 4000 --space 53000 --visitors 20000 > out
diff "$(dirname "$0")/long.out" out

# However the work is shared out, the report is the same to the byte.
for cores in 1 2 4; do
  STET_CORES=$cores timeout 120 "$PROGRAM" --cards 4000 --space 53000 --visitors 500 > "out$cores"
  diff out1 "out$cores"
done
