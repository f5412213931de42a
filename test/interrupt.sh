#!/bin/sh
# Interrupts the built program in the middle of long work, as Ctrl-C would, and checks that nothing
# it had printed is lost. Only the built program has a real buffer, and takes real time to work.
set -eu

# Runs the program into a file and into a pipe, and expects each to get just the file `expected`.
check() {
  timeout -k 5 -s INT 2 "$PROGRAM" "$@" | cat > piped &
  code=0
  timeout --preserve-status -k 5 -s INT 2 "$PROGRAM" "$@" > saved || code=$?
  wait
  [ "$code" = 130 ] || { echo "$*: expected to end by SIGINT, but got exit code $code"; exit 1; }
  for out in saved piped; do
    cmp expected $out || { echo "$*: the output ends with:"; tail -n 5 $out; exit 1; }
  done
}

heading() {
  printf '%s\n' "THE FORTUNE TELLER'S FREEZE" \
    "A Sibyl-79 at 1 MHz, with $1 bytes of string space." "$2" ''
}

printf '%s\n' '10 PRINT "HI"' '20 FOR I=0 TO 65535' '30 FOR J=0 TO 65535' '40 NEXT' '50 NEXT' \
  > my.bas
{ heading 40,960 'Running my.bas, with 0 variables.'; echo '  HI'; } > expected
check --run my.bas

heading 40,960 '2,500 cards, 100,000,000 visitors, seed 1979.' > expected
check --visitors 100000000

# Nothing is lost however much was printed, and whatever kind of silent work follows.
million_parts=$(awk 'BEGIN { printf "A$=A$"; for (n = 1; n < 1000000; n++) printf "+A$" }')
for lines in 1 10001; do
  { heading 40,960 'Running my.bas, with 1 variable.'; yes '  HI' | head -n $lines; } > expected
  for work in 'A$=A$' 'CUT A$,0' "$million_parts"; do
    printf '%s\n' "1 FOR I=1 TO $lines" '2 PRINT "HI"' '3 NEXT' \
      '4 FOR I=0 TO 65535' '5 FOR J=0 TO 65535' "6 $work" '7 NEXT' '8 NEXT' > my.bas
    check --run my.bas
  done
done

# Nothing is lost when the work has the only core.
export STET_CORES=1
heading 65,000 '1 card, 100,000,000 visitors, seed 1979.' > expected
check --cards 1 --space 65000 --visitors 100000000
