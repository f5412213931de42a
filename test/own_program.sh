#!/bin/sh
# Runs the largest programs through --run. It panics if either machine prints or holds a wrong
# string, so the exit codes check that too.
set -eu
. "$(dirname "$0")/helpers.sh"

expect_refusal() {
  run 2 --run my.bas
  [ ! -s out ] && grep -qF -- "$1" err || { echo "expected only '$1' in:"; cat out err; exit 1; }
}

# As many live strings as RAM can hold without links, dumped before and after the longest pause.
printf '%s\n' '1 DIM A$(16318)' '2 FOR I=0 TO 16318' '3 A$(I)="X"' '4 NEXT' '5 DUMP' '6 FRE' \
  '7 DUMP' > my.bas
run 1 --run my.bas --space 16320
expect_line '^  \$BF41  "X"  A\$\(16318\) at \$BF3A$'
expect_line 'old search: frozen for 2 h 22 min in line 6'
expect_line 'old search: 1 byte free'
[ "$(grep -c '^  \$....  "X"' out)" = $((2 * (16319 + 16320 / 3))) ]

# A back-link in the last page of RAM ends in $FE, just short of the dead marker.
printf '%s\n' '1 DIM A$(21756)' '2 A$(21756)="X"' '3 A$(21756)="Y"' '4 DUMP' > my.bas
run 0 --run my.bas --space 6
expect_line '^  \$FEFD  "X"  01 FF  dead$'
expect_line '^  \$FEFA  "Y"  F4 FE  A\$\(21756\) at \$FEF4$'

# As many strings as RAM can hold with links each lose a byte, and FRE gets all of those back.
printf '%s\n' '1 DIM A$(9324)' '2 FOR I=0 TO 9324' '3 A$(I)="XY"' '4 CUT A$(I),1' '5 NEXT' \
  '6 DUMP' '7 FRE' > my.bas
run 0 --run my.bas --space 37300
expect_line 'back-links: 9,325 bytes free'
[ "$(grep -c '^  \$....  1 byte of garbage' out)" = $((2 * 9325)) ]

# Every line number is used.
awk 'BEGIN { for (n = 0; n < 65535; n++) print n, "A$=\"" n "\""; print n, "PRINT A$" }' > my.bas
run 0 --run my.bas
expect_line '^  65534$'

# One statement has a million parts.
awk 'BEGIN { printf "1 A$=\"X\""; for (n = 0; n < 1000000; n++) printf "+B$"; print "" }' > my.bas
run 0 --run my.bas
expect_line '^Other string work, in cycles +250,000,266 '

# A million lines are printed, with collections all the way.
printf '%s\n' '1 FOR I=0 TO 15' '2 FOR J=0 TO 65535' '3 A$="IDLE "+"HERON"' '4 PRINT A$' '5 NEXT' \
  '6 NEXT' > my.bas
run 0 --run my.bas
expect_line '^Both machines printed the same 1,048,576 lines'

# Files that are nothing like a program are refused, and promptly.
awk 'BEGIN { for (n = 0; n < 1000000; n++) print n, (n < 500000 ? "FOR I=1 TO 2" : "NEXT J") }' \
  > my.bas
expect_refusal 'my.bas:2:'

cp "$PROGRAM" my.bas
expect_refusal 'my.bas:1:'

# A file may have 64 MiB.
{ printf '1 REM'; head -c $((64 * 1024 * 1024 - 5)) /dev/zero; } > my.bas
run 0 --run my.bas
echo >> my.bas
expect_refusal 'my.bas: '

# The limit is the same for a program, however it's saved.
mark='\357\273\277'
for start in '' "$mark"; do
  for end in '\n' '\r\n' '\r'; do
    { printf "$start$end$end"'1 REM'; head -c $((64 * 1024 * 1024 - 7)) /dev/zero; } > my.bas
    run 0 --run my.bas
    printf "$end" >> my.bas
    expect_refusal "my.bas: it's too large"
  done
done

{ printf "$mark"; yes "$(printf '\r')" | head -n $((64 * 1024 * 1024)); } > my.bas
run 0 --run my.bas

# A file that never ends is refused too.
ln -sf /dev/zero my.bas
expect_refusal 'my.bas: '

rm my.bas
mkdir my.bas
expect_refusal 'my.bas'
