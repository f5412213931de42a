#!/bin/sh
# Runs the built program at the sizes that the spec speaks of. It panics if either machine prints
# or holds a wrong string, so the exit codes check that too.
set -eu
. "$(dirname "$0")/helpers.sh"

# With the defaults, the old machine freezes for minutes and the new one for less than a second.
run 0
expect_line 'old search: frozen for 3 min'
expect_line 'by the clock +3 min [0-9]+ s +[0-9]+ ms$'
expect_line 'bytes of links +0 +5,004$'
expect_line '^Both machines told the same 200 fortunes'
[ "$(wc -L < out)" -le 80 ]

# All of RAM is in use, and the links only just fit.
run 0 --cards 4200 --space 52671 --visitors 1000
expect_line '^Both machines told the same 1,000 fortunes'

# All of RAM is in use, and the old machine collects for every visitor. This is the slowest kind.
run 1 --cards 4900 --space 50571
expect_line '^Fortunes told +200 +0$'
expect_line 'OUT OF STRING SPACE \(back-links\)'
expect_line '^Checked: every live string is intact'

# The descriptors take all of RAM.
run 1 --cards 21757 --space 0
expect_line 'OUT OF STRING SPACE \(old search\)'

run 2 --cards 21757 --space 1
