#!/bin/sh
# Takes a short walk through the built program, $PROGRAM.
set -eu

printf 'go library\nyear 1000\nquit\n' | "$PROGRAM" > out
grep -qF '== The Library, year 1000 ==' out

# Bytes that aren't text, and a line of ten megabytes, don't end the visit.
{ printf '\377\376\000\n'; head -c 10000000 /dev/zero | tr '\0' x; printf '\ngo gate\n'; } |
  "$PROGRAM" > out
grep -qF '== The Gate, year 600 ==' out

# Nor does a question of a million clauses stall it.
{ printf 'ask '; yes 'x about' | head -n 1000000 | tr '\n' ' '; printf 'heron\n'; } | "$PROGRAM" > out
grep -qF 'The heron answers.' out
