#!/bin/sh
# Runs huge numbers and long scripts through the built program, $PROGRAM, in an empty folder.
set -eu

printf 'five guests\nan endless bus\nendlessly many buses\n' > lesson

# Original guest 10^1000000 ends up in room 4 × 10^1000000 + 20, and is traced back from there.
"$PROGRAM" follow lesson guest 10^1000000 > followed
room=$(tail -n 1 followed | sed 's/.* //')
printf '%s\n' "$room" | tr -d , > digits
[ "$(wc -c < digits)" -eq 1000002 ]
grep -qx '40*20' digits

printf 'trace room %s\n' "$room" | cat lesson - | "$PROGRAM" explain - | tail -n 1 > traced
printf "  That's %s.\n" "$(head -n 1 followed)" | cmp - traced

echo 'follow guest 10^100000' | cat lesson - | "$PROGRAM" draw - -o huge.svg
grep -qF '>100,001 digits<' huge.svg

# The longest list, of rooms with 10,001 digits.
"$PROGRAM" rooms lesson --from 10^10000 --count 1,000 --after 1 | tr -d , > listed
[ "$(wc -l < listed)" -eq 1001 ]
tail -n 1 listed | grep -qx '  room 10*999  original guest 10*994'

# 300 arrivals.
for _ in $(seq 100); do cat lesson; done > long
"$PROGRAM" draw long -o long.svg
grep -qF 'After arrival 300 of 300' long.svg
"$PROGRAM" draw long --after 299 | grep -c 'After arrival 299 of 300' | grep -qx 1
"$PROGRAM" draw long --steps | grep -c '>Next<' | grep -qx 600

# A million arrivals on one line.
yes 'a guest,' | head -n 1000000 | tr '\n' ' ' | "$PROGRAM" trace - 5 | tail -n 1 > traced
echo "  That's arrival 999996, guest 1." | cmp - traced

# 100,000 named arrivals, and a name of a million characters.
seq 100000 | sed 's/.*/a guest as Class &/' | "$PROGRAM" explain - > named
[ "$(grep -c '^Arrival \([0-9]*\): 1 guest (Class \1)$' named)" -eq 100000 ]
{ printf 'a bus as '; yes 'R&D' | head -n 250000 | tr '\n' ' '; } | "$PROGRAM" draw - --steps > named
[ "$(grep -oF 'R&amp;D' named | wc -l)" -eq 750000 ]

# An arrival at the end of a name of a million words.
code=0
{ printf 'a bus as '; yes 'the bus,' | head -n 500000 | tr '\n' ' '; echo '10^1000000 buses'; } |
  "$PROGRAM" explain - 2> refused || code=$?
[ "$code" -eq 1 ]
grep -qF '"10^1000000 buses" in it' refused
