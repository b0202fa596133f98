# Notes

## Open questions
- The spec lets the command choose its rule for endlessly many buses. Prime powers would leave rooms
  empty. Triangular rooms would double the digits of every room number at each such arrival, and
  powers of two would put bus 10^12 in a room too long to write down. So the passengers queue along
  diagonals, and then come in as one bus does. Would the teacher rather show one of the others?
- Should scripts be read more loosely? These are refused, with their line's number: several arrivals
  on one line, as the spec lists them, "infinitely many buses", and a no-break space between words,
  as pasted text may have. A `#` in a name starts a comment, so `as C#` is silently named C.
- Should a script's size be limited? Only each power is. The picture takes about 100 KB for each
  arrival, and much more time and space if many arrivals have numbers like 10^1000000.

## Rules that must always hold
1. No two guests ever share a room.
2. Every room is full after each arrival, and nobody who arrives is left without one.
3. A finite party always causes a simple shift.
4. Room numbers stay exact at any size.
5. Tracing a room backward always recovers the original guest.
6. The picture tells the truth: each guest walks to the room that the formulas give, a followed
   guest's room is never folded away, and each fold counts exactly the rooms that it hides.

## Other rules that a user would notice
- A party of 0, or 0 buses, is a mistake. A script with no arrivals is allowed.
- A power is refused if its exponent times its base's bits is over 4,000,000, so that a typing slip
  can't fill the memory. 10^1000000 is just allowed. A number written in digits has no limit.
- Number words go up to twelve. Commas in a number have to be between the thousands, and a number
  that has them can't start with 0.
- Capitals don't matter, except in names. A `#` starts a comment anywhere, even in a name.
- A script's lines may end in LF, CR LF, CR or any other of Unicode's line breaks: VT, FF, NEL,
  U+2028 or U+2029.
- `follow` and `trace` lines may be anywhere in a script, and are about the whole of it.
- A guest who is chosen twice is followed once, under the first name given.
- If the script chooses nobody, the picture follows original guest 1. Guests with no name are
  tagged with a letter, by their order. A tag shows six characters, and the guest's card the whole name.
- No two tags are the same. A letter that's someone's name is skipped, and a guest whose tag is
  already taken gets a letter, which their card shows as in "B (Alexandra)".
- Printed text has every digit. In the picture, a number that doesn't fit shows its two ends and
  how many digits it has, and is never rounded. Hovering over a card's room shows all of it.
- A coat whose number is longer than four characters shows "…". Colors repeat after seven arrivals.
- A single room between two doors gets a door and not a fold.
- The picture is 1600 by 900, and grows to fit more chosen guests. Its list of composed formulas has
  the original guests and the last six arrivals.
- The animation takes 16 seconds for each arrival, and loops. A viewer that doesn't animate shows
  the hotel after the last arrival.
- `draw` replaces its `--out` file all at once, and refuses to replace the script, even one that
  comes by `- < FILE`. It can't tell where a script that comes through a pipe is from.
