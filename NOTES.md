# Notes

## Open questions
None.

## Rules that must always hold
1. No two guests ever share a room.
2. Every room is full after each arrival, and nobody who arrives is left without one.
3. A finite party always causes a simple shift.
4. Room numbers stay exact at any size.
5. Tracing a room backward always recovers the original guest.
6. The picture tells the truth: each guest walks to the room that the formulas give, a followed
   guest's room is never folded away, and each fold counts exactly the rooms that it hides.
7. An accepted script's arrivals are exactly those that were written, in the order written, however
   they're spread over lines. No correctly written arrival, choice of guest or stage is ever taken as
   part of a name.
8. A card never gives a room that its guest hasn't yet reached. Hovering over one gives only a room
   that it shows then, and nothing for "not here yet".
9. Every list, trace, still and stop for a stage puts the same guest in the same room: the one who's
   really there then, whatever arrives later.
10. The stepping picture never goes past a stop until the teacher clicks.
11. An arrival's name is only ever shown with the arrival that it was given to.
12. No name breaks the picture, and a `<` or `&` in one shows as itself.
13. Once the guests inside have moved, a door is empty only if its room is free.
14. Drawing never destroys a script.

## Other rules that a user would notice
- A party of 0, or 0 buses, is a mistake. A script with no arrivals is allowed.
- A power is refused if its exponent times its base's bits is over 4,000,000, so that a typing slip
  can't fill the memory. 10^1000000 is just allowed. A number written in digits has no limit.
- Number words go up to twelve. Commas in a number have to be between the thousands, and a number
  that has them can't start with 0.
- Any word of an arrival may have one comma after it. Only one after "guest", "guests", "bus" or
  "buses" ends the arrival, so `5, guests, a bus,` is two arrivals. A comma can't follow a space.
- A full stop may have spaces or a comma before it. A `follow` or `trace` line can have one only in
  its name. On a line of arrivals it goes after the name, and not before the `as`.
- A name starts after its line's first `as`, and a comma may come before or after that word. An
  arrival's name that's just a full stop is no name, and so a mistake.
- When a name is checked, a comma or a full stop parts words even with no space beside it, unless it's
  between two digits. So `Smiths,a bus` and `the L.A. bus` are mistakes, and `2.5 guests` is a name.
- A control character or a direction mark in any name shows as "�", in `explain` and in the picture's
  headings, cards and tags, so that it can't garble the words around it.
- Each run of spaces in a name, no-break ones included, becomes one plain space.
- Capitals don't matter, except in names.
- A script's lines may end in LF, CR LF, CR or any other of Unicode's line breaks: VT, FF, NEL,
  U+2028 or U+2029.
- `follow` and `trace` lines may be anywhere in a script, and are about the whole of it.
- A guest who is chosen twice is followed once, under the first name given. The first line that
  traces them decides the room and the stage, and naming the last arrival is a plain `trace room`.
- Stage 0 is written just as `0`. A script can't say `after arrival 0`, since there's no such arrival.
- If the script chooses nobody, the picture follows original guest 1. Guests with no name are
  tagged with a letter, by their order. A tag shows six characters, and the guest's card the whole name.
- No two tags are the same. A letter that's someone's name is skipped, and a guest whose tag is
  already taken gets a letter, which their card shows as in "B (Alexandra)".
- A card gains a room within a second of its own guest reaching that door. Until a newcomer does,
  theirs says "not here yet". "Traced from room 7 after arrival 2" also waits until the guest
  reaches that room in that arrival, and then stays.
- A card's first line shrinks until it fits the card, however small that makes it. A number in the
  guest's name is never shortened there.
- A line of the heading that has an arrival's name shrinks in the same way. It ends to the left of
  the buttons' place, even in a picture that has no buttons. A number in the name is never shortened.
- Newcomers and their dotted paths go around the cards, and never over or behind them.
- Printed text has every digit. In the picture, a number that doesn't fit shows its two ends and
  how many digits it has, and is never rounded. Hovering over a card's room shows all of it, except
  while the card is changing, or while an arrival plays in the stepping picture.
- A coat whose number is longer than four characters shows "…". Colors repeat after seven arrivals.
- A single room between two doors gets a door and not a fold.
- The picture is 1600 by 900, and grows to fit more chosen guests. Its list of composed formulas has
  the original guests and the last six arrivals.
- The animation takes 16 seconds for each arrival, and loops. A viewer that doesn't animate shows
  the hotel after the last arrival.
- The stepping picture's buttons are at the top right, and are gone while an arrival plays. With no
  arrivals it has none. A viewer that doesn't animate shows stage 0.
- Halfway through an arrival, the cards of the guests inside have their new rooms, and the
  newcomers' cards say "not here yet". The distant doors go on room by room, each with a guest or
  empty, unless the nearer half of them would have nobody. Then the second shows "⋯" for the rest of
  the free rooms, and the third is the next room that has a guest. The looping picture shows the
  same from when the guests inside have moved.
- The free distant doors all fill together, in the two seconds before the corridor folds up. A
  newcomer who has walked off down the corridor before that is still on the way.
- `--steps` with `--after` exits with 2, whatever the stage or the script.
- `draw` replaces its `--out` file all at once. It refuses the script's own file even if that's
  empty, and exits with 2 for a file whose start it can't read. Nothing may come before `<svg`, not
  even a space or `<?xml`. The file is looked at just before the save, and isn't locked.
- `-o /dev/stdout` and `-o /dev/stderr` add to whatever they lead to, as do their names in /dev/fd and
  /proc/self/fd. A link of your own to one is judged by the file that it leads to.
