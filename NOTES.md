# Notes

## Rules that must always hold
1. No two guests ever share a room.
2. Every room is full after each arrival, and nobody who arrives is left without one.
3. A finite party always causes a simple shift.
4. Room numbers stay exact at any size.
5. Tracing a room backward always recovers the original guest.
6. Every list, trace, still and stop for a stage puts the same guest in the same room: the one who's
   really there then, whatever arrives later.
7. An accepted script's arrivals are exactly those that were written, in the order written, however
   they're spread over lines. No correctly written arrival, choice of guest or stage is ever taken as
   part of a name.
8. The picture tells the truth: each guest walks to the room that the formulas give, a followed
   guest's room is never folded away, and each fold counts exactly the rooms that it hides. Once the
   guests inside have moved, a door is empty only if its room is free.
9. A card never gives a room that its guest hasn't yet reached. Hovering over one gives only a room
   that it shows then, and nothing for "not here yet".
10. The stepping picture never goes past a stop until the teacher clicks.
11. An arrival's name is only ever shown with the arrival that it was given to. No name breaks the
    picture, and a `<` or `&` in one shows as itself.
12. Drawing never destroys a script.

## Other rules that a user would notice

### Scripts
- Capitals don't matter, except in names. A line may end in LF, CR LF, CR or any other of Unicode's
  line breaks: VT, FF, NEL, U+2028 or U+2029.
- A script may have no arrivals, but a party of 0, or 0 buses, is a mistake. So is `after arrival 0`,
  and `--after` takes stage 0 only as `0`.
- Number words go up to twelve. Commas in a number have to be between the thousands, and a number
  that has them can't start with 0.
- A power is refused if its exponent times its base's bits is over 4,000,000, so that a typing slip
  can't fill the memory. 10^1000000 is just allowed. A number written in digits has no limit.
- Any word of an arrival may have one comma after it. Only one after "guest", "guests", "bus" or
  "buses" ends the arrival, so `5, guests, a bus,` is two arrivals. A comma can't follow a space.
- A full stop may have spaces or a comma before it. A `follow` or `trace` line can have one only in
  its name. On a line of arrivals it goes after the name, and not before the `as`.
- `follow` and `trace` lines may be anywhere in a script, and are about the whole of it. A guest who
  is chosen twice is followed once, under the first name given. The first line that traces them
  decides the room and the stage, and tracing from the last arrival is a plain `trace room`.

### Names
- A comma may come before or after the `as`. Each run of spaces in a name becomes one plain space,
  and an arrival's name that's just a full stop is a mistake.
- When a name is checked, a comma or a full stop parts words even with no space beside it, unless it's
  between two digits. So `Smiths,a bus` and `the L.A. bus` are mistakes, and `2.5 guests` is a name.
- Wherever a name is shown, a control character or a direction mark in it becomes "�". Headings and
  cards show the whole name, with no number in it shortened, and its line shrinks to fit, however
  small that makes it. Such a heading ends to the left of the buttons' place, even with no buttons.
- A tag shows six characters of a name. A guest who has no name, or whose tag is taken, gets a letter
  by their order, and a letter that's someone's name is skipped. A card gives both, as in
  "B (Alexandra)".

### The picture
- It's 1600 by 900, and grows to fit more chosen guests. If the script chooses nobody, it follows
  original guest 1. Its list of composed formulas has the original guests and the last six arrivals.
- Printed text has every digit. In the picture, a number that doesn't fit shows its two ends and how
  many digits it has, and is never rounded. A coat whose number is longer than four characters shows
  "…". The coats' colors repeat after seven arrivals.
- The animation takes 16 seconds for each arrival, and loops. A viewer that doesn't animate shows the
  last stage, or stage 0 of the stepping picture.
- The stepping picture's buttons are at the top right, and are gone while an arrival plays. With no
  arrivals it has none.
- A card gains a room within a second of its own guest reaching that door, so halfway through an
  arrival only the guests inside have theirs. Until then a newcomer's card says "not here yet".
  "Traced from room 7 after arrival 2" comes with that room, and then stays. Hovering over a card's
  room gives every digit, except while the card changes, or an arrival plays in the stepping picture.
- Newcomers' walks and dotted paths go around the cards, and never over or behind them. But as an
  arrival drives in, whoever is in seat 12, or is a party's guest 12, can brush a card's left edge.
- Once the guests inside have moved, the distant doors go on room by room, each with a guest or
  empty, unless the nearer half of them would have nobody. Then the second shows "⋯" for the rest of
  the free rooms, and the third is the next room that has a guest. The free ones all fill together,
  in the two seconds before the corridor folds up, so a newcomer who has walked off down the corridor
  before that is still on the way.

### Saving
- `draw -o` looks at its file just before the save, and doesn't lock it. It exits with 2 for the
  script's own file even if that's empty, for a file whose start it can't read, and for one with even
  a space or `<?xml` before its `<svg`. `/dev/stdout` and `/dev/stderr` are added to whatever they
  lead to, as are their names in /dev/fd and /proc/self/fd, but a link of your own to one is judged by
  the file that it leads to.
