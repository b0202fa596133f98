# Reviews

## 2027-01-07, at 52488b4

Two bugs, both on the picture's cards. I found no wrong room in any printed answer.

### Bugs, worst first

1. **In the looping picture, hovering over a card gives a room before its guest gets there.**
   - Input: `hotel draw examples/lesson.txt -o hotel.svg`, opened in Chromium. At second 38, put the
     pointer on the start of each card's second line.
   - Right answer: Ada's card shows room 12 and David's 1,013, so hovering should give those.
     Georg's says "not here yet", so it should give nothing. NOTES.md's rule 8 is "A card never
     gives a room that its guest hasn't yet reached", and it also says that hovering over a card's
     room shows all of that room.
   - What it did: the text under the pointer had the tooltips "room 24" for Ada, "room 2,026" for
     David and "room 1,002,000,996,999,000,001" for Georg. Nobody had moved yet. It's so from the
     start of each arrival: at second 5, Ada is in room 1 and her card's tooltip is "room 6". The
     stops of the `--steps` picture gave the right rooms.

2. **A direction mark in a guest's name turns their card around, digits and all.** The mark is
   invisible, and could come with pasted text, though rarely.
   - Input: `printf 'five guests\nfollow guest 123 as \342\200\256Emmy\n' | hotel draw - -o hotel.svg`,
     opened in Chromium. The name starts with U+202E.
   - Right answer: the card still says "original guest 123". NOTES.md's rule 12 is "No name breaks
     the picture". `explain` shows such a mark as "�", and so does an arrival's heading.
   - What it did: the card reads "321 tseug lanigiro :ymmE". With U+202B before the name שרה, the
     name moved to the far end of the line, after "traced from room 77 after arrival 1". The last
     ticket asks that pictures with no arrival names stay the same, which a mend would go against
     for these names.

### For the owner to decide

Each of these follows a written rule or a gap that's named, and could still catch a teacher out.
All exit with 0 and give no warning.

- **Arrivals after an `as` vanish into the name.** `five guests as the Smiths, an endless bus as The
  Choir` is one arrival, and so is `five guests as well as an endless bus`, which is named "well as
  an endless bus". No bus comes, so the rooms aren't the ones that the teacher meant. `follow`,
  `trace` and `rooms` show no name that would give it away. This is the open question in NOTES.md.
- **A piped script can be lost.** `cat lesson.txt | hotel draw - -o lesson.txt` replaces the script
  with the picture. Should `draw` refuse to replace a file that isn't an SVG?
- **A name ends at " #".** `a bus as Team #1` is named "Team", as `Team #2` would be.
- **A guest's second name is dropped.** After `a bus`, the lines `follow guest 1 as Ada` and
  `trace room 2 as Emmy` choose the same guest. Emmy appears nowhere, and nothing says why.
- **Two tags can look the same.** "Zoë" typed with U+00EB and with e + U+0308 gave two guests the
  tag "Zoë", and neither got a letter. So did "Ada" with and without a zero-width space.

### What I tried

- 400 generated scripts of up to eight arrivals, with names, comments, mixed line ends, and numbers
  around 12, 10,000, 2^63 and up to 10^160. `rooms`, `trace` and `follow` agreed with a separate
  model, at a random stage of each. All three kinds of picture were well-formed, and each "Arrival"
  heading had just its own name.
- About 50 odd lines: full stops, commas and `#` around a name, `as` as a name, markup, control
  characters, emoji, right-to-left text and Unicode's other spaces. Also bad rooms, stages and counts.
- In Chromium: frames of the loop, hovering, and the stepping picture forward and back with double
  clicks. No other browser was tried.
- A script that's doubled, cut short or in UTF-16, the program's output as its script, `--out`
  through links and to a folder, and six runs that save to one file at once.
- Sizes: 1,000 followed guests drew in 0.7 s, 900 arrivals in 1.3 s, and three arrivals of
  10^1000000 buses in 17 s. Tracing a room of a million digits took 0.6 s.
