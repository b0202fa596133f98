# Reviews

## 2027-01-07, at 52488b4

Two bugs, both on the picture's cards. I found no wrong room in any printed answer.

### Bugs, worst first

1. **In the looping picture, hovering over a card gives a room before its guest gets there.**
   - Input: `hotel draw examples/lesson.txt -o hotel.svg`, opened in Chromium. At second 38, put the
     pointer on the start of each card's second line.
   - Right answer: Ada's card shows room 12 and David's 1,013, so hovering should give those.
     Georg's says "not here yet", so it should give nothing. NOTES.md's rule 8 is "A card never
     gives a room that its guest hasn't yet reached", and it also says that hovering over a card's
     room shows all of that room.
   - What it did: the text under the pointer had the tooltips "room 24" for Ada, "room 2,026" for
     David and "room 1,002,000,996,999,000,001" for Georg. Nobody had moved yet. It's so from the
     start of each arrival: at second 5, Ada is in room 1 and her card's tooltip is "room 6". The
     stops of the `--steps` picture gave the right rooms.

2. **A direction mark in a guest's name turns their card around, digits and all.** The mark is
   invisible, and could come with pasted text, though rarely.
   - Input: `printf 'five guests\nfollow guest 123 as \342\200\256Emmy\n' | hotel draw - -o hotel.svg`,
     opened in Chromium. The name starts with U+202E.
   - Right answer: the card still says "original guest 123". NOTES.md's rule 12 is "No name breaks
     the picture". `explain` shows such a mark as "�", and so does an arrival's heading.
   - What it did: the card reads "321 tseug lanigiro :ymmE". With U+202B before the name שרה, the
     name moved to the far end of the line, after "traced from room 77 after arrival 1". The last
     ticket asks that pictures with no arrival names stay the same, which a mend would go against
     for these names.

### For the owner to decide

Each of these follows a written rule or a gap that's named, and could still catch a teacher out.
All exit with 0 and give no warning.

- **Arrivals after an `as` vanish into the name.** `five guests as the Smiths, an endless bus as The
  Choir` is one arrival, and so is `five guests as well as an endless bus`, which is named "well as
  an endless bus". No bus comes, so the rooms aren't the ones that the teacher meant. `follow`,
  `trace` and `rooms` show no name that would give it away. This is the open question in NOTES.md.
- **A piped script can be lost.** `cat lesson.txt | hotel draw - -o lesson.txt` replaces the script
  with the picture. Should `draw` refuse to replace a file that isn't an SVG?
- **A name ends at " #".** `a bus as Team #1` is named "Team", as `Team #2` would be.
- **A guest's second name is dropped.** After `a bus`, the lines `follow guest 1 as Ada` and
  `trace room 2 as Emmy` choose the same guest. Emmy appears nowhere, and nothing says why.
- **Two tags can look the same.** "Zoë" typed with U+00EB and with e + U+0308 gave two guests the
  tag "Zoë", and neither got a letter. So did "Ada" with and without a zero-width space.

### What I tried

- 400 generated scripts of up to eight arrivals, with names, comments, mixed line ends, and numbers
  around 12, 10,000, 2^63 and up to 10^160. `rooms`, `trace` and `follow` agreed with a separate
  model, at a random stage of each. All three kinds of picture were well-formed, and each "Arrival"
  heading had just its own name.
- About 50 odd lines: full stops, commas and `#` around a name, `as` as a name, markup, control
  characters, emoji, right-to-left text and Unicode's other spaces. Also bad rooms, stages and counts.
- In Chromium: frames of the loop, hovering, and the stepping picture forward and back with double
  clicks. No other browser was tried.
- A script that's doubled, cut short or in UTF-16, the program's output as its script, `--out`
  through links and to a folder, and six runs that save to one file at once.
- Sizes: 1,000 followed guests drew in 0.7 s, 900 arrivals in 1.3 s, and three arrivals of
  10^1000000 buses in 17 s. Tracing a room of a million digits took 0.6 s.

## 2027-01-07, second review, at f90bdac

Two slight bugs in the picture, neither of which gives a wrong room or loses data. The code hasn't
changed since the review above, so its bugs and questions still stand.

### Bugs, worst first

1. **The passenger in seat 12 passes over a card as the bus drives in.** It's faint and brief.
   - Input: `printf 'a bus\nfollow arrival 1 seat 12 as Ada\n' | hotel draw - -o hotel.svg`, in
     Chromium at second 4.3. It's also in examples/lesson.txt at second 36.3, for three passengers.
   - Right answer: nobody touches a card. NOTES.md says that newcomers "go around the cards, and
     never over or behind them".
   - What it did: Ada is drawn over her card's left edge for about a third of a second, while she
     fades in, at up to about a quarter of full strength. The card can still be read.

2. **A very long number in a guest's name is shortened on their card.** Few names would have one.
   - Input: `follow guest 1 as 1,000,000,000,000,000,000,000,000,000,000`, drawn with `--after 0`.
   - Right answer: the name as written. NOTES.md says that a card shows "the whole name", and that
     its first line shrinks to fit. `explain` prints it whole.
   - What it did: the card reads "[1,000…000: 31 digits]: original guest 1".

### For the owner to decide

Each of these follows a written rule or a gap that's named. All exit with 0 and give no warning.

- **A stage that's written after the name traces another guest.** After `five guests, a bus, a bus`,
  the line `trace room 7 as Emmy after arrival 2` traces room 7 at the end, and finds arrival 3,
  seat 4. The teacher meant arrival 2, seat 4. `explain` heads it "Emmy after arrival 2: room 7",
  which reads much like what was asked for. A `follow` after a name vanishes in the same way, as in
  `five guests as the Smiths, follow guest 2 as Bob`. NOTES.md's open question asks only about
  arrivals. Should these be mistakes too?
- **In the looping picture, every distant door stands empty after the guests have moved.** With
  `five guests`, that's from about second 7 to second 13. From second 8.8, rooms 6 to 12 have their
  guests and rooms 13 onward look free, though only five were freed. The `--steps` picture shows
  those guests, and README.md promises them only there. Should the loop show them too?
- **`-o` writes SVG whatever the file is called.** `-o hotel.ppm` and `-o hotel.png` both hold SVG,
  and `-o other-lesson.txt` replaces that other script with the picture.

### What I tried

- The stepping picture on Chromium's real clock: Next and Back after 100 s at a stop, 100 s in a
  background tab during a walk, a stalled page, taps, and the other mouse buttons. It always came
  to the right stop. The loop also went on properly after 72 s in a background tab.
- The pictures inside an `<img>`, an `<iframe>` and an `<object>`, and in a 1024 by 768 window.
  With 99 arrivals they opened in 4 s or less, and played at about 43 frames a second.
- All 718 stops of 60 generated lessons, with up to ten arrivals, seven chosen guests and numbers
  up to 10^100. No heading, formula, plate or card's text overlapped another or left its place.
  I also looked at frames during the folding and the walks. No other browser was tried.
- About 30 odd command lines, a script that comes slowly and is split inside a character, and names
  with U+FFFF, NUL, joined emoji, Arabic, Hebrew and Persian.
- Saving to a named pipe, past a limit on the file's size, with a bad script or stage, and
  interrupted. A failed run always left the old file whole, and a saved one kept its mode.
- Sizes: `--steps` with rooms of a million digits or more took up to 10 s, a still of a script with
  100,000 arrivals 0.8 s, and one with 3,000 chosen guests 0.2 s.
