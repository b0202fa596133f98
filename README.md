# Room at the Infinite Hotel

A hotel has endlessly many rooms, and every one is full. You script who arrives. `hotel` chooses a
moving rule for each arrival, follows any guest forward, traces any room back, and draws it all as
an animated SVG.

    stet build && cp tmp/main tmp/hotel

    tmp/hotel draw examples/lesson.txt -o tmp/hotel.svg    # open this in a web browser
    tmp/hotel explain examples/lesson.txt                  # each rule both ways, and all composed
    tmp/hotel follow examples/lesson.txt arrival 2 seat 10^20
    tmp/hotel trace examples/lesson.txt 2026

The last one prints:

    room 2,026
      after arrival 3   room 2,026
      after arrival 2   room 1,013
      That's arrival 2, seat 507.

Give `-` as the script to read standard input. The exit code is 1 for a mistake in the script, a
guest, a room, a stage or a count, 2 for a wrong command line or a script that can't be read, and 3
if the output can't be written. A pipe that closes early, as with `| head`, ends it quietly with 141.

`draw -o` replaces an existing file only if it's empty or begins with `<svg`, so a slip can't cost you
a script. Otherwise it exits with 2 and leaves the file alone. A new file, a pipe or a device gets
SVG, whatever it's called. The shell's `>` empties a file before `hotel` starts, so prefer `-o`.

## One arrival at a time

Stage K is the hotel after K arrivals, and stage 0 is the start. `draw`, `trace` and `rooms` take
`--after K`, and still read and check the whole script.

    tmp/hotel draw examples/lesson.txt --steps -o tmp/steps.svg      # waits for your clicks
    tmp/hotel draw examples/lesson.txt --after 2 -o tmp/slide.svg    # a still, with no animation
    tmp/hotel trace examples/lesson.txt 7 --after 2                  # who is in room 7 then?
    tmp/hotel rooms examples/lesson.txt --from 9 --count 3 --after 2

The last one prints:

    after arrival 2
      room 9   arrival 2, seat 5
      room 10  arrival 1, guest 5
      room 11  arrival 2, seat 6

By default `rooms` lists twelve rooms, from room 1, after the last arrival. It lists up to 1,000, and
the first may be of any size.

The `--steps` picture opens on stage 0, and each arrival takes two clicks of Next. After the first,
the guests inside have moved, the freed rooms stand empty and the newcomers wait in the street. The
second brings them in. Back jumps to the stop before. Open the file itself in a browser, since a
picture that's placed in a slide or an `<img>` gets no clicks. `--steps` can't go with `--after`.

## Scripts

    # Three arrivals at a hotel that's already full.
    five guests
    an endless bus
    endlessly many buses

    follow guest 1 as Ada
    follow arrival 3 bus 1,000,000 seat 10^9 as Georg
    trace room 2026 as David

| Arrival | Room n moves to | A newcomer takes room | Name one as |
|-|-|-|-|
| `5 guests`, `a guest` | n + 5, for five | g, for guest g | `arrival 1 guest 3` |
| `an endless bus`, `a bus` | 2n | 2s − 1, for seat s | `arrival 2 seat 7` |
| `3 buses` | 4n, for three | 4s + b − 4, for bus b and seat s | `arrival 3 bus 2 seat 9` |
| `endlessly many buses` | 2n | 2q − 1, where q = (b + s − 2)(b + s − 1) / 2 + b | `arrival 3 bus 2 seat 9` |

Every bus is endless, and q is a passenger's place when all the buses empty into one queue, a
diagonal at a time. `guest 7` is whoever started in room 7. Everything is numbered from 1, and a
number can be written as `five`, `1200`, `1,200` or `10^100`.

A line may list several arrivals, with a comma and a space between each and the next, and may end
with a full stop. They're numbered from left to right, so this is the same three arrivals as above:

    five guests, an infinite bus, infinitely many buses.

A line of arrivals may end with `as NAME`, which names the arrival just before the `as`:

    five guests as the Smiths
    a guest, an endless bus as The Choir.

The name is the rest of the line, commas and all, without one full stop at its end. So start a new
line for the next arrival. `explain` and the picture's headings then say "5 guests (the Smiths)", and
a long name shrinks its line to fit. Two arrivals may have the same name. Guests are still chosen and
described by their arrival's number, so `follow`, `trace`, `rooms` and the cards don't show it.

A name, an arrival's or a guest's, is a mistake if it has any of these in it as whole words in a row:
- an arrival, in any form that a script accepts, such as `a bus` or `1,000 guests`
- `follow guest`, `follow original guest`, `follow arrival`, `trace room` or `after arrival`

Capitals don't matter, nor do commas or full stops next to those words. So `five guests as the Smiths,
an endless bus` and `trace room 7 as Emmy after arrival 2` are refused: move those words, or reword
the name. `Paris, France` and `the school bus` are names. **A misspelt arrival isn't noticed,** so
`five guests as the Smiths, an endles bus` is one arrival with a long name, and no bus comes. Nor is
one that touches any other mark, as in `(a bus)` or `a bus#note`.

`infinite` may stand for any `endless`, and `infinitely` for `endlessly`. A no-break space (U+00A0 or
U+202F), as in pasted text, counts as a space. A `follow` or a `trace` needs a line of its own.

A `#` starts a comment, unless it comes straight after a character of a name. So `as C#` is C#, and
`as Ada # the first` is Ada.

`follow` chooses a guest for the picture and for `explain`, and `trace room` chooses whoever ends up
in that room. `trace room 7 after arrival 2` chooses whoever is in room 7 then, and follows them
through the whole lesson. `as NAME` is optional on all three.

The picture shows the first twelve rooms and the chosen guests' rooms, and folds away the rest. A
coat has its arrival's color, and the guest's number, seat or bus·seat. Up to about five chosen
guests fit well on a projector.

A script may be of any size, but its picture grows by about 110 KB for each arrival. That's 380 KB
for the lesson above, 11 MB for 100 arrivals and 100 MB for 900, and a browser is slow to open one
of many megabytes. Each chosen guest adds 10 to 20 KB for each arrival. Cards hold every digit, so a
guest whose room has a million digits adds about 4 MB for each arrival, and takes seconds to draw.
A `--steps` picture is about half as large again, and a still is about 30 KB. `rooms` takes about a
quarter of a second for each room that has a million digits.

## What's proved, and what's tested

These are proved for every script, with numbers of any size. They're about runs that give an answer,
and say nothing of one that runs out of memory.

The hotel:
- No two guests ever share a room.
- After each arrival every guest has a room, and every room has a guest.
- A finite party moves everyone along by exactly its size.
- The rooms that are worked out for a guest are exactly those that the table above gives, and the
  composed moves lead to the same rooms as the moves one by one.
- Tracing a guest's room backward gives that same guest. Working out a guest's rooms, or a room's
  guest, always comes to an end.
- At every stage, tracing the room that a guest has then gives that same guest, whatever arrives
  later. The guests that are found for a row of rooms are the ones in those rooms.

What you write:
- If a script is accepted, its arrivals are just those that you wrote, in that order, with a comma
  between any two on a line. No word before the line's first `as` is passed over. What comes after
  it, on any line, holds no arrival that a script would accept, and none of the phrases above that
  start a choice or a stage. The check of a name refuses nothing else.
- An arrival's name goes to the arrival just before the `as`, and to no other. It's the words after
  the `as`, without one full stop at the end. Showing the name is only tested.
- The chosen guests are just those that the script's `follow` and `trace` lines ask for.
- A stage that's accepted is read as its own value, and is one that the script has.
- A number that's accepted is read as its own value, and has commas only where they belong.
- Words such as `arrival 3 bus 2 seat 9`, if accepted, are read as just that guest. Where there are
  several buses, you have to say which.
- A number that's printed in full has the right digits, and is read back as the same number.

The picture's plan, which says what to draw (the drawing itself is only tested):
- The corridor is divided into doors, folds and its endless end with no room left out or repeated.
- The first twelve rooms have doors, and so does each chosen guest's room at every stage.
- Past the first twelve, a room gets a door only if the scene asks for it, or if it's alone between
  two doors.
- No two chosen guests have the same tag. Two can still look alike, as when they differ only by an
  invisible character or by how an accent was typed.
- Each walk takes its guest from the room or the seat that they had to the room that they get, and
  no two end in the same room. Someone leaves each door and seat that a scene asks for, and someone
  comes to each of those doors.
- Halfway through an arrival, a distant door has a guest just if someone moved to its room. At least
  one of the nearer half has a guest, and the rooms that "⋯" skips are all free.

Your files:
- Saving a picture is the only way that a file is written, and the file that `-o` names has always
  passed its check first. What that check lets through is only tested.

The proofs stop there. These are only tested:
- That a well-written script is accepted, the messages for one that isn't, where a line ends and
  a comment starts, and which `as NAME` and which traced stage go with which guest.
- Putting the numbers into sentences and formulas. Python works out the printed formulas forward and
  backward, and checks each line that `follow`, `trace` and `rooms` print. It asks at every stage,
  so it also checks that each command uses the stage that was asked for.
- That each scene asks for the right doors and seats, and turning the plan into SVG, which includes
  each fold's count and the shortening of long numbers. Python reads the animation before and after
  the walks, with rooms of over 1,000 digits. It checks each door, fold, card and formula, where each
  guest sets out and arrives, and the dotted paths. It also checks that the loop shows the halfway
  distant doors from when the guests inside have moved until the last newcomer sets out.
- That a card never shows a room before its guest reaches it, and that no walk or dotted path goes
  over a card. Python checks both in each of those pictures, from the times and the paths in the SVG.
- That hovering over a card gives only the room that it shows. If Chromium is installed, a test hovers
  there five times a second, in all three kinds of picture.
- That a browser plays it. If Chromium is installed, a test looks there at who stands at each door,
  through two loops of the animation, at whether each door's and fold's number fits its plate, and
  at whether each card's text fits its card. No other browser is tried.
- That a still is just what the animation shows at that stage, and that the stepping picture stops on
  those stills and halfway between them. Python checks each stop's doors, street and cards.
- That the stepping picture never goes past a stop without a click, and that a stop looks the same
  however you got there. If Chromium is installed, a test clicks through it there, forward and back,
  during the walks and in bursts. It also checks that the buttons cover nothing.
- That an arrival's name is shown in its own headings and nowhere else, with `<` and `&` as
  themselves. Python compares each kind of picture, and the printed text, with and without the names.
  If Chromium is installed, a test checks there that names of up to 20,000 characters stay in their
  line, clear of the buttons.
- That a guest's name shows on their card just as an arrival's does in a heading, and that no control
  character or direction mark gets into a picture.
- The command line, its exit codes, which files `draw` will replace, and that a picture is saved whole or not at all.

The tests also compare the hotel with a porter who hands out rooms without formulas. That the
corridor fits the picture's width is checked each time it's drawn, and so is that nothing is moving or
fading at a halfway stop.
