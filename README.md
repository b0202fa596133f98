# Room at the Infinite Hotel

This program is for a lesson on infinity. A hotel has endlessly many rooms, and every one is full.
You write a script that says who arrives, and `hotel` finds room for them all. It draws the moves as
an animated SVG, follows any guest to their last room, and traces any room back to its guest.

## A first lesson

This script is examples/lesson.txt. It brings three arrivals, and chooses three guests to watch.

    # Three arrivals at a hotel that's already full.
    five guests
    an endless bus
    endlessly many buses

    follow guest 1 as Ada
    follow arrival 3 bus 1,000,000 seat 10^9 as Georg
    trace room 2026 as David

From the project's folder, build the program, draw the lesson, and ask who ends up in room 2026:

    stet build && cp tmp/main tmp/hotel
    tmp/hotel draw examples/lesson.txt -o tmp/hotel.svg
    tmp/hotel trace examples/lesson.txt 2026

Open tmp/hotel.svg in a web browser to watch the guests move. The last command prints this:

    room 2,026
      after arrival 3   room 2,026
      after arrival 2   room 1,013
      That's arrival 2, seat 507.

`explain` prints each arrival's rule forward and backward, and then all the moves composed. `follow`
lists one guest's rooms.

    tmp/hotel explain examples/lesson.txt
    tmp/hotel follow examples/lesson.txt arrival 2 seat 10^20

## Teaching one arrival at a time

Stage K is the hotel after K arrivals, and stage 0 is the start. `draw`, `trace` and `rooms` take
`--after K`, and still read and check the whole script.

    tmp/hotel draw examples/lesson.txt --steps -o tmp/steps.svg      # waits for your clicks
    tmp/hotel draw examples/lesson.txt --after 2 -o tmp/slide.svg    # a still, with no animation
    tmp/hotel trace examples/lesson.txt 7 --after 2                  # who is in room 7 then?
    tmp/hotel rooms examples/lesson.txt --from 9 --count 3 --after 2

The last command prints this:

    after arrival 2
      room 9   arrival 2, seat 5
      room 10  arrival 1, guest 5
      room 11  arrival 2, seat 6

By default `rooms` lists twelve rooms, from room 1, after the last arrival. It lists up to 1,000, and
the first may be of any size.

The `--steps` picture opens on stage 0, and each arrival takes two clicks of Next. After the first,
the guests inside have moved, the freed rooms stand empty and the newcomers wait in the street. The
second brings them in. Back jumps to the stop before. Open the file itself in a browser, since a
picture that's placed in a slide or an `<img>` gets no clicks. Giving `--steps` with `--after` is a
wrong command line.

## Writing a script

### Arrivals

| Arrival | Room n moves to | A newcomer takes room | Describe a newcomer as |
|-|-|-|-|
| `5 guests`, `a guest` | n + 5, for five | g, for guest g | `arrival 1 guest 3` |
| `an endless bus`, `a bus` | 2n | 2s − 1, for seat s | `arrival 2 seat 7` |
| `3 buses` | 4n, for three | 4s + b − 4, for bus b and seat s | `arrival 3 bus 2 seat 9` |
| `endlessly many buses` | 2n | 2q − 1, where q = (b + s − 2)(b + s − 1) / 2 + b | `arrival 3 bus 2 seat 9` |

Every bus is endless, and q is a passenger's place when all the buses empty into one queue, a
diagonal at a time. Everything is numbered from 1, and a number can be written as `five`, `1200`,
`1,200` or `10^100`. `infinite` may stand for any `endless`, and `infinitely` for `endlessly`.

A line may list several arrivals, with a comma and a space between each and the next, and may end
with a full stop. They're numbered from left to right, so this brings the first lesson's arrivals:

    five guests, an infinite bus, infinitely many buses.

A `#` starts a comment, unless it comes straight after a character of a name. So `as C#` is C#, and
`as Ada # the first` is Ada. A no-break space (U+00A0 or U+202F), as in pasted text, counts as a space.

### Choosing guests

`follow` chooses a guest for the picture and for `explain`. Describe a newcomer as the table does, or
write `guest 7` for whoever started in room 7. `trace room 7` chooses whoever ends up in that room.
`trace room 7 after arrival 2` chooses whoever is there at that stage, and follows them through the
whole lesson. Each of these needs a line of its own.

The picture shows the first twelve rooms and the chosen guests' rooms. It folds away the rest, except
for a single room between two doors. A coat has its arrival's color, and the guest's number, seat or
bus·seat. A chosen guest also has a tag over their head and a card that lists their rooms. Up to
about five chosen guests fit well on a projector.

### Names

Any line may end with `as NAME`, which names its guest, or the arrival just before the `as`:

    five guests as the Smiths
    a guest, an endless bus as The Choir.

The name is all that follows the line's first `as`, commas included, so start a new line for the next
arrival. An arrival's name leaves out one full stop at its end. `explain` and the picture's headings
then say "5 guests (the Smiths)". Two arrivals may have the same name. Guests are still chosen and
described by their arrival's number, so `follow`, `trace`, `rooms` and the cards don't show it.

A name, an arrival's or a guest's, is a mistake if it has any of these in it as whole words in a row:
- an arrival, in any form that a script accepts, such as `a bus` or `1,000 guests`
- `follow guest`, `follow original guest`, `follow arrival`, `trace room` or `after arrival`

Capitals don't matter, nor do commas or full stops next to those words. So `five guests as the Smiths,
an endless bus` and `trace room 7 as Emmy after arrival 2` are refused: move those words, or reword
the name. `Paris, France` and `the school bus` are names. **A misspelt arrival isn't noticed,** so
`five guests as the Smiths, an endles bus` is one arrival with a long name, and no bus comes. Nor is
one that touches any other mark, as in `(a bus)` or `a bus#note`.

## Files, sizes and exit codes

`draw` prints its picture, unless `-o` gives a file to save it in. It replaces an existing file only
if that's empty or begins with `<svg`, so a slip can't cost you a script. Otherwise it exits with 2
and leaves the file alone. A file is replaced all at once or not at all. A new file, a pipe or a
device gets SVG, whatever it's called. The shell's `>` empties a file before `hotel` starts, so
prefer `-o`.

A script may be of any size, but its picture grows by about 110 KB for each arrival. That's 380 KB
for the first lesson, 11 MB for 100 arrivals and 100 MB for 900, and a browser is slow to open one
of many megabytes. Each chosen guest adds 10 to 20 KB for each arrival. Cards hold every digit, so a
guest whose room has a million digits adds about 4 MB for each arrival, and takes seconds to draw.
A `--steps` picture is about half as large again, and a still is about 30 KB. `rooms` takes about a
quarter of a second for each room that has a million digits.

Give `-` as the script to read standard input. The exit code is 1 for a mistake in the script, a
guest, a room, a stage or a count. It's 2 for a wrong command line or a script that can't be read,
and 3 if the output can't be written. A pipe that closes early, as with `| head`, ends the program
quietly with 141.

## What's proved

`stet prove` proves the following for every script, with numbers of any size. The proofs are about
runs that give an answer, and say nothing of one that runs out of memory.

**The hotel's rooms are right.**
- No two guests ever share a room.
- After each arrival every guest has a room, and every room has a guest.
- A finite party moves everyone along by exactly its size.
- The rooms that are worked out for a guest are exactly those that the table above gives, and the
  composed moves lead to the same rooms as the moves one by one.
- At every stage, tracing the room that a guest has then gives that same guest, whatever arrives
  later. The guests that are found for a row of rooms are the ones in those rooms.
- Working out a guest's rooms, or a room's guest, always comes to an end.

**A script that's accepted is read as you wrote it.**
- Its arrivals are just those that you wrote, in that order, with a comma between any two on a line.
  No word before the line's first `as` is passed over. What comes after it, on any line, holds no
  arrival that a script would accept, and none of the phrases above that start a choice or a stage.
  The check of a name refuses nothing else.
- An arrival's name goes to the arrival just before the `as`, and to no other. It's the words after
  the `as`, without one full stop at the end.
- The chosen guests are just those that the script's `follow` and `trace` lines ask for. Words such
  as `arrival 3 bus 2 seat 9` are read as just that guest, and where there are several buses, you
  have to say which.
- A number is read as its own value, and has commas only where they belong. A stage is also one that
  the script has.
- A number that's printed in full has the right digits, and is read back as the same number.

**The picture's plan, which says what to draw, is true to the hotel.**
- The corridor is divided into doors, folds and its endless end with no room left out or repeated.
- The first twelve rooms have doors, and so does each chosen guest's room at every stage. Any other
  room gets a door only if the scene asks for it, or if it's alone between two doors.
- No two chosen guests have the same tag. Two can still look alike, as when they differ only by an
  invisible character or by how an accent was typed.
- Each walk takes its guest from the room or the seat that they had to the room that they get, and
  no two end in the same room. Someone leaves each door and seat that a scene asks for, and someone
  comes to each of those doors.
- Halfway through an arrival, a distant door has a guest just if someone moved to its room. At least
  one of the nearer half has a guest, and the rooms that "⋯" skips are all free.

**Saving a picture is the only way that a file is written,** and the file that `-o` names has always
passed its check first.

Two more rules aren't proved, but are checked each time a picture is drawn. The corridor has to fit
the picture's width, and nothing may be moving or fading at a halfway stop.

## What's only tested

Everything else is only tested. `stet test --scripts` runs all the tests.

**Reading and saving.** It's tested that a well-written script is accepted, and that a bad one gets
the right message. So are where a line ends, where a comment starts, and which name and which traced
stage go with which guest. The command line, the exit codes, which files `draw` will replace, and
that it saves a whole picture or none are tested too.

**The printed text.** Putting the numbers into sentences and formulas isn't proved. A second hotel,
written in Python, runs the printed formulas both ways, and checks what `follow`, `trace` and `rooms`
print at every stage. The tests also compare the hotel with a porter who hands out rooms without
formulas.

**The drawing.** It isn't proved that each scene asks for the right doors and seats, or that the SVG
follows the plan. So Python reads the looping picture, the stills and the stops, with rooms of over
1,000 digits. It compares the doors, folds, walks, cards and formulas with its own hotel, and the
three kinds of picture with each other. It also checks that no card gives a room too early, and that
no walk or dotted path goes over a card. Other tests check that a name is shown only where it
belongs, with `<` and `&` as themselves and with no control character or direction mark.

**What a browser shows.** If Chromium is installed, tests play the loop there, click through the
stepping picture, and hover over the cards. They check that the right guest is at each door, that no
stop is passed without a click, and that a stop looks the same however it's reached. They also check
that hovering gives only the room that a card shows, that the buttons cover nothing, and that numbers
and names fit their places. No other browser is tried.
