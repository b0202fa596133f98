# Room at the Infinite Hotel

A hotel has endlessly many rooms, and every one is full. You script who arrives. `hotel` chooses a
moving rule for each arrival, follows any guest forward, traces any room back, and draws it all as
an animated SVG.

    stet build && cp tmp/main tmp/hotel

    tmp/hotel draw examples/lesson.txt -o tmp/hotel.svg    # open this in a web browser
    tmp/hotel explain examples/lesson.txt                  # each rule both ways, and all composed
    tmp/hotel follow examples/lesson.txt arrival 2 seat 10^20
    tmp/hotel trace examples/lesson.txt 2026

The last one prints:

    room 2,026
      after arrival 3   room 2,026
      after arrival 2   room 1,013
      That's arrival 2, seat 507.

Give `-` as the script to read standard input. The exit code is 1 for a mistake in the script, a
guest or a room, 2 for a wrong command line or a script that can't be read, and 3 if the output
can't be written.

## Scripts

    # Three arrivals at a hotel that's already full.
    five guests
    an endless bus
    endlessly many buses

    follow guest 1 as Ada
    follow arrival 3 bus 1,000,000 seat 10^9 as Georg
    trace room 2026 as David

| Arrival | Room n moves to | A newcomer takes room | Name one as |
|-|-|-|-|
| `5 guests`, `a guest` | n + 5, for five | g, for guest g | `arrival 1 guest 3` |
| `an endless bus`, `a bus` | 2n | 2s − 1, for seat s | `arrival 2 seat 7` |
| `3 buses` | 4n, for three | 4s + b − 4, for bus b and seat s | `arrival 3 bus 2 seat 9` |
| `endlessly many buses` | 2n | 2q − 1, where q = (b + s − 2)(b + s − 1) / 2 + b | `arrival 3 bus 2 seat 9` |

Every bus is endless, and q is a passenger's place when all the buses empty into one queue, a
diagonal at a time. `guest 7` is whoever started in room 7. Everything is numbered from 1, and a
number can be written as `five`, `1200`, `1,200` or `10^100`.

`follow` chooses a guest for the picture and for `explain`, and `trace room` chooses whoever ends up
in that room. `as NAME` is optional. The picture shows the first twelve rooms and the chosen guests'
rooms, and folds away the rest. A coat has its arrival's color, and the guest's number, seat or
bus·seat. Up to about five chosen guests fit well on a projector.

## What's proved, and what's tested

These are proved for every list of arrivals, with numbers of any size:
- No two guests ever share a room.
- After each arrival every guest has a room, and every room has a guest.
- A finite party moves everyone along by exactly its size.
- The rooms that are worked out for a guest are exactly those that the table above gives, and the
  composed moves lead to the same rooms as the moves one by one.
- Tracing a guest's room backward gives that same guest. Following and tracing always come to an end.
- The corridor is divided into doors, folds and its endless end with no room left out or repeated.

Reading scripts, writing numbers and formulas as text, and the drawing are only tested. That
includes each chosen guest having a door, and each guest walking to the right one. The tests compare
the program with a porter who hands out rooms without formulas, and check its printed formulas and
its animation against Python's integers.
