# Notes

## Open questions
- The spec lets the command choose its rule for endlessly many buses. Prime powers would leave rooms
  empty. Triangular rooms would double the digits of every room number at each such arrival, and
  powers of two would put bus 10^12 in a room too long to write down. So the passengers queue along
  diagonals, and then come in as one bus does. Would the teacher rather show one of the others?

## Rules that must always hold
1. No two guests ever share a room.
2. Every room is full after each arrival, and nobody who arrives is left without one.
3. A finite party always causes a simple shift.
4. Room numbers stay exact at any size.
5. Tracing a room backward always recovers the original guest.
6. The picture tells the truth: each guest walks to the room that the formulas give, a followed
   guest's room is never folded away, and each fold counts exactly the rooms that it hides.
