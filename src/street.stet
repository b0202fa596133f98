// The street where an arrival waits: a party on the sidewalk, or buses one above another.
import markup
import ./arrivals { Arrival }
import ./diagonals { Ticket }
import ./formula { Positive, positive }
import ./numbers { exact }
import ./panels
import ./scenery { gold, ink, muted, night }

const shown_seats = 12
const shown_buses = 4
const seat_width = 56
const row_height = 88
const first_seat_x = 124
const street_width = 850

// The newcomers who can be seen waiting.
pub fn shown_tickets(arrival: Arrival) -> List<Ticket> {
  var tickets = List<Ticket>()
  for bus in 1..=shown_buses {
    for seat in 1..=shown_seats {
      ticket = Ticket { bus: positive(bus), seat: positive(seat) }
      if arrival.brings(ticket) { tickets.push(ticket) }
    }
  }

  tickets
}

// Where a newcomer stands. Those who can't be seen come from the dots just past the last who can.
pub fn spot(ticket: Ticket) -> (Int, Int) {
  seat_spot(shown_or_next(ticket.bus, shown_buses), shown_or_next(ticket.seat, shown_seats))
}

fn shown_or_next(number: Positive, shown: Int) -> Int {
  if number.to_int() is some(small) and small <= shown { small } else { shown + 1 }
}

fn seat_spot(bus: Int, seat: Int) -> (Int, Int) {
  (
    first_seat_x + seat_width * (seat - 1),
    min(row_height * bus - 22, row_height * shown_buses + 40),
  )
}

// Draws everything but the people, who are drawn as they walk.
pub fn draw(arrival: Arrival, color: Str) -> Html {
  match arrival {
    :party(size) => sidewalk(size, color)
    :buses(count) => {
      rows = min(shown_or_next(count, shown_buses), shown_buses)
      more: Html = if count == positive(rows) { "" } else { below("⋮  up to bus {exact(count)}") }
      "{buses(rows, color)}{more}"
    }
    :endless_buses =>
      "{buses(shown_buses, color)}{diagonal_arrows()}{below("⋮  and so on forever")}"
  }
}

fn sidewalk(size: Positive, color: Str) -> Html {
  waiting = min(shown_or_next(size, shown_seats), shown_seats)
  more: Html = if size == positive(waiting) {
    ""
  } else {
    "{dots(1, color)}{panels.line("up to guest {exact(size)}", 107, 108, 18, muted, 740)}"
  }

  """
    <rect y="66" width="{street_width}" height="12" rx="4" fill="#4a4f7a"/>
    <text x="8" y="56" font-size="20" font-weight="bold" fill="{color}">party</text>{more}
    """
}

fn buses(rows: Int, color: Str) -> List<Html> { List.filled_by(rows, at => bus(at + 1, color)) }

// A bus has a front but no back: it fades into the night.
fn bus(number: Int, color: Str) -> Html {
  windows: List<Html> = List.filled_by(shown_seats + 1, at => {
    "<rect x=\"{first_seat_x + seat_width * at - 24}\" y=\"8\" width=\"48\" height=\"58\" rx=\"6\"/>"
  })

  wheels: List<Html> = List.filled_by(5, at => "<circle cx=\"{52 + 184 * at}\" cy=\"76\" r=\"7\"/>")
  dusk: List<Html> = List.filled_by(14, at => {
    "<rect x=\"{street_width - 6 * at - 6}\" y=\"-1\" width=\"{6 * at + 7}\" height=\"87\"/>"
  })

  body: Html = """
    <path d="M{street_width} 0H26Q8 0 5 18L0 50V68Q0 75 7 75H{street_width}Z" fill="{color}"/>
    <path d="M26 8H88V38H9L12 19Q14 8 26 8Z" fill="{night}"/><circle cx="7" cy="58" r="5" fill="#fffbe6"/>
    <text x="52" y="59" font-size="17" font-weight="bold" text-anchor="middle" fill="{ink}">bus {number}</text>
    <g fill="{night}">{windows}</g><g fill="{muted}" stroke="{ink}" stroke-width="5">{wheels}</g>
    <g fill="{night}" fill-opacity="0.2">{dusk}</g>
    """
  "{scenery.placed(0, row_height * (number - 1), body)}{dots(number, color)}"
}

fn dots(row: Int, color: Str) -> Html {
  (x, y) = seat_spot(row, shown_seats + 1)
  "<text x=\"{x}\" y=\"{y - 18}\" font-size=\"30\" text-anchor=\"middle\" fill=\"{color}\">⋯</text>"
}

fn below(text: Str) -> Html {
  panels.line(text, first_seat_x - 9, row_height * shown_buses + 26, 18, muted, 700)
}

// The order of the queue: down each diagonal, from bus 1 toward seat 1.
fn diagonal_arrows() -> List<Html> {
  List.filled_by(shown_seats - 1, at => {
    seat = at + 2
    last_bus = min(seat, shown_buses)
    (from_x, from_y) = seat_spot(1, seat)
    (to_x, to_y) = seat_spot(last_bus, seat + 1 - last_bus)
    """
      <path d="M{from_x} {from_y - 26}L{to_x} {to_y - 26}m12 -5l-12 5l-1 -13" fill="none" stroke="{gold}" stroke-width="3" stroke-linecap="round"/>
      """
  })
}
