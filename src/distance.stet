// Who is seen at the doors of the corridor's endless end.
import ./arrivals { Arrival }
import ./formula { Positive }

// `skipped` stands for a run of free rooms that's too long to show.
pub type Doorway = taken | free | skipped

// Every door is taken, or else the guests inside have moved for an arrival that hasn't come in yet.
pub type Crowd = everyone | moved_for(Arrival)

pub fn Crowd.doorways(self, first: Positive, count: Size) -> List<Doorway> {
  match self {
    :everyone => List.filled(count, Doorway.taken)
    :moved_for(arrival) => doorways(arrival, first, count)
  }
}

spec fn is_taken(arrival: Arrival, room: Int) -> Bool {
  any before: Positive { arrival.moved(before.value()) == room }
}

// Whether these doorways show the rooms from `first` on, one each.
spec fn show_rooms(row: [Doorway], arrival: Arrival, first: Int) -> Bool {
  every at, doorway in row {
    doorway == if is_taken(arrival, first + at) { :taken } else { :free }
  }
}

// The `count` doorways from room `first` on, once the guests inside have moved. The farther half
// are too small to make out, so if the nearer half would have nobody, they skip to the next guest.
pub fn doorways(arrival: Arrival, first: Positive, count: Size) -> List<Doorway> {
  require count >= 6
  claim result.size == count
  claim any at in 0..count / 2 { result[at] == :taken }
  claim show_rooms(result, arrival, first.value())
    or (result[0] == :free and result[1] == :skipped and any next: Positive {
      show_rooms(result[2..], arrival, next.value())
        and next.value() >= first.value() + count / 2
        and every room in first.value()..next.value() { not is_taken(arrival, room) }
    })

  next: Positive = arrival.moving_rule().first_reached(first)
  if next.compare(first.add_int(count / 2)) < 0 {
    row = in_a_row(arrival, first, count)
    prove row[next.value() - first.value()] == :taken
    return row
  }

  [Doorway.free, :skipped] + in_a_row(arrival, next, count - 2)
}

fn in_a_row(arrival: Arrival, first: Positive, count: Size) -> List<Doorway> {
  claim result.size == count and show_rooms(result, arrival, first.value())

  rule = arrival.moving_rule()
  List.filled_by(count, at => if rule.backward(first.add_int(at)) is none { :free } else { :taken })
}
