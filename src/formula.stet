// Exact formulas for changing rooms, which can be run forward, run backward and composed.
must only panic explicitly

import big { Integer }

// Rooms, buses and seats are all numbered from 1, with no upper limit.
pub type Positive = Integer where it.sign() > 0

pub fn positive(n: Int) -> Positive {
  require n > 0
  claim result.value() == n

  Integer.from_int(n)
}

// Sends n to scale × n + offset.
pub data Formula { scale: Positive, offset: Integer }

pub spec fn Formula.at(self, n: Int) -> Int { @scale.value() * n + @offset.value() }

// The formula that leaves everyone where they are.
pub fn stay() -> Formula {
  claim result.scale.value() == 1 and result.offset.value() == 0

  Formula { scale: positive(1), offset: Integer.from_int(0) }
}

pub fn Formula.forward(self, n: Integer) -> Integer {
  claim result.value() == @at(n.value())

  @scale.mul(n).add(@offset)
}

// Returns the number that the formula sends to `room`, or none if it sends nobody there.
pub fn Formula.backward(self, room: Integer) -> Positive? {
  claim if result is some(n) { @at(n.value()) == room.value() }
  claim if result is none {
    every n: Positive { @at(n.value()) != room.value() }
  }

  division = divide(room.sub(@offset), @scale)
  if not division.remainder.is_zero() { return none }
  Positive.of(division.quotient)
}

// Returns the first number, from `room` on, that the formula sends someone to.
pub fn Formula.first_reached(self, room: Integer) -> Integer {
  claim result.value() >= room.value()
  claim any n: Positive { @at(n.value()) == result.value() }
  claim every n: Positive {
    if @at(n.value()) >= room.value() { @at(n.value()) >= result.value() }
  }

  last_below = divide(room.sub(@offset).sub_int(1), @scale).quotient
  @forward(Positive.of(last_below.add_int(1)) else positive(1))
}

// Returns the one formula that does this one and then `next`.
pub fn Formula.then(self, next: Formula) -> Formula {
  claim every n: Integer { result.at(n.value()) == next.at(@at(n.value())) }

  Formula { scale: next.scale.mul(@scale), offset: next.forward(@offset) }
}

pub fn divide(n: Integer, divisor: Positive) -> big.Division {
  claim result.quotient.value() * divisor.value() + result.remainder.value() == n.value()
  claim 0 <= result.remainder.value() < divisor.value()

  n.div_rem_floor(divisor) else panic("a positive number isn't zero")
}
