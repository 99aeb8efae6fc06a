// The *roster* gives each thread a *seat*, which is a number that picks its desks, its gate and its
// berth.

part of bandwidth

// A thread, or a smaller unit of work such as a server's request. A limiter's only one has no seat,
// and goes straight to the scheduler.
pub type Sender { unit: UnitId, seat: Seat? }

fn this_sender() -> Sender { Limiter.recognize(roster) else Limiter.enroll(roster) }

inline fn Show.callers_seat(self) -> Seat? {
  if tasks.current_unit() == @finder.unit { @finder.seat } else { this_sender().seat }
}

// Returns the caller, if it has enrolled.
internal fn Part.recognize(self, _key: Int) -> Sender? uses tasks {
  :roster(units) = @role else panic("that's not the roster's key")
  unit = tasks.current_unit()
  seat = try units.position(unit)
  Sender { unit, seat: if units.size == 1 { none } else { Seat(seat) } }
}

// When every seat is taken, most are likely to be those of units that have ended, so it starts
// over.
internal fn Part.enroll(edit self, key: Int) -> Sender uses tasks {
  :roster(units) = edit @role else panic("that's not the roster's key")
  if units.size == seat_count { units.clear() }
  _ = units.add(tasks.current_unit())
  @recognize(key) else panic("it has just enrolled")
}
