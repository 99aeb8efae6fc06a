// Divides a limiter into parts that each have a lock.
//
// The scheduler has to be under one lock, since every grant reaches the uplink's bucket. But when
// hundreds of threads wait for one lock on a few cores, its queue never drains again, and each call
// takes hundreds of times as long. So a thread first takes one of a few *gates*, which hold
// nothing. That leaves only a few threads at the scheduler, and a few dozen at each gate.

part of bandwidth

const gate_count = 8

// These are the parts' keys. Locks are taken in this order, so the scheduler's is never held while
// waiting for another.
const first_gate = 0
const catalog = first_gate + gate_count
const roster = catalog + 1
const scheduler = roster + 1

// A limiter's only thread has no seat, and needs no gate.
fn gate_of(seat: Seat?) -> Int {
  if seat is some(number) { first_gate + number % gate_count } else { scheduler }
}

// `limiter` tells this limiter's shows and grants from another's.
pub port type Part { limiter: Notify, role: Role }

type Role = gate | catalog(Frozen<Plan>) | roster(Box<Set<UnitId>>) | scheduler(Box<Sleepers>)

fn make_parts(plan: Frozen<Plan>) -> List<Part> uses tasks {
  limiter = Notify.new()
  List.filled_by(scheduler + 1, key => Part { limiter, role: role_of(key, plan) })
}

table role_of(key: Int, plan: Frozen<Plan>) -> Role {
  bandwidth.catalog   | _ => :catalog(plan)
  bandwidth.roster    | _ => :roster(Box.of(Set()))
  bandwidth.scheduler | _ => :scheduler(Box.of(Sleepers.new(plan)))
  else                    => :gate
}

pub type Listing { limiter: Notify, id: NodeId, largest_grant: Positive }

// A thread, or a smaller unit of work such as a server's request.
pub type Sender { unit: UnitId, seat: Seat? }

// These hold a lock. A panic there would end the process, so a caller's mistake is only reported.

internal fn Part.find(self, _key: Int, path: Str) -> Listing? {
  :catalog(plan) = @role else panic("that's not the catalog's key")
  id = try plan.find_show(path)
  Listing { limiter: @limiter, id, largest_grant: plan.largest_grant(id) }
}

// Returns the caller, if it has enrolled.
internal fn Part.recognize(self, _key: Int) -> Sender? uses tasks {
  :roster(units) = @role else panic("that's not the roster's key")
  unit = tasks.current_unit()
  seat = try units.position(unit)
  Sender { unit, seat: if units.size == 1 { none } else { Seat(seat) } }
}

// When every seat is taken, most are likely to be those of units that have ended, so it starts
// over.
internal fn Part.enroll(edit self, key: Int) -> Sender uses tasks {
  :roster(units) = edit @role else panic("that's not the roster's key")
  if units.size == seat_count { units.clear() }
  _ = units.add(tasks.current_unit())
  @recognize(key) else panic("it has just enrolled")
}

internal fn Part.ask(
  edit self,
  _key: Int,
  limiter: Notify,
  seat: Seat?,
  show: NodeId,
  bytes: Positive,
  now: Micros,
) -> (Step, List<Notify>)? uses tasks {
  if limiter != @limiter { return none }
  edit state = @state()
  (state.ask(seat, show, bytes, now), state.take_bells())
}

internal fn Part.resume(edit self, _key: Int, ticket: Ticket, now: Micros) -> (Step, List<Notify>) {
  edit state = @state()
  (state.resume(ticket, now), state.take_bells())
}

internal fn Part.leave(edit self, _key: Int, ticket: Ticket, now: Micros) -> List<Notify> {
  edit state = @state()
  state.leave(ticket, now)
  state.take_bells()
}

internal fn Part.refund(
  edit self,
  _key: Int,
  limiter: Notify,
  take charge: Charge,
  unused: Positive,
  now: Micros,
) -> List<Notify>? {
  if limiter != @limiter { return none }
  edit state = @state()
  state.refund(charge, unused, now)
  state.take_bells()
}

inline fn Part.state(self) -> edit Sleepers {
  if edit @role is :scheduler(found) {
    found.value
  } else {
    panic("that's not the scheduler's key")
  }
}
