// Divides a limiter into parts that each have a lock.
//
// The scheduler has to be under one lock, since every grant reaches the uplink's bucket. But when
// hundreds of threads wait for one lock on a few cores, its queue never drains again, and each call
// takes hundreds of times as long. So a thread first takes one of a few *gates*, which hold
// nothing. That leaves only a few threads at the scheduler, and a few dozen at each gate.
//
// Even then, a lock that every core takes for each grant costs ten times as much as the grant. So
// each thread also has a *desk*, in a *lane* that it shares with few others, where it can keep a
// loan and draw its grants from that.

part of bandwidth

const gate_count = 8

// The runtime has separate locks for at most 128 parts.
const lane_count = 112

// A thread is in a hurry if it asks the scheduler twice within this many microseconds.
const hurry = 20

// These are the parts' keys. Locks are taken in this order, so the scheduler's is never held while
// waiting for another.
const first_gate = lane_count
const catalog = first_gate + gate_count
const roster = catalog + 1
const scheduler = roster + 1

fn lane_of(seat: Seat) -> Int { seat % lane_count }

// A limiter's only thread has no seat, and needs no gate.
fn gate_of(seat: Seat?) -> Int {
  if seat is some(number) { first_gate + number % gate_count } else { scheduler }
}

// `limiter` tells this limiter's shows and grants from another's.
pub port type Part { limiter: Notify, role: Role }

type Desk { loan: Loan? = none, last_visit: Micros = 0 }

type Role =
  | lane(List<Desk>)
  | gate
  | catalog(Frozen<Plan>)
  | roster(Box<Set<UnitId>>)
  | scheduler(Box<Sleepers>)

fn make_parts(plan: Frozen<Plan>) -> List<Part> uses tasks {
  limiter = Notify.new()
  List.filled_by(scheduler + 1, key => Part { limiter, role: role_of(key, plan) })
}

table role_of(key: Int, plan: Frozen<Plan>) -> Role {
  0..bandwidth.lane_count | _ => :lane([])
  bandwidth.catalog       | _ => :catalog(plan)
  bandwidth.roster        | _ => :roster(Box.of(Set()))
  bandwidth.scheduler     | _ => :scheduler(Box.of(Sleepers.new(plan)))
  else                        => :gate
}

pub type Listing { limiter: Notify, id: NodeId, largest_grant: Positive }

// A thread, or a smaller unit of work such as a server's request.
pub type Sender { unit: UnitId, seat: Seat? }

// These hold a lock. A panic there would end the process, so a caller's mistake is only reported.

internal fn Part.find(self, _key: Int, path: Str) -> Listing? {
  :catalog(plan) = @role else panic("that's not the catalog's key")
  id = try plan.find_show(path)
  Listing { limiter: @limiter, id, largest_grant: plan.largest_grant(id) }
}

// Returns the caller, if it has enrolled.
internal fn Part.recognize(self, _key: Int) -> Sender? uses tasks {
  :roster(units) = @role else panic("that's not the roster's key")
  unit = tasks.current_unit()
  seat = try units.position(unit)
  Sender { unit, seat: if units.size == 1 { none } else { Seat(seat) } }
}

// When every seat is taken, most are likely to be those of units that have ended, so it starts
// over.
internal fn Part.enroll(edit self, key: Int) -> Sender uses tasks {
  :roster(units) = edit @role else panic("that's not the roster's key")
  if units.size == seat_count { units.clear() }
  _ = units.add(tasks.current_unit())
  @recognize(key) else panic("it has just enrolled")
}

internal fn Part.draw(
  edit self,
  _key: Int,
  limiter: Notify,
  seat: Seat,
  show: NodeId,
  bytes: Positive,
  now: Micros,
) -> Charge? {
  if limiter != @limiter { return none }
  edit loan = @desk(seat).loan else return none
  loan.draw(show, bytes, now)
}

// Returns the charge if it isn't from the loan that's at the desk.
internal fn Part.undraw(
  edit self,
  _key: Int,
  limiter: Notify,
  seat: Seat,
  take charge: Charge,
  unused: Positive,
) -> Charge? {
  if limiter != @limiter { return charge }
  edit loan = @desk(seat).loan else return charge
  if not loan.has_paid(charge) { return charge }
  loan.refund(charge, unused)
  none
}

// Notes that a thread is going to the scheduler, and returns whether a loan would be of use to it.
// A clock that's standing still says nothing about that.
internal fn Part.note_visit(edit self, _key: Int, seat: Seat, now: Micros) -> Bool {
  edit desk = @desk(seat)
  since = now - replace(edit desk.last_visit, now)
  0 < since <= hurry or desk.loan?.is_used() == true
}

internal fn Part.swap_loan(edit self, _key: Int, seat: Seat, take loan: Loan?) -> Loan? {
  replace(edit @desk(seat).loan, loan)
}

internal fn Part.lend(edit self, _key: Int, seat: Seat, show: NodeId, bytes: Positive) -> Loan? {
  @state().lend(seat, show, bytes)
}

// The caller has to take its chores, here or from `ask`, before it releases the lock.
internal fn Part.repay(edit self, _key: Int, take loan: Loan, now: Micros) {
  @state().repay(loan, now)
}

internal fn Part.take_chores(edit self, _key: Int) -> Chores { @state().take_chores() }

internal fn Part.ask(
  edit self,
  _key: Int,
  limiter: Notify,
  seat: Seat?,
  show: NodeId,
  bytes: Positive,
  now: Micros,
) -> (Step?, Chores) uses tasks {
  edit state = @state()
  step = if limiter == @limiter { some(state.ask(seat, show, bytes, now)) } else { none }
  (step, state.take_chores())
}

internal fn Part.resume(edit self, _key: Int, ticket: Ticket, now: Micros) -> (Step, Chores) {
  edit state = @state()
  (state.resume(ticket, now), state.take_chores())
}

internal fn Part.leave(edit self, _key: Int, ticket: Ticket, now: Micros) -> Chores {
  edit state = @state()
  state.leave(ticket, now)
  state.take_chores()
}

internal fn Part.refund(
  edit self,
  _key: Int,
  limiter: Notify,
  take charge: Charge,
  unused: Positive,
  now: Micros,
) -> Chores? {
  if limiter != @limiter { return none }
  edit state = @state()
  state.refund(charge, unused, now)
  state.take_chores()
}

inline fn Part.desk(edit self, seat: Seat) -> edit Desk {
  :lane(desks) = edit @role else panic("that's not a lane's key")
  if desks.is_empty() {
    desks = List.filled_by(seat_count / lane_count, _ => Desk {})
  }

  desks[seat / lane_count]
}

inline fn Part.state(self) -> edit Sleepers {
  if edit @role is :scheduler(found) {
    found.value
  } else {
    panic("that's not the scheduler's key")
  }
}
