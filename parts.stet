// Divides a limiter into parts that each have a lock.
//
// The scheduler has to be under one lock, since every grant reaches the uplink's bucket. But a lock
// that every core takes for each grant costs ten times as much as the grant. So if late turns are
// allowed, each thread has a desk, in a *lane* that it shares with few others, where it can keep a
// loan and draw its grants from that. All but the first few threads go to the scheduler through one
// of a few gates.

part of bandwidth

const gate_count = 8

// So few threads can't swamp the scheduler's lock, and a gate would double the cost of their
// grants.
const ungated_seats = 32

// If one of those threads goes round several shows, it keeps their loans at this many more desks.
// It's a prime, so that shows whose ids are evenly spaced seldom share one.
const side_desks = 31

// The runtime has separate locks for at most 128 parts.
const lane_count = 112

// These are the parts' keys.
const first_gate = lane_count
const catalog = first_gate + gate_count
const roster = catalog + 1
const scheduler = roster + 1

fn lane_of(seat: Size) -> Int { seat % lane_count }

// The side desks have seats of their own, which follow the threads' and are in their thread's lane.
fn side_seat(seat: Seat, show: NodeId) -> Size {
  seat_count + show % side_desks * lane_count + seat
}

inline fn gate_of(seat: Seat?) -> Int? {
  if seat is some(own) and own >= ungated_seats { first_gate + own % gate_count } else { none }
}

// `limiter` tells this limiter's shows and grants from another's.
pub port type Part { limiter: Notify, role: Role }

// Only one of a lane's threads can be ungated, and `habit` is that one's.
type Lane { desks: List<Desk> = [], habit: Habit }

type Role =
  | lane(Lane)
  | gate(Gate)
  | catalog(Frozen<Plan>)
  | roster(Box<Set<UnitId>>)
  | scheduler(Box<Sleepers>)

fn make_parts(plan: Frozen<Plan>) -> List<Part> uses tasks {
  limiter = Notify.new()
  List.filled_by(scheduler + 1, key => Part { limiter, role: role_of(key, plan) })
}

table role_of(key: Int, plan: Frozen<Plan>) -> Role {
  0..bandwidth.lane_count | _ => :lane(Lane { habit: Habit.new() })
  bandwidth.catalog       | _ => :catalog(plan)
  bandwidth.roster        | _ => :roster(Box.of(Set()))
  bandwidth.scheduler     | _ => :scheduler(Box.of(Sleepers.new(plan)))
  else                        => :gate(Gate.new())
}

pub type Listing { limiter: Notify, id: NodeId, largest_grant: Positive, has_loans: Bool }

// A thread, or a smaller unit of work such as a server's request. A limiter's only one has no seat,
// and goes straight to the scheduler.
pub type Sender { unit: UnitId, seat: Seat? }

// A grant comes from the thread's loan, or it has to go to the scheduler.
pub type Draw = drawn(Charge) | visit(Visit)

// These hold a lock. A panic there would end the process, so a caller's mistake is only reported.

internal fn Part.find(self, _key: Int, path: Str) -> Listing? {
  :catalog(plan) = @role else panic("that's not the catalog's key")
  id = try plan.find_show(path)
  Listing {
    limiter: @limiter,
    id,
    largest_grant: plan.largest_grant(id),
    has_loans: plan.allows_late_turns,
  }
}

// Returns the caller, if it has enrolled.
internal fn Part.recognize(self, _key: Int) -> Sender? uses tasks {
  :roster(units) = @role else panic("that's not the roster's key")
  unit = tasks.current_unit()
  seat = try units.position(unit)
  Sender { unit, seat: if units.size == 1 { none } else { Seat(seat) } }
}

// When every seat is taken, most are likely to be those of units that have ended, so it starts
// over.
internal fn Part.enroll(edit self, key: Int) -> Sender uses tasks {
  :roster(units) = edit @role else panic("that's not the roster's key")
  if units.size == seat_count { units.clear() }
  _ = units.add(tasks.current_unit())
  @recognize(key) else panic("it has just enrolled")
}

internal fn Part.draw(
  edit self,
  _key: Int,
  limiter: Notify,
  seat: Seat,
  show: NodeId,
  bytes: Positive,
  now: Micros,
) -> Draw {
  if limiter != @limiter { return :visit(Visit {}) }
  is_at_side = seat < ungated_seats and @as_lane().habit.goes_round(show)
  at = if is_at_side { side_seat(seat, show) } else { Size(seat) }
  edit own = @desk(at)
  if take own.draw(show, bytes, now) is some(charge) { return :drawn(charge) }
  :visit(Visit { ..own.start_visit(show, now), seat: at })
}

// Returns the charge if it has to go to the scheduler instead.
internal fn Part.undraw(
  edit self,
  _key: Int,
  limiter: Notify,
  seat: Seat,
  take charge: Charge,
  unused: Positive,
) -> Charge? {
  if limiter != @limiter { return charge }
  passed_on = try @desk(seat).refund(charge, unused)
  if seat >= ungated_seats { return passed_on }
  side = side_seat(seat, passed_on.show)
  @desk(side).refund(passed_on, unused)
}

internal fn Part.accept(edit self, _key: Int, loan: Loan) { @desk(loan.seat).accept(loan) }

internal fn Part.hand_in(edit self, _key: Int, loan: Loan) -> Loan {
  @desk(loan.seat).hand_in(loan)
}

internal fn Part.enter(edit self, _key: Int, bell: Notify, has_waited: Bool) -> Bool {
  @as_gate().enter(bell, has_waited)
}

internal fn Part.exit(edit self, _key: Int, bell: Notify) -> Notify? { @as_gate().exit(bell) }

// With no loans, a grant that's made at once leaves no chores, so there's much less to hand back.
internal fn Part.grant_at_once(
  edit self,
  _key: Int,
  limiter: Notify,
  show: NodeId,
  bytes: Positive,
  now: Micros,
) -> Charge? {
  if limiter != @limiter { return none }
  @state().grant_at_once(show, bytes, now)
}

internal fn Part.ask(
  edit self,
  _key: Int,
  limiter: Notify,
  seat: Seat?,
  show: NodeId,
  bytes: Positive,
  visit: Visit,
  now: Micros,
) -> (Step, Chores, Loan?)? uses tasks {
  if limiter != @limiter { return none }
  edit state = @state()
  if visit.repays is some(loan) { state.repay(loan, now) }
  step = state.ask(seat, show, bytes, now)
  lent = if visit.wants_loan and step is :send(_) {
    state.lend(visit.seat, show, bytes)
  } else {
    none
  }

  (step, state.take_chores(), lent)
}

internal fn Part.repay(edit self, _key: Int, loan: Loan, now: Micros) -> Chores {
  edit state = @state()
  state.repay(loan, now)
  state.take_chores()
}

internal fn Part.resume(edit self, _key: Int, ticket: Ticket, now: Micros) -> (Step, Chores) {
  edit state = @state()
  (state.resume(ticket, now), state.take_chores())
}

internal fn Part.leave(edit self, _key: Int, ticket: Ticket, now: Micros) -> Chores {
  edit state = @state()
  state.leave(ticket, now)
  state.take_chores()
}

internal fn Part.refund(
  edit self,
  _key: Int,
  limiter: Notify,
  take charge: Charge,
  unused: Positive,
  now: Micros,
) -> Chores? {
  if limiter != @limiter { return none }
  edit state = @state()
  state.refund(charge, unused, now)
  state.take_chores()
}

inline fn Part.desk(edit self, seat: Size) -> edit Desk {
  edit desks = @as_lane().desks
  if desks.size <= seat / lane_count { desks.grow_to(seat / lane_count + 1, Desk.new()) }
  desks[seat / lane_count]
}

inline fn Part.as_lane(self) -> edit Lane {
  if edit @role is :lane(found) { found } else { panic("that's not a lane's key") }
}

inline fn Part.as_gate(self) -> edit Gate {
  if edit @role is :gate(found) { found } else { panic("that's not a gate's key") }
}

inline fn Part.state(self) -> edit Sleepers {
  if edit @role is :scheduler(found) {
    found.value
  } else {
    panic("that's not the scheduler's key")
  }
}
