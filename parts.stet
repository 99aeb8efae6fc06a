// Divides a limiter into parts that each have a lock.
//
// The scheduler has to be under one lock, since every grant reaches the uplink's bucket. But a lock
// that every core takes for each grant costs ten times as much as the grant. So if late turns are
// allowed, each thread has a desk, in a *lane* that it shares with few others, where it can keep a
// loan and draw its grants from that. All but the first few threads go to the scheduler through one
// of a few gates. The first take at a gate opens a turnstile beside it.

part of bandwidth

const gate_count = 8

// So few threads can't swamp the scheduler's lock, and a gate would double the cost of their
// grants.
const ungated_seats = 32

// If one of those threads goes round several shows, it keeps their loans at this many more desks.
// It's a prime, so that shows whose ids are evenly spaced seldom share one.
const side_desks = 31

// The runtime has separate locks for at most 128 parts.
const lane_count = 112

// These are the parts' keys.
const first_gate = lane_count
const catalog = first_gate + gate_count
const roster = catalog + 1
const planner = roster + 1
const scheduler = planner + 1

fn lane_of(id: DeskId) -> Int { id % lane_count }

inline fn main_desk(seat: Seat) -> DeskId { seat }

// These ids follow those of the main desks, and are in their thread's lane.
fn side_desk(seat: Seat, show: NodeId) -> DeskId {
  seat_count + show % side_desks * lane_count + seat
}

inline fn gate_of(seat: Seat?) -> Int? {
  if seat is some(own) and own >= ungated_seats { first_gate + own % gate_count } else { none }
}

// `limiter` tells this limiter's shows and grants from another's.
pub port type Part { limiter: Notify, role: Role }

// Only one of a lane's threads can be ungated, and `habit` is that one's.
type Lane { desks: List<Desk> = [], habit: Habit }

// Shows are found here, to spare the scheduler's lock. While the plan is older than the version
// that's `awaited`, only the scheduler knows which is in force.
type Catalog { plan: Frozen<Plan>, awaited: Int = 0 }

// Puts new plans in order, and works out each one's changes from the last. Whoever gives one then
// carries out all that are `pending`, so nobody waits for a caller that's slow or has been stopped.
type Planner { latest: Frozen<Plan>, pending: List<Frozen<Revision>> = [] }

type Role =
  | lane(Lane)
  | gate(Gate, Turnstile?)
  | catalog(Catalog)
  | planner(Planner)
  | roster(Box<Set<UnitId>>)
  | scheduler(Box<Sleepers>)

fn make_parts(plan: Frozen<Plan>) -> List<Part> uses tasks {
  limiter = Notify.new()
  List.filled_by(scheduler + 1, key => Part { limiter, role: role_of(key, plan) })
}

table role_of(key: Int, plan: Frozen<Plan>) -> Role {
  0..bandwidth.lane_count | _ => :lane(Lane { habit: Habit.new() })
  bandwidth.catalog       | _ => :catalog(Catalog { plan })
  bandwidth.planner       | _ => :planner(Planner { latest: plan })
  bandwidth.roster        | _ => :roster(Box.of(Set()))
  bandwidth.scheduler     | _ => :scheduler(Box.of(Sleepers.new(plan)))
  else                        => :gate(Gate.new(), none)
}

pub type Listing { limiter: Notify, id: Tenant, largest_grant: Positive, has_loans: Bool }

pub type Search = found(Listing) | missing | changing

// A thread, or a smaller unit of work such as a server's request. A limiter's only one has no seat,
// and goes straight to the scheduler.
pub type Sender { unit: UnitId, seat: Seat? }

// A grant comes from the thread's loan, or it has to go to the scheduler.
pub type Draw = drawn(Charge) | visit(Visit)

// What a sender that won't wait comes away with.
pub type Taken = granted(Charge) | nothing | removed

// These hold a lock. A panic there would end the process, so a caller's mistake is only reported.

internal fn Part.find(self, _key: Int, path: Str) -> Search {
  if @role is not :catalog(_) { return search(@state().plan(), @limiter, path) }
  Catalog { plan, awaited } = @as_catalog()
  if plan.version < awaited { :changing } else { search(plan, @limiter, path) }
}

fn search(plan: Frozen<Plan>, limiter: Notify, path: Str) -> Search {
  id = plan.find_show(path) else return :missing
  :found(Listing {
    limiter,
    id: Tenant { id, born: plan.born(id) },
    largest_grant: plan.largest_grant(id),
    has_loans: plan.allows_late_turns,
  })
}

// Returns the version that this plan will have.
internal fn Part.revise(edit self, _key: Int, uplink: Uplink) -> Int fails BadPlan {
  edit plans = @as_planner()
  revision = Revision.new(plans.latest, uplink)
  if not revision.changed.is_empty() {
    plans.latest = revision.after
    plans.pending.push(Frozen.of(revision))
  }

  plans.latest.version
}

// The first change that has to be carried out before this version is in force.
internal fn Part.next_change(self, _key: Int, version: Int) -> Frozen<Revision>? {
  first = try @as_planner().pending.first()
  if first.after.version <= version { first } else { none }
}

internal fn Part.await_plan(edit self, _key: Int, version: Int) {
  edit listed = @as_catalog()
  listed.awaited = max(listed.awaited, version)
}

internal fn Part.begin_change(edit self, _key: Int, revision: Frozen<Revision>) -> Chores {
  Chores { bells: [], recalls: @state().begin_change(revision.value) }
}

internal fn Part.change(edit self, _key: Int, revision: Frozen<Revision>, now: Micros) -> Chores {
  edit state = @state()
  state.change(revision.value, now)
  state.take_chores()
}

internal fn Part.publish(edit self, _key: Int, plan: Frozen<Plan>) {
  edit listed = @as_catalog()
  if plan.version > listed.plan.version { listed.plan = plan }
}

internal fn Part.end_change(edit self, _key: Int, version: Int) {
  @as_planner().pending.retain(revision => revision.after.version > version)
}

// Returns the caller, if it has enrolled.
internal fn Part.recognize(self, _key: Int) -> Sender? uses tasks {
  :roster(units) = @role else panic("that's not the roster's key")
  unit = tasks.current_unit()
  seat = try units.position(unit)
  Sender { unit, seat: if units.size == 1 { none } else { Seat(seat) } }
}

// When every seat is taken, most are likely to be those of units that have ended, so it starts
// over.
internal fn Part.enroll(edit self, key: Int) -> Sender uses tasks {
  :roster(units) = edit @role else panic("that's not the roster's key")
  if units.size == seat_count { units.clear() }
  _ = units.add(tasks.current_unit())
  @recognize(key) else panic("it has just enrolled")
}

internal fn Part.draw(
  edit self,
  _key: Int,
  limiter: Notify,
  seat: Seat,
  show: Tenant,
  bytes: Positive,
  now: Micros,
) -> Draw {
  if limiter != @limiter { return :visit(Visit {}) }
  is_at_side = seat < ungated_seats and @as_lane().habit.goes_round(show.id)
  at = if is_at_side { side_desk(seat, show.id) } else { main_desk(seat) }
  edit own = @desk(at)
  if own.is_for_show_born(show.born) and take own.draw(show.id, bytes, now) is some(charge) {
    return :drawn(charge)
  }

  :visit(Visit { ..own.start_visit(show.id, now), desk: at })
}

// Returns the charge if it has to go to the scheduler instead.
internal fn Part.undraw(
  edit self,
  _key: Int,
  limiter: Notify,
  seat: Seat,
  take charge: Charge,
  unused: Positive,
) -> Charge? {
  if limiter != @limiter { return charge }
  passed_on = try @desk(main_desk(seat)).refund(charge, unused)
  if seat >= ungated_seats { return passed_on }
  side = side_desk(seat, passed_on.show)
  @desk(side).refund(passed_on, unused)
}

internal fn Part.accept(edit self, _key: Int, loan: Loan) { @desk(loan.desk).accept(loan) }

internal fn Part.hand_in(edit self, _key: Int, loan: Loan) -> Loan {
  @desk(loan.desk).hand_in(loan)
}

internal fn Part.enter(edit self, _key: Int, bell: Notify, has_waited: Bool) -> Bool {
  @as_gate().enter(bell, has_waited)
}

internal fn Part.exit(edit self, _key: Int, bell: Notify) -> Notify? { @as_gate().exit(bell) }

internal fn Part.enter_turnstile(edit self, _key: Int, bell: Notify, waits: Size) -> Bool
    uses tasks {
  :gate(beside, made) = edit @role else panic("that's not a gate's key")
  if made is none { made = Turnstile.new(edit beside) }
  edit found = made else panic("it has been made")
  found.enter(bell, waits)
}

internal fn Part.exit_turnstile(edit self, _key: Int, bell: Notify) -> List<Notify> {
  if edit @role is :gate(_, some(found)) { found.exit(bell) } else { [] }
}

// With no loans, a grant that's made at once leaves no chores, so there's much less to hand back.
internal fn Part.grant_at_once(
  edit self,
  _key: Int,
  limiter: Notify,
  show: Tenant,
  bytes: Positive,
  now: Micros,
) -> Charge? {
  if limiter != @limiter { return none }
  edit state = @state()
  if state.plan().refusal(show, bytes) is not none { return none }
  state.grant_at_once(show.id, bytes, now)
}

internal fn Part.ask(
  edit self,
  _key: Int,
  limiter: Notify,
  seat: Seat?,
  show: Tenant,
  bytes: Positive,
  visit: Visit,
  now: Micros,
) -> (Step, Chores, Loan?)? uses tasks {
  if limiter != @limiter { return none }
  edit state = @state()
  if visit.repays is some(loan) { state.repay(loan, now) }
  if state.plan().refusal(show, bytes) is some(refusal) {
    return (:give_up(refusal), state.take_chores(), none)
  }

  step = state.ask(seat, show.id, bytes, now)
  lent = if visit.wants_loan and step is :send(_) {
    state.lend(visit.desk, show.id, bytes)
  } else {
    none
  }

  (step, state.take_chores(), lent)
}

internal fn Part.take_available(
  edit self,
  _key: Int,
  limiter: Notify,
  show: Tenant,
  most: Positive,
  now: Micros,
) -> (Taken, Chores)? {
  spec plan = (old self).state().plan()
  claim if result is some((taken, _)) { (taken is :removed) == not plan.has(show) }
  claim if result is some((:granted(charge), _)) {
    charge.show == show.id and charge.bytes <= min(most, plan.largest_grant(show.id))
  }

  if limiter != @limiter { return none }
  edit state = @state()
  if not state.plan().has(show) { return (:removed, state.take_chores()) }
  granted = state.take_available(show.id, min(most, state.plan().largest_grant(show.id)), now)
  (if take granted is some(charge) { :granted(charge) } else { :nothing }, state.take_chores())
}

internal fn Part.repay(edit self, _key: Int, loan: Loan, now: Micros) -> Chores {
  edit state = @state()
  state.repay(loan, now)
  state.take_chores()
}

internal fn Part.resume(edit self, _key: Int, ticket: Ticket, now: Micros) -> (Step, Chores) {
  edit state = @state()
  (state.resume(ticket, now), state.take_chores())
}

internal fn Part.leave(edit self, _key: Int, ticket: Ticket, now: Micros) -> Chores {
  edit state = @state()
  state.leave(ticket, now)
  state.take_chores()
}

internal fn Part.refund(
  edit self,
  _key: Int,
  limiter: Notify,
  take charge: Charge,
  unused: Positive,
  now: Micros,
) -> Chores? {
  if limiter != @limiter { return none }
  edit state = @state()
  state.refund(charge, unused, now)
  state.take_chores()
}

inline fn Part.desk(edit self, id: DeskId) -> edit Desk {
  edit desks = @as_lane().desks
  if desks.size <= id / lane_count { desks.grow_to(id / lane_count + 1, Desk.new()) }
  desks[id / lane_count]
}

inline fn Part.as_lane(self) -> edit Lane {
  if edit @role is :lane(found) { found } else { panic("that's not a lane's key") }
}

inline fn Part.as_gate(self) -> edit Gate {
  if edit @role is :gate(found, _) { found } else { panic("that's not a gate's key") }
}

inline fn Part.as_catalog(self) -> edit Catalog {
  if edit @role is :catalog(found) { found } else { panic("that's not the catalog's key") }
}

inline fn Part.as_planner(self) -> edit Planner {
  if edit @role is :planner(found) { found } else { panic("that's not the planner's key") }
}

inline fn Part.state(self) -> edit Sleepers {
  if edit @role is :scheduler(found) {
    found.value
  } else {
    panic("that's not the scheduler's key")
  }
}
