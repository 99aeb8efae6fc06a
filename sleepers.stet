// Decides which waiting senders to wake. Each has a bell of its own, so a grant wakes only the
// sender that it's for. One of them, the *keeper*, also sleeps on a timer for the tree's next
// alarm.

import tasks { Notify }
import ./bucket { Micros, Positive }
import ./ledger { Charge, DeskId, Loan }
import ./plan { NodeId, Plan, Refusal }
import ./revision { Revision }
import ./tree { Ticket, Tree }

// Each thread has one. With more threads than this, some share.
pub type Seat = Int where 0 <= it < seat_count

pub const seat_count = 448

// What a sender should do next: send, give up, or sleep until its bell rings. Only the keeper gets
// an alarm.
pub type Step = send(Charge) | give_up(Refusal) | sleep(Sleep)

pub data Sleep { ticket: Ticket, bell: Notify, alarm: Int? }

// What a call leaves for its caller to do once the lock is released.
pub data Chores { bells: List<Notify>, recalls: List<Loan> }

// Where a sender sleeps.
type Berth {
  bell: Notify,
  // It's none if the berth is empty.
  serial: Int? = none,
  show: NodeId = 0,
  // A grant that its sender hasn't come for yet.
  granted: Charge? = none,
  // Why a new plan took its request out of line, if its sender hasn't heard yet.
  refusal: Refusal? = none,
}

data Keeper { ticket: Ticket, alarm: Int }

pub type Sleepers {
  tree: Tree,
  // There's one for each seat, and then more for senders whose seat's berth is in use.
  berths: List<Berth> = [],
  free_berths: List<Size> = [],
  // The berths whose requests are still in line.
  waiting: Set<Size> = Set(),
  // Between calls, there's a keeper exactly when a sender is waiting.
  keeper: Keeper? = none,
  to_ring: List<Notify> = [],
}

pub fn Sleepers.new(plan: Frozen<Plan>) -> Sleepers { Sleepers { tree: Tree.new(plan) } }

pub inline fn Sleepers.plan(self) -> read Frozen<Plan> { @tree.plan() }

pub inline fn Sleepers.grant_at_once(
  edit self,
  show: NodeId,
  bytes: Positive,
  now: Micros,
) -> Charge? {
  @tree.advance(now)
  @tree.grant_at_once(show, bytes)
}

pub fn Sleepers.ask(edit self, seat: Seat?, show: NodeId, bytes: Positive, now: Micros) -> Step {
  if @grant_at_once(show, bytes, now) is some(charge) { return :send(charge) }
  ticket = @tree.enqueue(show, bytes, @empty_berth(seat))
  edit berth = @berths[ticket.berth]
  berth.serial = ticket.serial
  berth.show = show
  @waiting.add(ticket.berth)
  @resume(ticket, now)
}

// The keeper may be late, so this also wakes those whose turns have come.
pub fn Sleepers.take_available(edit self, show: NodeId, most: Positive, now: Micros) -> Charge? {
  @tree.advance(now)
  while take @tree.next_grant_before_take(show, most) is some((ticket, due)) {
    @hand_over(ticket, due, none)
  }

  charge = @tree.take_with_hold(show, most)
  @dispatch(none)
  charge
}

// A sender calls this each time that it wakes.
pub fn Sleepers.resume(edit self, ticket: Ticket, now: Micros) -> Step {
  @tree.advance(now)
  @dispatch(ticket)
  if @berths[ticket.berth].granted.take() is some(charge) {
    @vacate(ticket)
    return :send(charge)
  }

  if @berths[ticket.berth].refusal.take() is some(refusal) {
    @vacate(ticket)
    return :give_up(refusal)
  }

  alarm = if @keeper is some(keeper) and keeper.ticket == ticket {
    some(keeper.alarm)
  } else {
    none
  }

  :sleep(Sleep { ticket, bell: @berths[ticket.berth].bell, alarm })
}

// Ends a wait early. If the request was granted meanwhile, that's refunded. It's safe to repeat.
pub fn Sleepers.leave(edit self, ticket: Ticket, now: Micros) {
  @tree.advance(now)
  edit berth = @berths[ticket.berth]
  if berth.serial == ticket.serial {
    if berth.granted.take() is some(charge) {
      bytes = charge.bytes
      @tree.refund(charge, bytes)
    } else if berth.refusal.take() is none {
      @tree.withdraw(berth.show, ticket)
      @waiting.swap_remove(ticket.berth)
    }

    if @keeper?.ticket == ticket { @keeper = none }
    @vacate(ticket)
  }

  @dispatch(none)
}

pub fn Sleepers.refund(edit self, take charge: Charge, unused: Positive, now: Micros) {
  @tree.advance(now)
  @tree.refund(charge, unused)
  @dispatch(none)
}

pub fn Sleepers.lend(edit self, desk: DeskId, show: NodeId, bytes: Positive) -> Loan? {
  @tree.lend(desk, show, bytes)
}

pub fn Sleepers.repay(edit self, loan: Loan, now: Micros) {
  @tree.advance(max(now, loan.last_used))
  @tree.repay(loan)
  @dispatch(none)
}

// Stops lending until the change, and returns the loans that have to be repaid before it. This and
// `change` do nothing if the change has been made already.
pub fn Sleepers.begin_change(edit self, revision: Revision) -> List<Loan> {
  if @plan().version == revision.before.version { @tree.begin_change() } else { [] }
}

// What's due by now is granted under the old plan, as it would have been if the keeper were on
// time.
pub fn Sleepers.change(edit self, revision: Revision, now: Micros) {
  if @plan().version != revision.before.version { return }
  @tree.advance(now)
  @grant_all(none)
  for (ticket, refusal) in @tree.change(revision) {
    @berths[ticket.berth].refusal = refusal
    @end_wait(ticket, none)
  }

  @dispatch(none)
}

pub fn Sleepers.take_chores(edit self) -> Chores {
  Chores { bells: replace(edit @to_ring, []), recalls: @tree.take_recalls() }
}

// Makes every grant that's due, and sees that somebody keeps the timer. `caller` is awake already.
fn Sleepers.dispatch(edit self, caller: Ticket?) {
  @grant_all(caller)

  // Holds need no timer for themselves, since the next call brings them up to date.
  if @waiting.is_empty() { return }
  due = @tree.next_due() else panic("a waiting request has an alarm")

  // If the alarm has only moved later, waking the keeper now would cost as much as its waking
  // early.
  if @keeper is some(keeper) and keeper.ticket != caller and keeper.alarm <= due { return }
  ticket = @keeper?.ticket else @choose_keeper(caller)
  @keeper = Keeper { ticket, alarm: due }
  if ticket != caller { @to_ring.push(@berths[ticket.berth].bell) }
}

inline fn Sleepers.grant_all(edit self, caller: Ticket?) {
  while take @tree.next_grant() is some((ticket, charge)) { @hand_over(ticket, charge, caller) }
}

inline fn Sleepers.hand_over(edit self, ticket: Ticket, take charge: Charge, caller: Ticket?) {
  @berths[ticket.berth].granted = charge
  @end_wait(ticket, caller)
}

inline fn Sleepers.end_wait(edit self, ticket: Ticket, caller: Ticket?) {
  @waiting.swap_remove(ticket.berth)
  if @keeper?.ticket == ticket { @keeper = none }
  if ticket != caller { @to_ring.push(@berths[ticket.berth].bell) }
}

// The caller needs no wake. Failing that, a request at the back of a line is likely to wait longest
// before the timer has to change hands again.
fn Sleepers.choose_keeper(self, caller: Ticket?) -> Ticket {
  if caller is some(ticket) and @waiting.has(ticket.berth) { return ticket }
  if @tree.last_in_line() is some(last) { return last }
  berth = @waiting.key_at(@waiting.size - 1)
  Ticket { serial: @berths[berth].serial else panic("a waiting berth isn't empty"), berth }
}

// A thread keeps one bell, and the seats' bells are made together. With a new bell for each wait,
// the runtime mixed up enough of them that a quarter of all wakes went to a second thread as well.
fn Sleepers.empty_berth(edit self, seat: Seat?) -> Size {
  if @berths.is_empty() {
    @berths = List.filled_by(seat_count, _ => Berth { bell: Notify.new() })
  }

  own = seat else 0
  if @berths[own].serial is none { return own }
  @free_berths.pop() else {
    @berths.push(Berth { bell: Notify.new() })
    @berths.size - 1
  }
}

fn Sleepers.vacate(edit self, ticket: Ticket) {
  @berths[ticket.berth].serial = none
  if ticket.berth >= seat_count { @free_berths.push(ticket.berth) }
}
