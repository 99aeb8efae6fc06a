// Where a thread keeps its loan. A package can't hold two locks at once, so the desk and the
// scheduler each hear of a loan separately, and a recall can come between the two.

import ./bucket { Micros, Positive }
import ./ledger { Charge, DeskId, Loan }
import ./plan { NodeId, root }

// A thread is in a hurry if it goes to the scheduler for the same show twice within this many
// microseconds.
const hurry = 20

// A thread that's back at once doesn't give way to its other tasks. So that those still run, and a
// cancel can arrive, its first visit in each period of this many microseconds doesn't count as
// that.
const give_way_period = 1000

// A loan that has been handed in stays here until the next one, so that a recall can still find it
// if the thread that was carrying it is stopped.
pub type Desk {
  loan: Loan? = none,
  is_handed_in: Bool = true,
  last_visit: Micros = 0,
  last_show: NodeId = root,
}
  // Once a loan has been handed in, it's never drawn on again, in whatever order the news comes.
  claim every method {
    every serial: Int {
      if (old self).is_done_with(serial) { @is_done_with(serial) }
    }
  }
  // Until then, only a grant or a refund changes what's left of it.
  claim every method except [draw, refund] {
    if old @loan is some(was) and not @is_done_with(was.serial) { @loan == was }
  }

// What a thread takes with it to the scheduler.
pub data Visit {
  repays: Loan? = none,
  wants_loan: Bool = false,
  // The desk that a new loan is for.
  desk: DeskId = 0,
  // The time, if the thread is back at once.
  back_at: Micros? = none,
}

pub fn Desk.new() -> Desk { Desk {} }

// A removed show's id goes to another, whose loans its senders mustn't draw on.
pub inline fn Desk.is_for_show_born(self, born: Int) -> Bool { @loan?.born == born }

pub inline fn Desk.draw(edit self, show: NodeId, bytes: Positive, now: Micros) -> Charge? {
  claim if result is some(charge) {
    old @loan is some(was)
      and @loan is some(held)
      and not (old self).is_done_with(was.serial)
      and was.has_paid(charge)
      and charge.bytes == bytes
      and was.show == show
      and held.left == was.left - bytes
      and now <= min(held.expires, held.last_used)
  }

  if @is_handed_in { return none }
  edit loan = @loan else return none
  loan.draw(show, bytes, now)
}

// Hands in any loan, since the thread is about to go to the scheduler.
pub fn Desk.start_visit(edit self, show: NodeId, now: Micros) -> Visit {
  claim result.repays == old @loan
  claim if result.repays is some(loan) { @is_done_with(loan.serial) }

  was_used = not replace(edit @is_handed_in, true) and @loan?.is_used() == true

  // A clock that's standing still doesn't show that anyone is in a hurry.
  since = now - replace(edit @last_visit, now)
  is_same_show = replace(edit @last_show, show) == show
  is_same_period = since <= now % give_way_period
  Visit {
    repays: @loan,
    wants_loan: was_used or (is_same_show and 0 < since <= hurry),
    back_at: if since > 0 and is_same_period { now } else { none },
  }
}

// Returns the charge if it has to go to the scheduler instead.
pub fn Desk.refund(edit self, take charge: Charge, unused: Positive) -> Charge? {
  // The bytes go back to the loan or to the scheduler, and never to both.
  claim if result is some(passed_on) {
    identical(passed_on, charge) and self == old self
  } else {
    old @loan is some(was)
      and was.has_paid(charge)
      and not (old self).is_done_with(was.serial)
      and @loan?.left == was.left + unused
  }

  if not @is_handed_in and edit @loan is some(loan) and loan.has_paid(charge) {
    loan.refund(charge, unused)
    return none
  }

  charge
}

// Takes a new loan, unless it has been recalled on the way.
pub fn Desk.accept(edit self, loan: Loan) {
  if @loan is some(held) and held.serial >= loan.serial { return }
  (@loan, @is_handed_in) = (loan, false)
}

// Stops any more use of a loan, and returns it as it now stands.
pub fn Desk.hand_in(edit self, recalled: Loan) -> Loan {
  claim @is_done_with(recalled.serial)
  claim result
    == if old @loan is some(was) and was.serial == recalled.serial { was } else { recalled }

  @accept(recalled)
  if @loan is some(held) and held.serial == recalled.serial {
    @is_handed_in = true
    return held
  }

  // There's a later one, so this has been repaid already.
  recalled
}

// Tells a thread that's going round several shows from one that sends an episode at a time.
pub type Habit { show: NodeId = root, has_stayed: Bool = true, is_going_round: Bool = false }

pub fn Habit.new() -> Habit { Habit {} }

// Notes a request, and returns whether the thread came to this show from one that it asked only
// once.
pub inline fn Habit.goes_round(edit self, show: NodeId) -> Bool {
  if show != @show { @is_going_round = not @has_stayed }
  @has_stayed = replace(edit @show, show) == show
  @is_going_round
}

// Whether the loan with this serial has been handed in, or a later one has come.
spec fn Desk.is_done_with(self, serial: Int) -> Bool {
  @loan is some(held) and (held.serial > serial or (held.serial == serial and @is_handed_in))
}
