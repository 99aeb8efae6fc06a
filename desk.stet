// Where a thread keeps its loan. A package can't hold two locks at once, so the desk and the
// scheduler each hear of a loan separately, and a recall can come between the two.

import ./bucket { Micros, Positive }
import ./ledger { Charge, Loan }
import ./plan { NodeId }

// A thread is in a hurry if it goes to the scheduler twice within this many microseconds.
const hurry = 20

// A loan that has been handed in stays here until the next one, so that a recall can still find it
// if the thread that was carrying it is stopped.
pub type Desk { loan: Loan? = none, is_handed_in: Bool = true, last_visit: Micros = 0 }

// What a thread takes with it to the scheduler.
pub data Visit { repays: Loan? = none, wants_loan: Bool = false }

pub fn Desk.new() -> Desk { Desk {} }

pub inline fn Desk.draw(edit self, show: NodeId, bytes: Positive, now: Micros) -> Charge? {
  if @is_handed_in { return none }
  edit loan = @loan else return none
  loan.draw(show, bytes, now)
}

// Hands in any loan, since the thread is about to go to the scheduler.
pub fn Desk.start_visit(edit self, now: Micros) -> Visit {
  was_used = not replace(edit @is_handed_in, true) and @loan?.is_used() == true

  // A clock that's standing still doesn't show that anyone is in a hurry.
  since = now - replace(edit @last_visit, now)
  Visit { repays: @loan, wants_loan: was_used or 0 < since <= hurry }
}

// Returns the charge if it has to go to the scheduler instead.
pub fn Desk.refund(edit self, take charge: Charge, unused: Positive) -> Charge? {
  if not @is_handed_in and edit @loan is some(loan) and loan.has_paid(charge) {
    loan.refund(charge, unused)
    return none
  }

  charge
}

// Takes a new loan, unless it has been recalled on the way.
pub fn Desk.accept(edit self, loan: Loan) {
  if @loan is some(held) and held.serial >= loan.serial { return }
  (@loan, @is_handed_in) = (loan, false)
}

// Stops any more use of a loan, and returns it as it now stands.
pub fn Desk.hand_in(edit self, recalled: Loan) -> Loan {
  @accept(recalled)
  if @loan is some(held) and held.serial == recalled.serial {
    @is_handed_in = true
    return held
  }

  // There's a later one, so this has been repaid already.
  recalled
}
