// Makes every grant and loan, and takes back what isn't used. Nothing else can make a Charge or
// change a bucket, so the ceilings hold whatever the scheduler decides.
//
// The ceilings set a whole loan aside, and are charged when it closes, which is when it's repaid or
// expires. So they count its bytes late, by at most `loan_time`, and never early. The guarantees
// pay for it at once, as they would for one large grant.

import ./bucket { Micros, Positive, last_micro }
import ./meters { At, Bill, Credit, Meters }
import ./plan { NodeId, Plan }

// In microseconds.
pub const loan_time = 100

// A refund has to come back in full only for this many grants, and each loan has at least one.
const closings_kept = 512

// What a grant took from the tree. It can't be copied, and a refund uses it up. `lender` is the
// height of the lowest node whose guarantee paid.
pub unique type Charge {
  pub readonly bytes: Positive,
  pub readonly show: NodeId,
  pub readonly lender: Size,
  serial: Int,
  pub readonly is_lent: Bool = false,
}

// The borrower draws on one copy of this, and the ledger keeps another as it was made. A loan can
// be handed in any number of times, and is only repaid once.
pub type Loan {
  pub readonly seat: Size,
  pub readonly show: NodeId,
  lender: Size,
  pub readonly serial: Int,
  bytes: Positive,
  left: Int,
  expires: Micros,
  pub readonly last_used: Micros,
}

// Grants part of the loan, if it covers this request.
pub inline fn Loan.draw(edit self, show: NodeId, bytes: Positive, now: Micros) -> Charge? {
  if show != @show or bytes > @left or now > @expires { return none }
  @left -= bytes
  @last_used = max(@last_used, now)
  Charge { bytes, show, lender: @lender, serial: @serial, is_lent: true }
}

pub fn Loan.is_used(self) -> Bool { @left < @bytes }

pub fn Loan.has_paid(self, charge: Charge) -> Bool { charge.serial == @serial }

pub fn Loan.refund(edit self, take charge: Charge, unused: Positive) {
  require @has_paid(charge), unused <= charge.bytes

  @left += unused
}

// What's kept until a loan is repaid. `closing` is the serial under which the ceilings were charged
// for it.
type Lent { loan: Loan, closing: Int? = none }

data Closing { loan: Int, serial: Int }

pub type Ledger {
  pub readonly meters: Meters,
  by_seat: List<Lent?> = [],
  // The seats whose loans haven't closed, oldest first.
  open: List<Size> = [],
  closings: Deque<Closing> = Deque(),
  // Numbers the grants, loans and closings.
  next_serial: Int = 0,
}

pub fn Ledger.new(plan: Frozen<Plan>) -> Ledger { Ledger { meters: Meters.new(plan) } }

// A show has to be located before it's given a grant or a loan.
pub inline fn Ledger.locate(edit self, show: NodeId) -> At { @meters.locate(show) }

// A loan that expires before it's repaid has to be taken as all used, until it's known not to be.
pub inline fn Ledger.advance(edit self, now: Micros) {
  while @open.first() is some(seat) and @lent_to(seat).loan.expires <= now {
    Loan { bytes, expires, .. } = @lent_to(seat).loan
    @meters.advance(expires)
    @close(seat, bytes)
  }

  @meters.advance(now)
}

// Grants `bytes`, if every ceiling on the show's path has room.
pub fn Ledger.grant(edit self, show: NodeId, bytes: Positive, lender: Size) -> Charge? {
  if not @meters.has_room(show, bytes) { return none }
  serial = @take_serial()
  @meters.charge(show, Bill { sent: bytes, guaranteed: bytes, lender }, serial)
  @meters.tidy()
  Charge { bytes, show, lender, serial }
}

// Lends `bytes`, if every ceiling on the show's path has room. A seat can have only one loan at a
// time.
pub fn Ledger.lend(edit self, seat: Size, show: NodeId, bytes: Positive, lender: Size) -> Loan? {
  @by_seat.grow_to(seat + 1, none)
  if @by_seat[seat] is not none or not @meters.has_room(show, bytes) { return none }
  (serial, now) = (@take_serial(), @meters.now)
  @meters.charge(show, Bill { set_aside: bytes, guaranteed: bytes, lender }, serial)
  expires = min(now + loan_time, last_micro)
  loan = Loan { seat, show, lender, serial, bytes, left: bytes, expires, last_used: now }
  @by_seat[seat] = Lent { loan }
  @open.push(seat)
  loan
}

// Takes back what's left of a loan that nobody will draw on again. The time has to have reached its
// last use. Returns false if it has been repaid already.
pub fn Ledger.repay(edit self, loan: Loan) -> Bool {
  require @meters.now >= loan.last_used

  if @by_seat[loan.seat]?.loan.serial != loan.serial { return false }
  closing = @lent_to(loan.seat).closing
  Loan { show, lender, serial, bytes, .. } = @lent_to(loan.seat).loan
  if closing is none { @close(loan.seat, bytes - loan.left) }
  @by_seat[loan.seat] = none
  if loan.left > 0 {
    credit = Credit { bytes: loan.left, lender, ceiling_serial: closing, guarantee_serial: serial }
    _ = @meters.refund(show, credit)
  }

  true
}

// Gives the unused part of a grant back to the buckets that paid for it. Returns the bytes that
// every ceiling above the show got back.
pub fn Ledger.refund(edit self, take charge: Charge, unused: Positive) -> Int {
  require unused <= charge.bytes

  credit = Credit {
    bytes: unused,
    lender: charge.lender,
    ceiling_serial: if charge.is_lent { @closing_of(charge.serial) } else { charge.serial },
    guarantee_serial: charge.serial,
  }

  @meters.refund(charge.show, credit)
}

fn Ledger.close(edit self, seat: Size, used: Int) {
  serial = @take_serial()
  @lent_to(seat).closing = serial
  loan = @lent_to(seat).loan
  @open.retain(other => other != seat)
  if @closings.size == closings_kept { _ = @closings.pop_front() }
  @closings.push_back(Closing { loan: loan.serial, serial })
  @meters.charge(loan.show, Bill { sent: used, set_aside: -loan.bytes }, serial)
}

// The serial under which the ceilings paid for a loan. If that has been forgotten, this is an
// earlier one, which can only make a refund smaller.
fn Ledger.closing_of(edit self, loan: Int) -> Int {
  // A refund comes here because its loan has been handed in, but it may have got here first.
  if @open.first_where(seat => @lent_to(seat).loan.serial == loan) is some(seat) {
    @close(seat, @lent_to(seat).loan.bytes)
  }

  for at in reverse 0..@closings.size {
    if @closings[at].loan == loan { return @closings[at].serial }
  }

  loan
}

inline fn Ledger.lent_to(self, seat: Size) -> edit Lent {
  edit @by_seat[seat] else panic("this seat has a loan")
}

inline fn Ledger.take_serial(edit self) -> Int {
  @next_serial += 1
  @next_serial - 1
}
