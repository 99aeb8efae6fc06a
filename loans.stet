// Lends a thread that's in a hurry many grants' worth at once, which it then hands to itself
// without the tree.
//
// - A loan is only made where nobody is waiting and every ceiling is over half full.
// - The ceilings set the whole loan aside, and are charged when it closes, which is when it's
//   repaid or expires. So they count its bytes late, by at most `loan_time`, and never early.
// - The guarantees pay for it at once, as they would for one large grant.
// - As soon as a request has to wait at a node, the loans through that node are recalled. So nobody
//   waits for bytes that were lent and not used.

part of tree

// In microseconds.
pub const loan_time = 100

// A loan is for at most this many requests like the one that it follows.
const loan_requests = 512

// A refund has to come back in full only for this many grants, and each loan has at least one.
const closings_kept = 512

// The borrower draws on one copy of this, and the tree keeps another as it was made. A loan can be
// handed in any number of times, and is only repaid once.
pub type Loan {
  pub readonly seat: Size,
  show_id: NodeId,
  show: At,
  lender: Size,
  pub readonly serial: Int,
  bytes: Positive,
  left: Int,
  expires: Micros,
  pub readonly last_used: Micros,
}

// What the tree keeps until a loan is repaid. `closing` is the serial under which the ceilings were
// charged for it.
type Lent { loan: Loan, closing: Int? = none, is_recalled: Bool = false }

data Closing { loan: Int, serial: Int }

type Ledger {
  by_seat: List<Lent?> = [],
  // The seats whose loans haven't closed, oldest first.
  open: List<Size> = [],
  closings: Deque<Closing> = Deque(),
  to_recall: List<Loan> = [],
}

// Grants part of the loan, if it covers this request.
pub inline fn Loan.draw(edit self, show_id: NodeId, bytes: Positive, now: Micros) -> Charge? {
  if show_id != @show_id or bytes > @left or now > @expires { return none }
  @left -= bytes
  @last_used = max(@last_used, now)
  Charge { bytes, show: @show, lender: @lender, serial: @serial, is_lent: true }
}

pub fn Loan.is_used(self) -> Bool { @left < @bytes }

pub fn Loan.has_paid(self, charge: Charge) -> Bool { charge.serial == @serial }

pub fn Loan.refund(edit self, take charge: Charge, unused: Positive) {
  require @has_paid(charge), unused <= charge.bytes

  @left += unused
}

// Lends for more requests of about `bytes` from a show that has just been granted one. A seat can
// have only one loan at a time.
pub fn Tree.lend(edit self, seat: Size, show_id: NodeId, bytes: Positive) -> Loan? {
  @ledger.by_seat.grow_to(seat + 1, none)
  if @ledger.by_seat[seat] is not none { return none }
  show = @locate(show_id)
  var at: At = show, lender = @root_height, most = i128(bytes) * loan_requests
  loop {
    node = @nodes[at]
    if node.line is not none or node.ceiling.is_crowded() { return none }
    most = min(most, (node.ceiling.room(@now) - node.set_aside - node.ceiling.burst / 2) / 2)
    if node.height < lender and node.guarantee.has(bytes, @now) {
      lender = node.height
      most = min(most, node.guarantee.room(@now))
    }

    if most < 2 * i128(bytes) { return none }
    at = node.parent else break
  }

  (size, serial) = (Positive(most), @next_serial())
  @edit_path(show, (edit node, now) => {
    node.set_aside += size
    node.loans += 1
    if node.pays_for(lender) { node.guarantee.spend(size, serial, now) }
  })

  expires = min(@now + loan_time, last_micro)
  loan = Loan {
    seat,
    show_id,
    show,
    lender,
    serial,
    bytes: size,
    left: size,
    expires,
    last_used: @now,
  }

  @ledger.by_seat[seat] = Lent { loan }
  @ledger.open.push(seat)
  loan
}

// Takes back what's left of a loan that nobody will draw on again. The tree has to have reached the
// time of its last use.
pub fn Tree.repay(edit self, loan: Loan) {
  require @now >= loan.last_used

  Loan { seat, show, lender, serial, bytes, left, .. } = loan
  if @ledger.by_seat[seat]?.loan.serial != serial { return }
  Lent { closing, is_recalled, .. } = @ledger.lent_to(seat)
  if closing is none { @close(seat, bytes - left, @now) }
  @ledger.by_seat[seat] = none
  var is_anyone_waiting = false
  @edit_path(show, (edit node, now) => {
    if not is_recalled { node.loans -= 1 }
    if node.line is not none { is_anyone_waiting = true }
    if left > 0 and closing is some(charged) { _ = node.ceiling.refund(left, charged, now) }
    if left > 0 and node.pays_for(lender) { _ = node.guarantee.refund(left, serial, now) }
  })

  if is_anyone_waiting { @refresh(show) }
}

// Returns the loans that have to be repaid now, as they were made. Each is only named once.
pub fn Tree.take_recalls(edit self) -> List<Loan> { replace(edit @ledger.to_recall, []) }

// A loan that expires before it's repaid has to be taken as all used, until it's known not to be.
inline fn Tree.close_expired(edit self, now: Micros) {
  while @ledger.open.first() is some(seat) and @ledger.lent_to(seat).loan.expires <= now {
    Loan { bytes, expires, .. } = @ledger.lent_to(seat).loan
    @close(seat, bytes, expires)
  }
}

fn Tree.close(edit self, seat: Size, used: Int, time: Micros) {
  serial = @next_serial()
  @ledger.lent_to(seat).closing = serial
  lent = @ledger.lent_to(seat).loan
  @ledger.open.retain(other => other != seat)
  if @ledger.closings.size == closings_kept { _ = @ledger.closings.pop_front() }
  @ledger.closings.push_back(Closing { loan: lent.serial, serial })
  @edit_path(lent.show, (edit node, _) => {
    node.set_aside -= lent.bytes
    if used > 0 { node.ceiling.spend(used, serial, time) }
  })
}

// Recalls every loan that passes through a node.
fn Tree.recall(edit self, through: At) {
  for seat in 0..@ledger.by_seat.size {
    lent = @ledger.by_seat[seat] else continue
    if lent.is_recalled or not @is_within(lent.loan.show, through) { continue }
    @ledger.lent_to(seat).is_recalled = true
    @ledger.to_recall.push(lent.loan)
    @edit_path(lent.loan.show, (edit node, _) => { node.loans -= 1 })
  }
}

fn Tree.is_within(self, show: At, branch: At) -> Bool {
  var at: At = show
  while at != branch { at = @nodes[at].parent else return false }
  true
}

inline fn Ledger.lent_to(self, seat: Size) -> edit Lent {
  edit @by_seat[seat] else panic("this seat has a loan")
}

// The serial under which the ceilings paid for a grant that's being refunded. If its loan has been
// forgotten, this is an earlier one, which can only make the refund smaller.
fn Tree.ceiling_serial(edit self, charge: Charge) -> Int {
  if not charge.is_lent { return charge.serial }

  // The refund has come here because its loan has been handed in, but it may have got here first.
  if @ledger.open.first_where(seat => @ledger.lent_to(seat).loan.serial == charge.serial)
      is some(seat) {
    @close(seat, @ledger.lent_to(seat).loan.bytes, @now)
  }

  for at in reverse 0..@ledger.closings.size {
    if @ledger.closings[at].loan == charge.serial { return @ledger.closings[at].serial }
  }

  charge.serial
}
