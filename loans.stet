// Lends a thread that's in a hurry many grants' worth at once, which it then hands to itself
// without the tree.
//
// - The plan has to allow late turns, and mustn't be about to change.
// - A loan is only made where nobody is waiting and every ceiling is over half full.
// - As soon as a request has to wait at a node, the loans through that node are recalled. So nobody
//   waits for bytes that were lent and not used. The same goes for a take that comes up short.

part of tree

// A loan is for at most this many requests like the one that it follows.
const loan_requests = 512

// Lends for more requests of about `bytes` from a show that has just been granted one. A desk can
// have only one loan at a time.
pub fn Tree.lend(edit self, desk: DeskId, show: NodeId, bytes: Positive) -> Loan? {
  if @is_changing { return none }
  var at = @locate(show), guarantor = root_height, most = i128(bytes) * loan_requests
  loop {
    meter = @meter(at)
    if @nodes[at].line is not none or meter.ceiling.is_crowded() { return none }
    most = min(most, (meter.ceiling.room(@now()) - meter.set_aside - meter.ceiling.burst / 2) / 2)
    if meter.height < guarantor and meter.guarantee.has(bytes, @now()) {
      guarantor = meter.height
      most = min(most, meter.guarantee.room(@now()))
    }

    if most < 2 * i128(bytes) { return none }
    at = meter.parent else break
  }

  loan = try @ledger.lend(desk, show, Positive(most), guarantor)
  @unrecalled.grow_to(desk + 1, none)
  @unrecalled[desk] = loan
  @count_loans(show, 1)
  loan
}

// Takes back what's left of a loan that nobody will draw on again. The tree has to have reached the
// time of its last use.
pub fn Tree.repay(edit self, loan: Loan) {
  if not @ledger.repay(loan) { return }
  if @unrecalled[loan.desk].take() is not none { @count_loans(loan.show, -1) }
  @refresh_if_waiting(@locate(loan.show))
}

// Returns the loans that have to be repaid now, as they were made. Each is only named once.
pub fn Tree.take_recalls(edit self) -> List<Loan> { replace(edit @to_recall, []) }

// Recalls every loan that passes through a node.
fn Tree.recall(edit self, through: At) {
  claim @has_same_tokens(old self)

  for desk in 0..@unrecalled.size {
    loan = @unrecalled[desk] else continue
    if not @is_within(@locate(loan.show), through) { continue }
    @unrecalled[desk] = none
    @to_recall.push(loan)
    @count_loans(loan.show, -1)
  }
}

// Recalls the loans that may be what keeps a take from having `most`. An idle thread never repays
// by itself, so every later take would be short as well.
fn Tree.recall_for_take(edit self, show: At, most: Positive) {
  claim @has_same_tokens(old self)

  if @nodes[0].loans == 0 { return }
  var highest_short: At? = none, at: At = show, hoped_for: Int = most
  while hoped_for > 0 {
    room = @meter(at).room(@now())
    if @nodes[at].loans == 0 {
      hoped_for = min(hoped_for, room)
    } else if room < max(hoped_for, @nodes[at].line?.earmark?.bytes else 0) {
      highest_short = at
    }

    at = @meter(at).parent else break
  }

  if highest_short is some(highest) { @recall(highest) }
}

// Much later, a crowded bucket could no longer take back what an expired loan didn't use.
inline fn Tree.recall_if_crowded(edit self, show: At) {
  if @nodes[0].loans == 0 { return }
  var crowded: At? = none, at: At = show
  loop {
    if @nodes[at].loans > 0 and @meter(at).ceiling.is_crowded() { crowded = at }
    at = @meter(at).parent else break
  }

  if crowded is some(highest) { @recall(highest) }
}

fn Tree.count_loans(edit self, show: NodeId, more: Int) {
  claim @has_same_tokens(old self)

  var at = @locate(show)
  loop {
    @nodes[at].loans = u32(@nodes[at].loans + more)
    at = @meter(at).parent else return
  }
}

fn Tree.is_within(self, show: At, branch: At) -> Bool {
  var at: At = show
  while at != branch { at = @meter(at).parent else return false }
  true
}
