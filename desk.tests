// The orders in which a desk and the tree can hear of a loan.

import ./plan { Branch, NodeId, Plan, Uplink }
import ./tree { Tree }

const show: NodeId = 1

// The tree starts with 1,000 bytes, and has granted 10 of them.
fn lent() -> (Tree, Loan) {
  only = Branch { name: "a", guarantee: 1000, ceiling: 1000, burst: 1000 }
  var lender = Tree.new(Plan.new(Uplink {
    rate: 1000,
    burst: 1000,
    children: [only],
    allows_late_turns: true,
  }))

  expect lender.grant_at_once(show, 10) is not none
  loan = lender.lend(0, show, 10) else panic("there was no loan")
  (lender, loan)
}

fn has_exactly(edit lender: Tree, bytes: Int) -> Bool {
  lender.grant_at_once(show, bytes) is not none and lender.grant_at_once(show, 1) is none
}

test "a loan that's recalled on its way to the desk is never drawn on" {
  var (lender, loan) = lent(), own = Desk.new()
  lender.repay(own.hand_in(loan))
  own.accept(loan)
  expect own.draw(show, 10, 0) is none
  expect has_exactly(edit lender, 990)
}

test "a loan that's handed in twice is repaid once, for what wasn't used" {
  var (lender, loan) = lent(), own = Desk.new()
  own.accept(loan)
  expect own.draw(show, 30, 0) is not none
  for _ in 0..2 { lender.repay(own.hand_in(loan)) }
  expect own.draw(show, 10, 0) is none
  expect has_exactly(edit lender, 960)
}

test "a late recall of one loan leaves the next alone" {
  var (lender, first) = lent(), own = Desk.new()
  own.accept(first)
  lender.repay(own.hand_in(first))
  second = lender.lend(0, show, 10) else panic("there was no loan")
  own.accept(second)
  lender.repay(own.hand_in(first))
  expect own.draw(show, 30, 0) is not none
  lender.repay(own.hand_in(second))
  expect has_exactly(edit lender, 960)
}

test "a refund comes back in full, whether it reaches the tree before its loan or after" {
  var (lender, loan) = lent(), own = Desk.new()
  own.accept(loan)
  charge = own.draw(show, 30, 0) else panic("the loan covers this")
  handed_in = own.hand_in(loan)
  is_loan_first = each(false, true)
  if is_loan_first { lender.repay(handed_in) }
  lender.refund(own.refund(charge, 20) else panic("the desk kept the refund"), 20)
  lender.repay(handed_in)
  expect has_exactly(edit lender, 980)
}
