import ./plan { Branch, Uplink }

const a: NodeId = 1
const b: NodeId = 2

// Show a gains a byte each millisecond, and holds 100.
fn two_shows() -> Ledger {
  small = Branch { name: "a", guarantee: 1, ceiling: 1000, burst: 100 }
  large = Branch { ..small, name: "b", burst: 10_000 }
  var made = Ledger.new(Plan.new(Uplink {
    rate: 1000,
    burst: 10_000,
    children: [small, large],
    allows_late_turns: true,
  }))

  for show in [a, b] { _ = made.locate(show) }
  made
}

fn Ledger.has_exactly(self, bytes: Positive) -> Bool {
  @meters.has_room(a, bytes) and not @meters.has_room(a, bytes + 1)
}

test "a loan is refused if its seat has one, or a ceiling has no room for it" {
  var books = two_shows()
  expect books.lend(0, a, 60, 0) is not none
  expect books.lend(0, b, 1, 0) is none and books.lend(1, a, 41, 0) is none
  expect books.grant(a, 41, 0) is none and books.has_exactly(40)
}

test "a grant from a loan comes back in full until its closing is forgotten, and never long" {
  var books = two_shows()
  _ = books.grant(a, 10, 0)
  var loan = books.lend(0, a, 50, 0) else panic("there was no loan")
  charge = loan.draw(a, 50, 0) else panic("the loan covers this")
  expect books.repay(loan)
  others = each(closings_kept - 1, closings_kept)
  for _ in 0..others {
    other = books.lend(1, b, 1, 0) else panic("there was no loan")
    expect books.repay(other)
  }

  has_refilled = each(false, true)
  if has_refilled {
    books.advance(1_000_000)
    _ = books.grant(a, 60, 0)
  }

  _ = books.refund(charge, 50)
  expect books.has_exactly(if has_refilled { 40 } else if others < closings_kept { 90 } else { 50 })
}
