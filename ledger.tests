import ./plan { Branch, Uplink }

const a: NodeId = 1
const b: NodeId = 2

// Show a gains a byte each millisecond, and holds 100.
fn first_uplink() -> Uplink {
  small = Branch { name: "a", guarantee: 1, ceiling: 1000, burst: 100 }
  large = Branch { ..small, name: "b", burst: 10_000 }
  Uplink { rate: 1000, burst: 10_000, children: [small, large], allows_late_turns: true }
}

fn two_shows() -> Ledger {
  var made = Ledger.new(Plan.new(first_uplink()))
  for show in [a, b] { _ = made.locate(show) }
  made
}

fn Ledger.has_exactly(self, bytes: Positive) -> Bool {
  @meters.has_room(a, bytes) and not @meters.has_room(a, bytes + 1)
}

test "a loan is refused if its desk has one, or a ceiling has no room for it" {
  var books = two_shows()
  expect books.lend(0, a, 60, 0) is not none
  expect books.lend(0, b, 1, 0) is none and books.lend(1, a, 41, 0) is none
  expect books.grant(a, 41, 0) is none and books.has_exactly(40)
}

test "a refund from a loan is whole until its closing is forgotten, and never too large" {
  var books = two_shows()
  _ = books.grant(a, 10, 0)
  var loan = books.lend(0, a, 50, 0) else panic("there was no loan")
  charge = loan.draw(a, 50, 0) else panic("the loan covers this")
  expect books.repay(loan)
  others = each(closings_kept - 1, closings_kept)
  for _ in 0..others {
    other = books.lend(1, b, 1, 0) else panic("there was no loan")
    expect books.repay(other)
  }

  has_refilled = each(false, true)
  if has_refilled {
    books.advance(1_000_000)
    _ = books.grant(a, 60, 0)
  }

  _ = books.refund(charge, 50)
  expect books.has_exactly(if has_refilled { 40 } else if others < closings_kept { 90 } else { 50 })
}

fn Ledger.change_at(edit self, now: Micros, uplink: Uplink) {
  @advance(now)
  @change(Revision.new(@meters.plan, uplink))
}

// The whole bytes in a node's ceiling and guarantee.
fn Ledger.room(edit self, id: NodeId) -> (Int, Int) {
  at = @locate(id)
  node = @meters.nodes[at]
  (Int(node.ceiling.room(@meters.now)), Int(node.guarantee.room(@meters.now)))
}

test "a branch keeps its tokens up to its new burst, and then fills at its new rates" {
  var books = two_shows(), next = first_uplink()
  _ = books.grant(a, 60, 0)
  (burst, kept, later) = each((500, (50, 40), (250, 50)), (45, (45, 40), (45, 45)))
  next.children[0] = Branch { name: "a", guarantee: 100, ceiling: 2000, burst }
  books.change_at(10_000, next)
  expect books.room(a) == kept
  books.advance(110_000)
  expect books.room(a) == later
}

test "a show that has never been used gains nothing from a larger burst, and gets no meter" {
  var books = Ledger.new(Plan.new(first_uplink())), next = first_uplink()
  for (now, burst) in [(1000, 40), (2000, 5000), (7000, 6000)] {
    next.children[0].burst = burst
    books.change_at(now, next)
  }

  books.advance(12_000)
  expect books.meters.nodes.size == 1 and books.room(a) == (50, 40)
}

test "a new show starts empty, even with the meter of one that was under another parent" {
  var books = two_shows(), next = first_uplink()
  _ = books.grant(b, 60, 0)
  next.children = [Branch { ..next.children[1], name: "acme", children: [next.children[0]] }]
  books.change_at(1000, next)
  show = books.meters.plan.find_show("acme/a") else panic("no such show")
  books.advance(31_000)
  expect show == b and books.room(show) == (30, 0) and books.grant(show, 20, 0) is not none
  expect books.room(1).0 == 10
}

test "a grant from before a change goes back only to the branches that didn't change" {
  var books = two_shows(), next = first_uplink()
  early = books.grant(a, 60, 0) else panic("there was no room")
  next.children[0].burst = 200
  books.change_at(0, next)
  late = books.grant(a, 30, 0) else panic("there was no room")
  _ = books.refund(early, 60)
  expect books.room(a) == (10, 10) and books.room(0).0 == 9970
  _ = books.refund(late, 30)
  expect books.room(a) == (40, 40) and books.room(0).0 == 10_000
}
