import ./ledger { Charge, Ledger }
import ./meters { Bill }
import ./plan { Branch, Plan, Uplink }

fn branch(name: Str, take children: List<Branch> = []) -> Branch {
  guarantee = 1 + children.sum(child => child.guarantee)
  Branch { name, guarantee, ceiling: 10_000, burst: 100, children }
}

fn uplink_of(take children: List<Branch>) -> Uplink {
  Uplink { rate: 10_000, burst: 100, children }
}

// Its limits don't depend on its children.
fn acme(take children: List<Branch>) -> Branch {
  Branch { ..branch("acme", children), guarantee: 5000 }
}

fn grant(edit books: Ledger, path: Str, bytes: Int) -> Charge {
  show = books.meters.plan.find_show(path) else panic("no such show")
  _ = books.locate(show)
  books.grant(show, bytes, 0) else panic("there was no room")
}

fn change(edit books: Ledger, take children: List<Branch>) {
  books.change(Revision.new(books.meters.plan, uplink_of(children)))
}

// What each ceiling holds, by id.
fn rooms(edit books: Ledger) -> List<Int> {
  List.filled_by(books.meters.plan.size(), id => {
    at = books.locate(id)
    Int(books.meters.nodes[at].ceiling.room(books.meters.now))
  })
}

test "a removed show's refund goes to the branches that are left, and not to those with their ids" {
  var books = Ledger.new(Plan.new(uplink_of([acme([branch("inner", [branch("old")])])])))
  charge = grant(edit books, "acme/inner/old", 60)
  is_gradual = each(false, true)
  if is_gradual {
    change(edit books, [acme([branch("inner", [branch("other")])])])
  }

  change(edit books, [acme([branch("idle")])])
  change(edit books, [acme([branch("inner", [branch("old")])])])
  _ = books.refund(charge, 50)
  expect rooms(edit books) == [90, 90, 0, 0]
}

test "a removed show's refund goes only to the uplink if its publisher has gone too" {
  var books = Ledger.new(Plan.new(uplink_of([acme([branch("old")])])))
  charge = grant(edit books, "acme/old", 60)
  change(edit books, [])
  change(edit books, [acme([branch("old")])])
  _ = books.refund(charge, 50)
  expect rooms(edit books) == [90, 0, 0]
}

test "only the removed shows that sent last are remembered for refunds" {
  plan = Plan.new(uplink_of([acme(List.filled_by(3000, n => branch("{n}")))]))
  var meters = Meters.new(plan), heirs = Heirs.new()

  // The shows' ids are from 2 up, and the highest send first.
  for serial in 0..2900 {
    _ = meters.locate(3001 - serial)
    meters.charge(3001 - serial, Bill { guaranteed: 1 }, serial)
  }

  heirs.revise(Revision.new(plan, uplink_of([acme([branch("new")])])), meters)
  expect heirs.by_show.size == shows_kept
  ids = [101, 102, 101 + shows_kept, 102 + shows_kept]
  expect ids.map(id => heirs.of(Tenant { id, born: 0 })) == [root, 1, 1, root]
}
