// Compares a tree that lends with a plain one that's asked for every grant.

import random { Rng }
import ../ledger { Charge, Loan, loan_time }
import ../plan { Branch, NodeId, Plan, Uplink }
import ../tree { Tree, trial_copy }

fn branch(edit rng: Rng, name: Str, guarantee: Int, take children: List<Branch> = []) -> Branch {
  ceiling = guarantee * [1, 3, 30][rng.below(3)]
  Branch { name, guarantee, ceiling, burst: 60 + rng.below(600), children }
}

const paths: List<Text> = ["a/0", "a/1", "b/0", "b/1", "solo"]

fn random_plan(edit rng: Rng) -> Frozen<Plan> {
  unit = 20_000 + rng.below(300_000)
  var children: List<Branch> = [branch(edit rng, "solo", unit)]
  for name in ["a", "b"] {
    shows = List.filled_by(2, n => branch(edit rng, "{n}", unit))
    children.push(branch(edit rng, name, 3 * unit, shows))
  }

  Plan.new(Uplink {
    rate: unit * (7 + rng.below(9)),
    burst: 100 + rng.below(1000),
    children,
    allows_late_turns: true,
  })
}

type Desk { show: NodeId, loan: Loan? = none }

// One grant, as each tree made it.
type Held { desk: Size, lending: Charge, plain: Charge }

type Pair {
  lending: Tree,
  plain: Tree,
  desks: List<Desk>,
  held: List<Held> = [],
  now: Int = 0,
  loans: Int = 0,
}

fn Pair.advance(edit self, time: Int) {
  @now = time
  @lending.advance(time)
  @plain.advance(time)
}

fn Pair.repay(edit self, desk: Size) {
  if @desks[desk].loan.take() is some(loan) { @lending.repay(loan) }
}

fn Pair.ask(edit self, desk: Size, bytes: Int) {
  show = @desks[desk].show
  lending = @draw(desk, bytes) else {
    @repay(desk)
    charge = @lending.grant_at_once(show, bytes) else @wait(show, bytes)
    @desks[desk].loan = @lending.lend(desk, show, bytes)
    @loans += Int(@desks[desk].loan is not none)
    charge
  }

  // The plain tree keeps every ceiling, so it mustn't refuse anything that the other has granted.
  plain = @plain.grant_at_once(show, bytes) else panic("a loan passed a ceiling")
  @held.push(Held { desk, lending, plain })
}

// If a take is short, the rest is there once its recalls are in and a loan's time has passed.
fn Pair.take_available(edit self, desk: Size, most: Int) {
  show = @desks[desk].show
  in_full = taken_from(@plain, show, most, @now)
  taken = @lending.take_available(show, most)
  for loan in @lending.take_recalls() { @repay(loan.desk) }
  missing = in_full - (taken?.bytes else 0)
  expect missing == 0 or taken_from(@lending, show, missing, @now + loan_time) == missing
  lending = take taken else return
  plain = @plain.grant_at_once(show, lending.bytes) else panic("a take passed a ceiling")
  @held.push(Held { desk, lending, plain })
}

// What a copy of the tree would give a take at some time.
fn taken_from(original: Tree, show: NodeId, most: Int, time: Int) -> Int {
  var tree = trial_copy(original)
  tree.advance(time)
  tree.take_available(show, most)?.bytes else 0
}

fn Pair.draw(edit self, desk: Size, bytes: Int) -> Charge? {
  show = @desks[desk].show
  edit loan = @desks[desk].loan else return none
  loan.draw(show, bytes, @now)
}

fn Pair.wait(edit self, show: NodeId, bytes: Int) -> Charge {
  plain_turn = turn_in(@plain, show, bytes)
  _ = @lending.enqueue(show, bytes)
  loop {
    recalls = @lending.take_recalls()
    for loan in recalls { @repay(loan.desk) }
    if not recalls.is_empty() { continue }
    if take @lending.next_grant() is some((_, charge)) {
      expect plain_turn <= @now <= plain_turn + loan_time
      return charge
    }

    @advance(@lending.next_due() else panic("a request is waiting, and no alarm is set"))
  }
}

// When a copy of the tree would grant a request.
fn turn_in(original: Tree, show: NodeId, bytes: Int) -> Int {
  var tree = trial_copy(original)
  _ = tree.enqueue(show, bytes)
  while tree.next_grant() is none {
    tree.advance(tree.next_due() else panic("a request is waiting, and no alarm is set"))
  }

  tree.now()
}

fn Pair.refund(edit self, edit rng: Rng) {
  if @held.is_empty() { return }
  Held { desk, lending, plain } = take @held.remove(max(@held.size - 1 - rng.below(30), 0))
  unused = 1 + rng.below(plain.bytes)
  @plain.refund(plain, unused)
  if edit @desks[desk].loan is some(loan) and loan.has_paid(lending) {
    loan.refund(lending, unused)
  } else {
    @lending.refund(lending, unused)
  }
}

test "loans pass no ceiling, and make no turn later by more than their time" (seed: u32) {
  set_time_limit(120s)
  compare_trees(seed, has_takes: false)
}

test "recalled loans leave a take short for at most 100 µs" (seed: u32) {
  set_time_limit(120s)
  compare_trees(seed, has_takes: true)
}

fn compare_trees(seed: u32, has_takes: Bool) {
  var rng = random.new(seed)
  plan = random_plan(edit rng)
  shows = paths.map(path => plan.find_show(path) else panic("no such show"))
  var pair = Pair {
    lending: Tree.new(plan),
    plain: Tree.new(plan),
    desks: List.filled_by(6, n => Desk { show: shows[n % shows.size] }),
  }

  pace = 2 + rng.below(20)
  for _ in 0..450 {
    // The later desks are seldom used, so their loans expire.
    desk = rng.below(1 + rng.below(6))
    largest = plan.largest_grant(pair.desks[desk].show)
    match rng.below(40) {
      0 => pair.desks[desk].show = shows[rng.below(shows.size)]
      1 => pair.ask(desk, 1 + rng.below(largest))
      2..=6 => pair.refund(edit rng)
      7..=12 => pair.advance(pair.now + rng.below(if rng.below(8) == 0 { 1000 } else { pace }))
      13 if has_takes => pair.take_available(desk, 1 + rng.below(largest))
      else => pair.ask(desk, 1 + rng.below(4))
    }
  }

  expect pair.loans > 0
}

fn two_shows(burst: Int) -> Uplink {
  show = Branch { name: "a", guarantee: 1, ceiling: 1000, burst }
  Uplink {
    rate: 1000,
    burst,
    children: [show, Branch { ..show, name: "b" }],
    allows_late_turns: true,
  }
}

const a: NodeId = 1
const b: NodeId = 2

fn take_loan(edit tree: Tree, desk: Size, show: NodeId) -> Loan {
  _ = tree.grant_at_once(show, 10) else panic("it had to wait")
  tree.lend(desk, show, 10) else panic("there was no loan")
}

test "a request that has to wait recalls each loan once, and stops new ones" {
  var tree = Tree.new(Plan.new(two_shows(1000)))
  var loan = take_loan(edit tree, 3, a)
  expect loan.draw(a, 40, 0) is not none
  expect loan.draw(b, 1, 0) is none and loan.draw(a, 1, loan_time + 1) is none
  _ = tree.enqueue(b, 950)
  expect tree.next_grant() is none and tree.take_recalls().map(each => each.desk) == [3]
  expect tree.lend(4, a, 10) is none
  tree.advance(loan_time)
  expect tree.next_grant() is none and tree.take_recalls().is_empty()
  tree.repay(loan)
  expect tree.next_grant() is some((_, charge)) and charge.bytes == 950
}

test "a show that waits for its own ceiling leaves other shows' loans alone" {
  var uplink = two_shows(1000)
  uplink.children[1].burst = 10
  var tree = Tree.new(Plan.new(uplink))
  _ = take_loan(edit tree, 0, a)
  expect tree.grant_at_once(b, 10) is not none
  _ = tree.enqueue(b, 10)
  expect tree.next_grant() is none and tree.take_recalls().is_empty()
  expect tree.lend(1, a, 10) is not none
}

test "a take recalls no loan if it gets all it wants, or all that its own ceiling has" {
  var uplink = two_shows(1000)
  uplink.children[1].ceiling = 1
  var tree = Tree.new(Plan.new(uplink))
  expect tree.grant_at_once(b, 990) is not none
  tree.advance(1_000_000)
  _ = take_loan(edit tree, 0, a)
  for (most, expected) in [(5, 5), (1000, 6), (1000, 0)] {
    expect (tree.take_available(b, most)?.bytes else 0) == expected
    expect tree.take_recalls().is_empty()
  }
}

test "a loan's unused bytes go back to the guarantee that paid for them" {
  var tree = Tree.new(Plan.new(two_shows(1000)))
  loan = take_loan(edit tree, 0, a)
  tree.advance(each(0, 1000))
  tree.repay(loan)

  // This leaves b with 10 bytes of its guarantee, and a should have 990.
  expect tree.grant_at_once(b, 990) is not none
  _ = tree.enqueue(b, 500)
  guaranteed = tree.enqueue(a, 990)
  tree.advance(1_000_000)
  expect tree.next_grant() is some((ticket, _)) and ticket == guaranteed
}

test "an expired loan is recalled while the bucket can still take it back" {
  var tree = Tree.new(Plan.new(two_shows(100_000)))
  tree.advance(1)
  var loan = some(take_loan(edit tree, 0, a))
  tree.advance(100_000)
  for _ in 0..2000 {
    expect tree.grant_at_once(a, 1) is not none
    if not tree.take_recalls().is_empty() and loan.take() is some(held) { tree.repay(held) }
  }

  expect loan is none
  expect tree.grant_at_once(a, 98_000) is not none
}
