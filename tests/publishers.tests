// A publisher whose shows have to borrow most of its guarantee, beside crowds that save up and
// spend again and again. It and the branches above it have the least bursts that README.md allows.

import random { Rng }
import ../ledger { Charge, Loan, loan_time }
import ../plan { Branch, NodeId, Plan, Uplink }
import ../tree { Ticket, Tree }
import ./sketches { Margin, Sketch, second }

const rate = 1_000_000
const largest = 20

fn show(edit rng: Rng, name: Str, guarantee: Int, savings: Int) -> Branch {
  Branch { name, guarantee, ceiling: rate, burst: largest * (1 + rng.below(savings)) }
}

// These are promised all of `guarantee`. Either they're shows, or they're another publisher and its
// shows, which borrow from it.
fn outsiders(edit rng: Rng, guarantee: Int) -> List<Branch> {
  count = 1 + rng.below(20)
  if rng.below(3) > 0 {
    return List.filled_by(count, n => show(edit rng, "{n}", guarantee / count, 10))
  }

  children = List.filled_by(count, n => show(edit rng, "{n}", guarantee / count / 10, 3))
  [Branch { ..show(edit rng, "rival", guarantee, 100), children }]
}

fn uplink_margin(lateness: Int) -> Margin { Margin.of_uplink(rate, largest, lateness) }

fn savings(branches: [Branch]) -> Int { branches.sum(each => each.burst + savings(each.children)) }

// The publisher that's being watched, with any that are above it.
data Family { top: Branch, path: Text, watched: Branch }

// `outside` is what the branches outside this one can save up.
fn family(edit rng: Rng, guarantee: Int, above: Margin, outside: Int, depth: Int) -> Family {
  margin = above.of_child(Sketch { guarantee, largest, children: [Sketch { guarantee, largest }] })
  var top = Branch {
    name: "acme",
    guarantee,
    ceiling: guarantee * [1, 1, 2, 1000][rng.below(4)],
    burst: margin.bytes + outside,
  }

  // Its own shows have the least ceilings that are allowed, and some have savings to spend.
  if depth == 0 {
    for n in 0..1 + rng.below(3) {
      top.children.push(Branch {
        name: "{n}",
        guarantee: guarantee / [3, 10, 1000][rng.below(3)],
        ceiling: rate,
        burst: uplink_margin(above.lateness).bytes + [0, 0, 2000][rng.below(3)],
      })
    }

    return Family { top, path: "acme", watched: top }
  }

  part = guarantee * (3 + rng.below(6)) / 10
  others = outsiders(edit rng, guarantee - part)
  inner = family(edit rng, part, margin, outside + savings(others), depth - 1)
  top.children = [inner.top] + others
  Family { top, path: "acme/{inner.path}", watched: inner.watched }
}

type Run {
  rng: Rng,
  tree: Tree,
  own: List<NodeId>,
  others: List<NodeId>,
  is_crowd_on: Bool = false,
  askers: Map<Ticket, NodeId> = Map(),
  lends: Bool,
  loans: Map<Size, Loan> = Map(),
  loans_made: Int = 0,
  guarantee: Int,
  // The publisher's shortfall over the worst stretch that ends now, in millionths of a byte.
  behind: Int = 0,
  worst: Int = 0,
}

fn Run.ask(edit self, id: NodeId) {
  bytes = if @rng.below(3) == 0 { 1 + @rng.below(largest) } else { largest }
  @askers[@tree.enqueue(id, bytes)] = id
}

// Another show tries for a new loan, and uses none, some or all of it.
fn Run.take_loan(edit self) {
  desk = @rng.below(@others.size)
  @repay(desk)
  var loan = @tree.lend(desk, @others[desk], 1 + @rng.below(3)) else return
  for _ in 0..[0, 3, 512][@rng.below(3)] { _ = loan.draw(@others[desk], 3, @tree.now()) }
  @loans[desk] = loan
  @loans_made += 1
}

fn Run.repay(edit self, desk: Size) {
  if @loans.swap_remove(desk) is some(loan) { @tree.repay(loan) }
}

fn Run.next_grant(edit self) -> (Ticket, Charge)? {
  loop {
    recalls = @tree.take_recalls()
    if recalls.is_empty() { return @tree.next_grant() }
    for loan in recalls { @repay(loan.desk) }
  }
}

fn Run.go_on(edit self, time: Int, timer_delay: Int) {
  end = @tree.now() + time
  while @tree.now() < end {
    if @lends { @take_loan() }
    while @next_grant() is some((ticket, charge)) {
      id = @askers.swap_remove(ticket) else panic("an unknown ticket was granted")
      if @own.has(id) { @behind = max(@behind - charge.bytes * second, 0) }
      if @own.has(id) or @is_crowd_on { @ask(id) }
    }

    next = min((@tree.next_due() else end) + @rng.below(timer_delay + 1), end)
    @behind += @guarantee * (next - @tree.now())
    @worst = max(@worst, @behind)
    @tree.advance(next)
  }
}

// Returns how many loans were made.
fn check_random_network(seed: u32, lends: Bool) -> Int {
  var rng = random.new(seed)
  timer_delay = [0, 5, 100][rng.below(3)]
  margin = uplink_margin(timer_delay + 2 + if lends { loan_time } else { 0 })
  part = rate * (3 + rng.below(6)) / 10
  others = outsiders(edit rng, rate - part)
  Family { top, path, watched } = family(edit rng, part, margin, savings(others), rng.below(2))
  burst = margin.bytes * [1, 1, 20][rng.below(3)]
  plan = Plan.new(Uplink { rate, burst, children: [top] + others, allows_late_turns: lends })
  own = watched.children.map(
    each => plan.find_show("{path}/{each.name}") else panic("no such show")
  )
  shows = List.filled_by(plan.size(), id => NodeId(id)).filter(id => plan.height(id) == 0)
  var run = Run {
    rng,
    tree: Tree.new(plan),
    own,
    others: shows.filter(id => not own.has(id)),
    lends,
    guarantee: watched.guarantee,
  }

  for id in own {
    for _ in 0..2 { run.ask(id) }
  }

  // What the publisher sends while the crowd rests does it no good later, so each round is another
  // chance to fall further behind.
  for _ in 0..6 {
    run.is_crowd_on = true
    for id in copy run.others { run.ask(id) }
    run.go_on(run.rng.below(20_000), timer_delay)
    run.is_crowd_on = false
    run.go_on(run.rng.below(20_000), timer_delay)
  }

  expect run.worst.ceil_div(second) <= watched.burst + savings(watched.children)
  run.loans_made
}

test "a publisher with a safe burst is short by at most that and its own shows' bursts" (
  seed: u32,
) {
  set_time_limit(120s)
  _ = check_random_network(seed, lends: false)
}

test "a publisher keeps within that while other shows take loans" (seed: u32) {
  set_time_limit(120s)
  _ = check_random_network(seed, lends: true)
}

test "some of those networks make many loans" {
  set_time_limit(120s)
  made = List.filled_by(20, seed => check_random_network(u32(seed), lends: true))
  expect made.count(loans => loans >= 50) >= 2
}
