// Runs random requests, withdrawals and refunds through random trees, a microsecond at a time.

import random { Rng }
import ../ledger { Charge }
import ../plan { Branch, Plan, Uplink }
import ../tree { Ticket, Tree }
import ./model { Limits, Model, Sent, Share }

// Up to three children, as deep as `depth`, whose guarantees often add up to all of `rate`.
fn random_children(edit rng: Rng, rate: Int, depth: Int) -> List<Branch> {
  count = 1 + rng.below(3)
  var children = List<Branch>()
  for n in 0..count {
    guarantee = rate / count / (1 + rng.below(2) * rng.below(5))
    has_children = depth > 1 and rng.below(2) == 0
    children.push(Branch {
      name: "{n}",
      guarantee,
      ceiling: guarantee + rng.below(3) * rng.below(600_000),
      burst: 3 + rng.below(10),
      children: if has_children { random_children(edit rng, guarantee, depth - 1) } else { [] },
    })
  }

  children
}

// A show's number in the tree and in the model, which numbers its nodes in another order.
data Show { in_tree: Size, in_model: Int }

type Pair {
  tree: Tree,
  model: Model,
  shows: List<Show> = [],
  tickets: Map<Int, Ticket> = Map(),
  charges: Map<Int, Charge> = Map(),
}

fn Pair.new(edit rng: Rng) -> Pair {
  rate = 300_000 + rng.below(900_000)
  uplink = Uplink { rate, burst: 5 + rng.below(10), children: random_children(edit rng, rate, 3) }
  plan = Plan.new(uplink)
  top = Limits { parent: none, guarantee: rate, ceiling: rate, burst: uplink.burst }
  var pair = Pair { tree: Tree.new(plan), model: Model { nodes: [top] } }
  for child in uplink.children { pair.add(plan, child, 0, child.name) }
  pair
}

fn Pair.add(edit self, plan: Frozen<Plan>, branch: Branch, parent: Int, path: Str) {
  id = @model.nodes.size
  Branch { guarantee, ceiling, burst, .. } = branch
  @model.nodes.push(Limits { parent, guarantee, ceiling, burst })
  @model.shares.push(Share {})
  if plan.find_show(path) is some(in_tree) { @shows.push(Show { in_tree, in_model: id }) }
  for child in branch.children { @add(plan, child, id, "{path}/{child.name}") }
}

fn Pair.ask(edit self, edit rng: Rng, id: Int) {
  show = @shows[rng.below(@shows.size)]
  largest =
    @model.path(show.in_model).map(node => @model.nodes[node].burst).min() else panic("no path")
  bytes = 1 + rng.below(largest)
  @model.ask(id, show.in_model, bytes)
  if @tree.grant_at_once(show.in_tree, bytes) is some(charge) {
    @check_grant(id, charge, is_at_once: true)
  } else {
    @tickets[id] = @tree.enqueue(show.in_tree, bytes)
  }
}

fn Pair.withdraw(edit self, edit rng: Rng) {
  if @model.waiting.is_empty() { return }
  request = @model.waiting[rng.below(@model.waiting.size)]
  show = @shows.first_where(each => each.in_model == request.show) else panic("no such show")
  @tree.withdraw(show.in_tree, @tickets[request.id])
  @model.remove(request)
}

// It's usually a recent grant, since an old one seldom has anything to give back.
fn Pair.refund(edit self, edit rng: Rng) {
  at = @model.sent.size - 1 - rng.below(1 + rng.below(8))
  sent = @model.sent.get(at) else return
  charge = @charges.swap_remove(sent.id) else return
  unused = 1 + rng.below(sent.bytes)
  @model.refund(at, unused)
  @tree.refund(charge, unused)
}

fn Pair.grant_all(edit self) {
  while @tree.next_grant() is some((ticket, charge)) {
    (id, _) = @tickets.map((id, held) => (id, held)).first_where(each => each.1 == ticket)
      else panic("an unknown ticket was granted")
    @check_grant(id, charge)
  }

  expect @model.next_grant() is none
  expect (@tree.next_due() is none) == @model.waiting.is_empty()
}

fn Pair.check_grant(edit self, id: Int, take charge: Charge, is_at_once: Bool = false) {
  // The requests that are first in their shows, within their guarantees and under every ceiling.
  entitled = @model.waiting.filter(
    request => request.since is not none
      and @model.fits_guarantee(request.show, request.bytes)
      and @model.path(request.show).all(node => @model.fits_ceiling(node, request.bytes))
  )

  sent =
    @model.next_grant(is_at_once) else panic("the tree granted a request that the model wouldn't")
  expect sent.id == id and sent.bytes == charge.bytes
  @charges[id] = charge

  // A borrower passes one only if that's in line behind another guaranteed request, which is short
  // of a ceiling that the borrower isn't under.
  if sent.lender != sent.show {
    expect entitled.all(
      request => @model.waiting.any(
        ahead => ahead.since is not none
          and @model.fits_guarantee(ahead.show, ahead.bytes)
          and @model.path(request.show).any(
            node => @model.is_under(ahead.show, node)
              and not @model.is_under(sent.show, node)
              and not @model.fits_ceiling(node, ahead.bytes)
          )
      )
    )
  }
}

// The ceiling rule in the spec's words, for every stretch of time between two grants.
fn keeps_ceiling(limits: Limits, sent: [Sent]) -> Bool {
  for start, first in sent {
    var total = 0
    for last in sent[start..] {
      total += last.bytes
      if total > limits.burst + limits.ceiling * (last.at - first.at) / 1_000_000 { return false }
    }
  }

  true
}

test "the tree grants what the model does, at the same microsecond" (seed: u32) {
  set_time_limit(120s)
  var rng = random.new(seed)
  var pair = Pair.new(edit rng)

  // Some runs are mostly idle and some have long lines.
  pace = 8 + rng.below(30)
  for step in 0..300 {
    match rng.below(pace) {
      0..=2 => pair.ask(edit rng, step)
      3 => pair.refund(edit rng)
      4 => if rng.below(3) == 0 { pair.withdraw(edit rng) }
      else => {
        // Now and then the timer is late.
        pair.model.now += if rng.below(30) == 0 { rng.below(40) } else { 1 }

        // Nobody may have a turn before the time at which the tree asked to be woken.
        if pair.tree.next_due() is some(due) and due > pair.model.now {
          expect pair.model.next_grant() is none
        }

        pair.tree.advance(pair.model.now)
      }
    }

    pair.grant_all()
  }

  for node, limits in pair.model.nodes {
    expect keeps_ceiling(
      limits,
      pair.model.sent.filter(sent => pair.model.is_under(sent.show, node)),
    )
  }
}

// Keeps every show busy with requests of its own size until `end`, and returns when each was
// granted.
fn saturate(edit tree: Tree, sizes: Map<Size, Int>, end: Int) -> Map<Size, List<Int>> {
  var times = Map<Size, List<Int>>(), shows = Map<Ticket, Size>()
  for show, bytes in sizes {
    times[show] = []
    shows[tree.enqueue(show, bytes)] = show
  }

  loop {
    while tree.next_grant() is some((ticket, _)) {
      show = shows.swap_remove(ticket) else panic("an unknown ticket was granted")
      times[show].push(tree.now())
      shows[tree.enqueue(show, sizes[show])] = show
    }

    due = tree.next_due() else panic("requests are waiting, and no alarm is set")
    if due > end { return times }
    tree.advance(due)
  }
}

fn shows_of(plan: Frozen<Plan>) -> List<Size> {
  List.filled_by(plan.size(), id => Size(id)).filter(id => plan.height(id) == 0)
}

test "among one-byte requests, the largest waits little longer than its guarantee takes" (
  seed: u32,
) {
  set_time_limit(120s)
  var rng = random.new(seed)
  plan = Plan.new(Uplink {
    rate: 1_000_000,
    burst: 12,
    children: random_children(edit rng, 1_000_000, 3),
  })

  shows = shows_of(plan)
  large = shows[rng.below(shows.size)]
  (largest_grant, guarantee) = (plan.largest_grant(large), plan.limits_of(large).guarantee)
  var tree = Tree.new(plan)
  sizes = Map.of(shows, show => (show, if show == large { largest_grant } else { 1 }))

  // No branch above it is slower than its guarantee. At each of at most four, it waits for its own
  // bytes and for one from each other show.
  longest = (largest_grant + 4 * (largest_grant + shows.size)) * 1_000_000 / guarantee
  end = min(5 * longest, 20_000)
  var last = 0
  for time in saturate(edit tree, sizes, end)[large] + [end] {
    expect time - last <= longest
    last = time
  }
}

fn with_burst(branch: Branch, burst: Int) -> Branch {
  Branch { ..branch, burst, children: branch.children.map(child => with_burst(child, burst)) }
}

test "when every show is busy, each gets its guarantee" (seed: u32) {
  set_time_limit(120s)
  var rng = random.new(seed)
  burst = 40
  children = random_children(edit rng, 1_000_000, 3).map(child => with_burst(child, burst))
  plan = Plan.new(Uplink { rate: 1_000_000, burst, children })
  sizes = Map.of(shows_of(plan), show => (show, 1 + rng.below(burst / 4)))
  var tree = Tree.new(plan)

  // All the shows start with full buckets, more than the uplink has, so the first part isn't
  // counted.
  for show, times in saturate(edit tree, sizes, 20_000) {
    sent = times.count(time => time > 10_000) * sizes[show]
    expect sent >= plan.limits_of(show).guarantee * 10_000 / 1_000_000 - burst
  }
}

// Puts each show that isn't busy under up to two more branches.
fn deepened(edit rng: Rng, take branch: Branch, path: Str, busy: [Text]) -> Branch {
  for edit child in branch.children {
    child = deepened(edit rng, child, "{path}/{child.name}", busy)
  }

  if branch.children.is_empty() and not busy.has(path) {
    for _ in 0..rng.below(3) { branch.children = [copy branch] }
  }

  branch
}

fn paths_in(branches: [Branch]) -> List<Text> {
  branches.flat_map(branch => if branch.children.is_empty() {
    [branch.name]
  } else {
    paths_in(branch.children).map(path => "{branch.name}/{path}")
  })
}

// Shows have small guarantees, so that they have to borrow, and publishers have savings to lend.
fn borrowing(branch: Branch) -> Branch {
  if branch.children.is_empty() {
    return Branch { ..branch, guarantee: 1 + branch.guarantee / 20 }
  }

  Branch { ..branch, burst: 200, children: branch.children.map(child => borrowing(child)) }
}

fn turns(take children: List<Branch>, busy: [Text]) -> List<List<Int>> {
  plan = Plan.new(Uplink { rate: 1_000_000, burst: 10, children })
  sizes = Map.of(busy, path => (plan.find_show(path) else panic("no such show"), 3))
  var tree = Tree.new(plan)
  saturate(edit tree, sizes, 2000).values()
}

test "how the idle shows are arranged changes nobody's turn" (seed: u32) {
  set_time_limit(120s)
  var rng = random.new(seed), busy = List<Text>(), deeper = List<Branch>()
  children = random_children(edit rng, 1_000_000, 3).map(child => borrowing(child))
  for path in paths_in(children) {
    if busy.is_empty() or rng.below(3) > 0 { busy.push(path) }
  }

  for child in children { deeper.push(deepened(edit rng, child, child.name, busy)) }
  expect turns(deeper, busy) == turns(children, busy)
}
