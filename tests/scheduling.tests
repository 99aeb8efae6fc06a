// Runs random requests, takes, withdrawals and refunds through random trees, a microsecond at a
// time.

import random { Rng }
import ../ledger { Charge }
import ../plan { Branch, Plan, Refusal, Uplink }
import ../revision { Revision }
import ../tree { Ticket, Tree }
import ./model { Limits, Model, Sent }
import ./rig { Served, serve }
import ./sketches { show_paths }
import ./traffic { Sender, largest_grant }

// Up to three children, as deep as `depth`, whose guarantees often add up to all of `rate`.
fn random_children(edit rng: Rng, rate: Int, depth: Int) -> List<Branch> {
  count = 1 + rng.below(3)
  var children = List<Branch>()
  for n in 0..count {
    guarantee = rate / count / (1 + rng.below(2) * rng.below(5))
    has_children = depth > 1 and rng.below(2) == 0
    children.push(Branch {
      name: "{n}",
      guarantee,
      ceiling: guarantee + rng.below(3) * rng.below(600_000),
      burst: 3 + rng.below(10),
      children: if has_children { random_children(edit rng, guarantee, depth - 1) } else { [] },
    })
  }

  children
}

// A show's number in the tree and in the model, which numbers its nodes in another order.
data Show { in_tree: Size, in_model: Int }

// The limits that a node has had since some time, and some number of grants.
data Era { limits: Limits, at: Int, first_sent: Int }

type Pair {
  uplink: Uplink,
  tree: Tree,
  model: Model = Model {},
  // The model's nodes by path. A publisher's ends with a slash, and the uplink's is empty.
  nodes: Map<Text, Int> = Map(),
  eras: List<List<Era>> = [],
  shows: List<Show> = [],
  tickets: Map<Int, Ticket> = Map(),
  charges: Map<Int, Charge> = Map(),
}

fn random_uplink(edit rng: Rng) -> Uplink {
  rate = 300_000 + rng.below(900_000)
  Uplink { rate, burst: 5 + rng.below(10), children: random_children(edit rng, rate, 3) }
}

fn Pair.new(edit rng: Rng) -> Pair {
  uplink = random_uplink(edit rng)
  var pair = Pair { uplink, tree: Tree.new(Plan.new(uplink)) }
  for node in flatten(uplink) { pair.add(node, node.burst) }
  pair.find_shows()
  pair
}

data Flat { path: Text, parent: Text?, guarantee: Int, ceiling: Int, burst: Int }

fn flatten(uplink: Uplink) -> List<Flat> {
  Uplink { rate, burst, children, .. } = uplink
  [Flat { path: "", parent: none, guarantee: rate, ceiling: rate, burst }]
    + flatten_under("", children)
}

fn flatten_under(parent: Str, family: [Branch]) -> List<Flat> {
  family.flat_map(branch => {
    Branch { name, guarantee, ceiling, burst, children } = branch
    path = if children.is_empty() { "{parent}{name}" } else { "{parent}{name}/" }
    [Flat { path, parent, guarantee, ceiling, burst }] + flatten_under(path, children)
  })
}

fn Pair.limits_of(self, node: Flat) -> Limits {
  Flat { guarantee, ceiling, burst, .. } = node
  Limits { parent: node.parent.map(path => @nodes[path]), guarantee, ceiling, burst }
}

fn Pair.era_of(self, node: Flat) -> Era {
  Era { limits: @limits_of(node), at: @model.now, first_sent: @model.sent.size }
}

fn Pair.add(edit self, node: Flat, bytes: Int) {
  @nodes[node.path] = @model.add(@limits_of(node), bytes)
  @eras.push([@era_of(node)])
}

fn Pair.find_shows(edit self) {
  @shows = @nodes.filter_map((path, in_model) => @tree.plan()
    .find_show(path)
    .map(in_tree => Show { in_tree, in_model }))
}

// The model's nodes but the uplink, in the order of the tree's ids, which is how ties are settled.
fn Pair.in_order(self) -> List<Int> {
  var ids = Map<Int, Size>()
  for show in @shows {
    var id = show.in_tree
    for node in @model.path(show.in_model) {
      parent = @tree.plan().parent(id) else break
      (ids[node], id) = (id, parent)
    }
  }

  ids.keys().sorted_by(node => ids[node])
}

// Replaces a show, moves some guarantee to a sibling, or changes a ceiling or a burst.
fn tweak(edit rng: Rng, edit family: [Branch]) {
  (at, other) = (rng.below(family.size), rng.below(family.size))
  edit branch = family[at]
  if not branch.children.is_empty() and rng.below(2) == 0 {
    return tweak(edit rng, edit branch.children)
  }

  match rng.below(4) {
    0 => branch.name = if branch.name == "{at}" { "new {at}" } else { "{at}" }
    1 => branch.ceiling = branch.guarantee + rng.below(600_000)
    2 => branch.burst = 3 + rng.below(10)
    else => {
      moved = rng.below(1 + (branch.guarantee - branch.children.sum(each => each.guarantee)) / 2)
      branch.guarantee -= moved
      family[other].guarantee += moved
      family[other].ceiling += moved
    }
  }
}

// Why the new plan rules a request out, if it does.
fn Pair.refusal(self, show: Int, bytes: Int, next: Map<Int, Flat>) -> Refusal? {
  if not next.has(show) { return :removed }
  path = @model.path(show)
  largest = path
      .map(node => next[node].burst.ceil_div(if node == show or path.size == 2 { 1 } else { 2 }))
      .min()
    else panic("no path")
  if bytes > largest { :too_large(largest) } else { none }
}

fn Pair.change(edit self, edit rng: Rng) {
  if rng.below(8) == 0 { @uplink = random_uplink(edit rng) }
  for _ in 0..rng.below(4) { tweak(edit rng, edit @uplink.children) }
  (flat, old_order) = (flatten(@uplink), @in_order())
  next = Map.of_pairs(flat.filter_map(node => @nodes.get(node.path).map(id => (id, node))))
  for (ticket, refusal) in @tree.change(Revision.new(@tree.plan(), @uplink)) {
    request = @model.waiting.first_where(each => @tickets[each.id] == ticket)
      else panic("an unknown ticket was refused")
    expect @refusal(request.show, request.bytes, next) == refusal
    @model.remove(request)
  }

  expect @model.waiting.all(request => @refusal(request.show, request.bytes, next) is none)
  was = Map.of(old_order, node => (node, @model.nodes[node].guarantee))
  for node in old_order {
    burst = @model.nodes[node].burst
    is_raised = (next.get(node)?.burst else 0) > burst and not @model.children(node).is_empty()
    if is_raised and @model.fits_ceiling(node, burst) { @model.overflow(node, granted: none) }

    guarantee = next.get(node)?.guarantee else 0
    if guarantee < was[node] { @model.give_up(node, guarantee) }
    if not next.has(node) { @model.removed.add(node) }
  }

  @nodes.retain((_, node) => next.has(node))
  for node in flat {
    id = @nodes.get(node.path) else {
      @add(node, 0)
      continue
    }

    @model.set_limits(id, @limits_of(node))
    @eras[id].push(@era_of(node))
  }

  @find_shows()
  @model.order = @in_order()
  @model.pass_on(0)
  for node in @in_order() {
    guarantee = was.get(node) else 0
    if @model.nodes[node].guarantee > guarantee { @model.gain(node, guarantee) }
    @model.pass_on(node)
  }
}

fn Pair.ask(edit self, edit rng: Rng, id: Int) {
  show = @shows[rng.below(@shows.size)]
  largest =
    @model.path(show.in_model).map(node => @model.nodes[node].burst).min() else panic("no path")
  bytes = 1 + rng.below(largest)
  @model.ask(id, show.in_model, bytes)
  if @tree.grant_at_once(show.in_tree, bytes) is some(charge) {
    @check_grant(id, charge, is_at_once: true)
  } else {
    @tickets[id] = @tree.enqueue(show.in_tree, bytes)
  }
}

fn Pair.take_available(edit self, edit rng: Rng, id: Int) {
  (show, most) = (@shows[rng.below(@shows.size)], 1 + rng.below(14))

  // It may come before a keeper that's late.
  if rng.below(3) == 0 {
    @model.now += rng.below(20)
    @tree.advance(@model.now)
  }

  while not @model.takes_first(show.in_model, most) {
    (ticket, charge) = take @tree.next_grant_before_take(show.in_tree, most) else {
      expect @model.next_grant() is none
      break
    }

    @check_grant(@id_of(ticket), charge)
  }

  expect @tree.next_grant_before_take(show.in_tree, most) is none
  bytes = @model.available(show.in_model, most)
  taken = @tree.take_available(show.in_tree, most)
  expect (taken?.bytes else 0) == bytes
  if take taken is some(charge) {
    path = @model.path(show.in_model)
    is_at_once = path.all(node => @model.is_clear(node))
    @model.ask_as_take(id, show.in_model, bytes)
    @check_grant(id, charge, is_at_once)
  }
}

fn Pair.withdraw(edit self, edit rng: Rng) {
  if @model.waiting.is_empty() { return }
  request = @model.waiting[rng.below(@model.waiting.size)]
  show = @shows.first_where(each => each.in_model == request.show) else panic("no such show")
  @tree.withdraw(show.in_tree, @tickets[request.id])
  @model.remove(request)
}

// It's usually a recent grant, since an old one seldom has anything to give back.
fn Pair.refund(edit self, edit rng: Rng) {
  at = @model.sent.size - 1 - rng.below(1 + rng.below(8))
  sent = @model.sent.get(at) else return
  charge = @charges.swap_remove(sent.id) else return
  unused = 1 + rng.below(sent.bytes)
  @model.refund(at, unused)
  @tree.refund(charge, unused)
}

fn Pair.id_of(self, ticket: Ticket) -> Int {
  @tickets.keys().first_where(id => @tickets[id] == ticket)
    else panic("an unknown ticket was granted")
}

fn Pair.grant_all(edit self) {
  while @tree.next_grant() is some((ticket, charge)) { @check_grant(@id_of(ticket), charge) }
  expect @model.next_grant() is none
  expect (@tree.next_due() is none) == @model.waiting.is_empty()
}

fn Pair.check_grant(edit self, id: Int, take charge: Charge, is_at_once: Bool = false) {
  // The requests that are first in their shows, within their guarantees and under every ceiling.
  entitled = @model.waiting.filter(
    request => request.since is not none
      and @model.fits_guarantee(request.show, request.bytes)
      and @model.path(request.show).all(node => @model.fits_ceiling(node, request.bytes))
  )

  sent =
    @model.next_grant(is_at_once) else panic("the tree granted a request that the model wouldn't")
  expect sent.id == id and sent.bytes == charge.bytes
  @charges[id] = charge

  // A borrower passes one only if that's in line behind another guaranteed request, which is short
  // of a ceiling that the borrower isn't under.
  if sent.guarantor != sent.show {
    expect entitled.all(
      request => @model.waiting.any(
        ahead => ahead.since is not none
          and @model.fits_guarantee(ahead.show, ahead.bytes)
          and @model.path(request.show).any(
            node => @model.is_under(ahead.show, node)
              and not @model.is_under(sent.show, node)
              and not @model.fits_ceiling(node, ahead.bytes)
          )
      )
    )
  }
}

// The ceiling rule in the spec's words, for every stretch of time between two grants: the burst at
// the start, plus each ceiling times the time that it was in force.
fn Pair.keeps_ceiling(self, node: Int) -> Bool {
  eras = @eras[node]
  own = List
    .filled_by(@model.sent.size, at => at)
    .filter(at => @model.is_under(@model.sent[at].show, node))
  earned = own.map(at => earned_by(eras, @model.sent[at].at))
  for first, at in own {
    burst = eras.last_where(era => era.first_sent <= at)?.limits.burst else panic("it wasn't there")
    var total = 0
    for last in first..own.size {
      total += @model.sent[own[last]].bytes
      if total > burst + (earned[last] - earned[first]) / 1_000_000 { return false }
    }
  }

  true
}

// In millionths of a byte.
fn earned_by(eras: [Era], time: Int) -> Int {
  var total = 0
  for at, era in eras {
    total += era.limits.ceiling * max(min(eras.get(at + 1)?.at else time, time) - era.at, 0)
  }

  total
}

test "the tree grants what the model does, at the same microsecond" (seed: u32) {
  set_time_limit(120s)
  compare_with_model(seed, has_changes: false)
}

test "the tree grants what the model does while the plan keeps changing" (seed: u32) {
  set_time_limit(120s)
  compare_with_model(seed, has_changes: true)
}

test "a share that was another node's follows a raise, though its new parent has counted nothing" {
  compare_with_model(each(13_040, 45_026), has_changes: true)
}

test "a show that's raised before it has ever sent gives up what it inherited when it's removed" {
  compare_with_model(151_890_700, has_changes: true)
}

test "a take gets the most that the model would grant next, and is charged alike" (
  seed: u32,
  has_changes: Bool,
) {
  set_time_limit(120s)
  compare_with_model(seed, has_changes, has_takes: true)
}

test "the tree and the model agree on a take that an uncovered earmark admits" {
  compare_with_model(715, has_changes: false, has_takes: true)
}

fn compare_with_model(seed: u32, has_changes: Bool, has_takes: Bool = false) {
  var rng = random.new(seed)
  var pair = Pair.new(edit rng)

  // Some runs are mostly idle and some have long lines.
  pace = 8 + rng.below(30)
  for step in 0..300 {
    match rng.below(pace) {
      0..=2 => pair.ask(edit rng, step)
      3 => pair.refund(edit rng)
      4 => if rng.below(3) == 0 { pair.withdraw(edit rng) }
      5 if has_changes => pair.change(edit rng)
      6 | 10 | 14 | 18 if has_takes => pair.take_available(edit rng, step)
      else => {
        // Now and then the timer is late.
        pair.model.now += if rng.below(30) == 0 { rng.below(40) } else { 1 }

        // Nobody may have a turn before the time at which the tree asked to be woken.
        if pair.tree.next_due() is some(due) and due > pair.model.now {
          expect pair.model.next_grant() is none
        }

        pair.tree.advance(pair.model.now)
      }
    }

    pair.grant_all()
  }

  for node in 0..pair.model.nodes.size { expect pair.keeps_ceiling(node) }
}

// Keeps each of these shows busy with requests of its own size, up to and including `end`.
fn saturate(uplink: Uplink, sizes: Map<Text, Int>, end: Int) -> Map<Text, Served> {
  senders = sizes.map((path, bytes) => Sender { path, bytes, gap: 0 })
  serve(uplink, senders, 0, end + 1)
}

fn guarantee_of(uplink: Uplink, path: Str) -> Int {
  plan = Plan.new(uplink)
  plan.limits_of(plan.find_show(path) else panic("no such show")).guarantee
}

test "among one-byte requests, the largest waits little longer than its guarantee takes" (
  seed: u32,
) {
  set_time_limit(120s)
  var rng = random.new(seed)
  uplink = Uplink { rate: 1_000_000, burst: 12, children: random_children(edit rng, 1_000_000, 3) }
  shows = show_paths(uplink.children)
  large = shows[rng.below(shows.size)]
  (largest, guarantee) = (Int(largest_grant(uplink, large)), guarantee_of(uplink, large))
  sizes = Map.of(shows, show => (show, if show == large { largest } else { 1 }))

  // No branch above it is slower than its guarantee. At each of at most four, it waits for its own
  // bytes and for one from each other show.
  longest = (largest + 4 * (largest + shows.size)) * 1_000_000 / guarantee
  end = min(5 * longest, 20_000)
  expect saturate(uplink, sizes, end)[large].longest_wait() <= longest
}

fn with_burst(branch: Branch, burst: Int) -> Branch {
  Branch { ..branch, burst, children: branch.children.map(child => with_burst(child, burst)) }
}

test "when every show is busy, each gets its guarantee" (seed: u32) {
  set_time_limit(120s)
  var rng = random.new(seed)
  burst = 40
  children = random_children(edit rng, 1_000_000, 3).map(child => with_burst(child, burst))
  uplink = Uplink { rate: 1_000_000, burst, children }
  sizes = Map.of(show_paths(children), show => (show, 1 + rng.below(burst / 4)))

  // All the shows start with full buckets, more than the uplink has, so the first part isn't
  // counted.
  for show, served in saturate(uplink, sizes, 20_000) {
    sent = served.times.count(time => time > 10_000) * sizes[show]
    expect sent >= guarantee_of(uplink, show) * 10_000 / 1_000_000 - burst
  }
}

// Puts each show that isn't busy under up to two more branches.
fn deepened(edit rng: Rng, take branch: Branch, path: Str, busy: [Text]) -> Branch {
  for edit child in branch.children {
    child = deepened(edit rng, child, "{path}/{child.name}", busy)
  }

  if branch.children.is_empty() and not busy.has(path) {
    for _ in 0..rng.below(3) { branch.children = [copy branch] }
  }

  branch
}

// Shows have small guarantees, so that they have to borrow, and publishers have savings to lend.
fn borrowing(branch: Branch) -> Branch {
  if branch.children.is_empty() {
    return Branch { ..branch, guarantee: 1 + branch.guarantee / 20 }
  }

  Branch { ..branch, burst: 200, children: branch.children.map(child => borrowing(child)) }
}

fn turns(take children: List<Branch>, busy: [Text]) -> List<List<Int>> {
  uplink = Uplink { rate: 1_000_000, burst: 10, children }
  saturate(uplink, Map.of(busy, path => (path, 3)), 2000).map((_, served) => served.times)
}

test "how the idle shows are arranged changes nobody's turn" (seed: u32) {
  set_time_limit(120s)
  var rng = random.new(seed), busy = List<Text>(), deeper = List<Branch>()
  children = random_children(edit rng, 1_000_000, 3).map(child => borrowing(child))
  for path in show_paths(children) {
    if busy.is_empty() or rng.below(3) > 0 { busy.push(path) }
  }

  for child in children { deeper.push(deepened(edit rng, child, child.name, busy)) }
  expect turns(deeper, busy) == turns(children, busy)
}
