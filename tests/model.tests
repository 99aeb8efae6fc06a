// A slow, plain scheduler to compare the tree with. It has no buckets, alarms or cached offers. It
// keeps every grant, and works out each answer from those.

pub data Limits { parent: Int?, guarantee: Int, ceiling: Int, burst: Int }

// What a node's buckets held when it got its limits, in millionths of a byte, and how many grants
// had been made by then.
pub data Start { at: Int, ceiling: Int, guarantee: Int, first_sent: Int }

// `since` orders the requests that have reached the front of their shows.
pub data Waiting { id: Int, show: Int, bytes: Int, since: Int? = none }

// `bytes` leaves out what was refunded. `guarantor` is the node whose guarantee paid.
pub data Sent { id: Int, show: Int, bytes: Int, guarantor: Int, at: Int }

// Bytes that were granted since some nanosecond.
pub data Tally { from: Int = 0, bytes: Int = 0 }

// Guarantees that were given up by nodes that were ahead, and when those are paid for.
pub data Booked { rate: Int = 0, until: Int = 0 }

// A node's guaranteed grants as its parent counts them at one rate, its deadline at its parent's
// last such grant, and what came with the raise to that rate.
pub data Tier {
  rate: Int,
  tally: Tally = Tally {},
  deadline: Int = 0,
  inherited: Booked = Booked {},
}

// A node's tiers, lowest first, and how it counts its own children's guaranteed grants.
pub data Share {
  tiers: List<Tier>,
  // The part of its guarantee that its parent hasn't passed on yet.
  withheld: Int = 0,
  inner_rate: Int,
  inner: Tally = Tally {},
  refunded: Int = 0,
  largest: Int = 0,
  booked: Booked = Booked {},
}

// Node 0 is the uplink.
pub data Model {
  nodes: List<Limits> = [],
  starts: List<Start> = [],
  shares: List<Share> = [],
  removed: Set<Int> = Set(),
  // The nodes but the uplink as of the last change, in the order that settles ties.
  order: List<Int> = [],
  waiting: List<Waiting> = [],
  sent: List<Sent> = [],
  // The request that each branch is saving up for.
  earmarks: Map<Int, Waiting> = Map(),
  // The requests whose earmarks grow, each with its branch.
  growing: Set<(Int, Int)> = Set(),
  // Those of them whose branch was found full with no borrower in line, and has granted none since.
  open_to_takes: Set<(Int, Int)> = Set(),
  // For each branch that hasn't been found full since it was short of room, the requests that were
  // then first in their shows.
  held_up: Map<Int, List<Int>> = Map(),
  turns: Int = 0,
  now: Int = 0,
}

// Adds a node whose buckets hold these bytes.
pub fn Model.add(edit self, limits: Limits, bytes: Int) -> Int {
  held = bytes * 1_000_000
  @nodes.push(limits)
  @starts.push(Start { at: @now, ceiling: held, guarantee: held, first_sent: @sent.size })
  @shares.push(Share { tiers: [Tier { rate: limits.guarantee }], inner_rate: limits.guarantee })
  @nodes.size - 1
}

pub fn Model.children(self, node: Int) -> List<Int> {
  List
    .filled_by(@nodes.size, id => id)
    .filter(id => @nodes[id].parent == node and not @removed.has(id))
}

// The node and all those above it.
pub fn Model.path(self, node: Int) -> List<Int> {
  var path: List<Int> = [node]
  while @nodes[path[path.size - 1]].parent is some(parent) { path.push(parent) }
  path
}

pub fn Model.is_under(self, node: Int, branch: Int) -> Bool {
  node == branch or (@nodes[node].parent is some(parent) and @is_under(parent, branch))
}

// Which of the three groups in docs/turns.md a request is in.
fn group(request: Waiting, payer: Int) -> Int {
  if payer == request.show { 1 } else if payer != 0 { 2 } else { 3 }
}

// The most that could be sent now, in millionths of a byte, without any stretch of time that ends
// now passing the rate and burst. The longest stretch begins at the node's last change, with
// `held`.
fn Model.room(self, node: Int, rate: Int, held: Int, counts: fn(Sent) -> Bool) -> Int {
  (start, burst) = (@starts[node], @nodes[node].burst * 1_000_000)
  var total = 0, most = burst
  for sent in reverse @sent[start.first_sent..] {
    if counts(sent) { total += sent.bytes * 1_000_000 }
    most = min(most, burst + rate * (@now - sent.at) - total)
  }

  min(most, held + rate * (@now - start.at) - total)
}

fn Model.ceiling_room(self, node: Int) -> Int {
  @room(node, @nodes[node].ceiling, @starts[node].ceiling, sent => @is_under(sent.show, node))
}

fn Model.guarantee_room(self, node: Int) -> Int {
  @room(
    node,
    @nodes[node].guarantee,
    @starts[node].guarantee,
    sent => @is_under(sent.guarantor, node),
  )
}

pub fn Model.fits_ceiling(self, node: Int, bytes: Int) -> Bool {
  bytes * 1_000_000 <= @ceiling_room(node)
}

pub fn Model.fits_guarantee(self, node: Int, bytes: Int) -> Bool {
  bytes * 1_000_000 <= @guarantee_room(node)
}

// When a rate would have paid for a tally and `more`.
fn Tally.paid(self, rate: Int, more: Int = 0) -> Int {
  @from + (@bytes + more) * 1_000_000_000 / rate
}

fn Tier.start(self) -> Int { @tally.paid(@rate) }

fn Tier.due(self, bytes: Int) -> Int { max(@tally.paid(@rate, bytes), @deadline) }

fn Share.least(self, time: fn(Tier) -> Int) -> Int {
  @tiers.map(tier => time(tier)).min() else panic("there's always a tier")
}

// Forgets the tiers below the highest of those that are least ahead.
fn Share.settle(edit self) {
  while @tiers[1..].any(tier => tier.start() <= @tiers[0].start()) { _ = @tiers.remove(0) }
}

fn Model.pace(self, branch: Int) -> Int { @shares[branch].inner.paid(@shares[branch].inner_rate) }

// The child of `node` that `show` is in.
fn Model.toward(self, node: Int, show: Int) -> Int {
  @path(show).first_where(each => @nodes[each].parent == node) else panic("it isn't under that")
}

// Where a guaranteed request stands at a branch. Children that are ahead of the branch come last.
fn Model.standing(self, node: Int, request: Waiting) -> (Int, Int) {
  share = @shares[@toward(node, request.show)]
  start = max(share.least(tier => tier.start()), @pace(node))
  (start, share.least(tier => tier.due(request.bytes)))
}

// The request that's next at this branch, and who further down would pay for it.
fn Model.best(self, node: Int) -> (Waiting, Int)? {
  var choices = @children(node).filter_map(child => @choice(child))
  if @waiting.first_where(request => request.show == node) is some(first) {
    choices.push((first, 0))
  }

  choices.min_by(
    ((each, payer)) => (
      group(each, payer),
      if payer == each.show { @standing(node, each) } else { (0, 0) },
      each.since else 0,
    )
  )
}

// The request that this branch would send now, and who would pay for it.
fn Model.choice(self, node: Int) -> (Waiting, Int)? {
  (request, guarantor) = try @best(node)
  if not @fits_ceiling(node, request.bytes) { return none }
  if guarantor == 0
      and @earmarks.get(node) is some(kept)
      and (kept.since else 0) < (request.since else 0) {
    if not @fits_ceiling(node, kept.bytes) { return none }
  }

  (request, if guarantor == 0 and @fits_guarantee(node, request.bytes) { node } else { guarantor })
}

pub fn Model.ask(edit self, id: Int, show: Int, bytes: Int) {
  @waiting.push(Waiting { id, show, bytes })
  @give_turn(show)
}

// A take counts as having found an earmark covered if the branch was full before it came.
pub fn Model.ask_as_take(edit self, id: Int, show: Int, bytes: Int) {
  @ask(id, show, bytes)
  for node in @path(show) {
    kept = @earmarks.get(node) else continue
    if @fits_ceiling(node, kept.bytes) or not @open_to_takes.has((kept.id, node)) { continue }
    if @best(node) is some((next, 0)) and next.id == id { @earmarks[node].since = next.since }
  }
}

// The largest request, up to `most`, that would be the next to be granted if it were made now.
pub fn Model.available(self, show: Int, most: Int) -> Int {
  for bytes in reverse 1..=most {
    var trial = copy self
    trial.ask_as_take(-1, show, bytes)
    if trial.choice(0) is some((next, _)) and next.id == -1 { return bytes }
  }

  0
}

// Whether a borrower is due, and some branch hasn't room for both that and a take which beats it.
pub fn Model.takes_first(self, show: Int, most: Int) -> Bool {
  (due, payer) = @choice(0) else return false
  both = due.bytes + @available(show, most)
  payer != due.show
    and @path(show).any(node => @is_under(due.show, node) and not @fits_ceiling(node, both))
}

pub fn Model.remove(edit self, request: Waiting) {
  @waiting.retain(other => other.id != request.id)
  @earmarks.retain((_, kept) => kept.id != request.id)
  @give_turn(request.show)
}

fn Model.give_turn(edit self, show: Int) {
  @turns += 1
  if edit @waiting.first_where(request => request.show == show) is some(first) {
    first.since = first.since else @turns
  }
}

// Counts a guaranteed grant at one branch. A child with nothing to offer is owed nothing for it.
fn Model.count(edit self, node: Int, granted: Waiting) {
  var absent = List<Int>()
  for child in @children(node) {
    if @choice(child) is some((request, payer)) and payer == request.show {
      for edit tier in @shares[child].tiers { tier.deadline = tier.due(request.bytes) }
    } else {
      absent.push(child)
    }
  }

  (start, _) = @standing(node, granted)
  if start > @pace(node) { @shares[node].inner = Tally { from: start } }
  @shares[node].inner.bytes += max(granted.bytes - @shares[node].refunded, 0)
  @shares[node].refunded = max(@shares[node].refunded - granted.bytes, 0)
  @shares[node].largest = max(@shares[node].largest, granted.bytes)
  edit winner = @shares[@toward(node, granted.show)]
  winner.settle()
  for edit tier in winner.tiers { tier.tally.bytes += granted.bytes }
  now = @pace(node)
  for child in absent {
    for edit tier in @shares[child].tiers {
      if tier.start() < now { tier.tally = Tally { from: now } }
    }
  }
}

// Whether nothing is on offer at a node, or earmarked there.
pub fn Model.is_clear(self, node: Int) -> Bool { @best(node) is none and not @earmarks.has(node) }

// Whether a request that has just been made has nothing in its way.
fn Model.is_alone(self, request: Waiting) -> Bool {
  @path(request.show).all(
    node => @children(node).all(child => @is_under(request.show, child) or @choice(child) is none)
  )
}

fn Model.make_earmarks(edit self) {
  for node in 0..@nodes.size {
    (request, _) = @best(node) else continue
    if @fits_ceiling(node, request.bytes) { continue }
    @earmark(node, request)
    @held_up[node] = @waiting.filter(each => each.since is not none).map(each => each.id)
  }
}

fn Model.earmark(edit self, node: Int, request: Waiting) {
  if @is_growing(node) {
    @earmarks[node].bytes = max(@earmarks[node].bytes, request.bytes)
  } else if request.bytes > (@earmarks.get(node)?.bytes else 0) {
    @earmarks[node] = request
  }
}

fn Model.is_growing(self, node: Int) -> Bool {
  @earmarks.get(node) is some(kept) and @growing.has((kept.id, node))
}

// A later borrower is about to be granted some of what this branch has to spare.
fn Model.grow_earmark(edit self, node: Int, granted: Waiting) {
  if @earmarks.get(node) is some(kept) { _ = @open_to_takes.swap_remove((kept.id, node)) }
  if @is_growing(node) and (@earmarks[node].since else 0) < (granted.since else 0) {
    @earmarks[node].bytes = min(@earmarks[node].bytes + granted.bytes, @nodes[node].burst)
  }
}

fn Model.oldest_with_room(self, node: Int) -> Waiting? {
  var found = @children(node)
    .filter(child => @choice(child) is not none)
    .filter_map(child => @oldest_with_room(child))
  if @waiting.first_where(request => request.show == node) is some(first) { found.push(first) }
  found.filter(each => @fits_ceiling(node, each.bytes)).min_by(each => each.since else 0)
}

// A grant is about to go through a branch that's full. That covers a growing earmark for the next
// borrower. If a request has waited there since the branch was short, its earmarks above now grow.
fn Model.pass_full(edit self, node: Int, granted: Waiting) {
  offers = @children(node).filter_map(child => @choice(child))
  next = offers.filter(each => each.1 == 0).map(each => each.0.since else 0).min() else 0
  if @is_growing(node) {
    @earmarks[node].since = max(@earmarks[node].since else 0, next)
    key = (@earmarks[node].id, node)
    _ = @open_to_takes.swap_remove(key)
    if next == 0 { @open_to_takes.add(key) }
  }

  @overflow(node, granted.id)
}

pub fn Model.overflow(edit self, node: Int, granted: Int?) {
  held_up = @held_up.swap_remove(node) else return
  oldest = @oldest_with_room(node) else return
  if oldest.id == granted or not held_up.has(oldest.id) { return }
  for above in @path(node)[1..] {
    @earmark(above, oldest)
    if @is_growing(above) { continue }
    @earmarks[above] = Waiting { ..oldest, bytes: @earmarks[above].bytes }
    @growing.add((oldest.id, above))
  }
}

pub fn Model.next_grant(edit self, is_at_once: Bool = false) -> Sent? {
  (request, guarantor) = @choice(0) else {
    @make_earmarks()
    return none
  }

  if is_at_once {
    expect @is_alone(request)
  } else {
    for node in @path(request.show)[1..] {
      if @is_under(node, guarantor) { @grow_earmark(node, request) }
      if @fits_ceiling(node, @nodes[node].burst) { @pass_full(node, request) }
    }

    if guarantor == request.show {
      for node in reverse @path(request.show)[1..] { @count(node, request) }
      for node in reverse @path(request.show) { @pass_on(node) }
    }
  }

  @remove(request)
  sent = Sent { id: request.id, show: request.show, bytes: request.bytes, guarantor, at: @now }
  @sent.push(sent)
  sent
}

// `at` is a position in `sent`.
pub fn Model.refund(edit self, at: Int, unused: Int) {
  Sent { show, guarantor, .. } = @sent[at]
  left = @path(show).filter(node => not @removed.has(node))
  above = left[1..]
  before = above.map(node => @ceiling_room(node))
  @sent[at].bytes -= unused
  if guarantor != show { return }

  var regained = unused
  for n, node in above {
    regained = min(regained, (@ceiling_room(node) - before[n]) / 1_000_000)
    regained = min(regained, 2 * @shares[node].largest - @shares[node].refunded)
  }

  for node in above {
    @shares[node].refunded += regained
    for edit tier in @shares[@toward(node, show)].tiers { tier.tally.bytes -= regained }
  }
}

// A node keeps what its buckets hold, cut down to its new burst, and fills at its new rates.
pub fn Model.set_limits(edit self, node: Int, limits: Limits) {
  if limits == @nodes[node] { return }
  @starts[node] = Start {
    at: @now,
    ceiling: min(@ceiling_room(node), limits.burst * 1_000_000),
    guarantee: min(@guarantee_room(node), limits.burst * 1_000_000),
    first_sent: @sent.size,
  }

  @nodes[node] = limits
  if edit @earmarks.get(node) is some(kept) { kept.bytes = min(kept.bytes, limits.burst) }
}

fn Booked.add(edit self, more: Booked, pace: Int) {
  if more.rate == 0 or more.until <= pace { return }
  kept = if @until > pace { @rate } else { 0 }
  @rate = kept + more.rate
  @until = pace + ((@until - pace) * kept + (more.until - pace) * more.rate) / @rate
}

fn Booked.give(edit self, most: Int) -> Booked {
  given = Booked { rate: min(most, @rate), until: @until }
  @rate -= given.rate
  given
}

// A tier starts as many bytes ahead as the one below it, plus what it has inherited.
fn Tier.start_above(edit self, below: Tier?, pace: Int) {
  own = if below is some(tier) { max(tier.start() - pace, 0) * tier.rate } else { 0 }
  @tally = Tally { from: pace + (own + max(@inherited.until - pace, 0) * @inherited.rate) / @rate }
}

// A node's guarantee is about to fall to this. It gives up its latest raises first.
pub fn Model.give_up(edit self, node: Int, guarantee: Int) {
  parent = @nodes[node].parent else return
  passed_on = @nodes[node].guarantee - @shares[node].withheld
  @shares[node].withheld = max(guarantee - passed_on, 0)
  if guarantee >= passed_on { return }
  pace = @pace(parent)
  @shares[node].settle()
  while (@shares[node].tiers.last()?.rate else 0) > guarantee {
    var top = @shares[node].tiers.pop() else panic("it was just there")
    (below, start) = (copy @shares[node].tiers.last(), top.start())
    kept = max(guarantee, below?.rate else 0)
    if below is none { top.inherited = Booked { rate: top.rate, until: start } }
    @shares[parent].booked.add(top.inherited.give(top.rate - kept), pace)
    if kept == (below?.rate else 0) { continue }
    (top.rate, top.tally) = (kept, Tally { from: start })
    if below is not none and start > pace { top.start_above(below, pace) }
    @shares[node].tiers.push(top)
  }
}

// A node's guarantee has risen from `was`. Its parent withholds what it can't count on itself.
pub fn Model.gain(edit self, node: Int, was: Int) {
  parent = @nodes[node].parent else return
  gained = @nodes[node].guarantee - was
  @shares[node].withheld += gained
  if was == 0 { @shares[node].tiers.clear() }
  @add_tier(node, parent, @to_pass_on(parent).clamp(Int(was == 0), gained))
}

fn Model.to_pass_on(self, branch: Int) -> Int {
  missing = @nodes[branch].guarantee - @shares[branch].inner_rate
  @children(branch).sum(child => @shares[child].withheld) - missing
}

fn Model.add_tier(edit self, node: Int, parent: Int, more: Int) {
  if more <= 0 { return }
  (below, pace) = (copy @shares[node].tiers.last(), @pace(parent))
  var top = Tier { rate: (below?.rate else 0) + more, inherited: @shares[parent].booked.give(more) }
  top.start_above(below, pace)
  edit share = @shares[node]
  share.withheld -= more
  share.tiers.push(top)
  share.settle()
}

// A publisher divides only its lowest tier among its children.
pub fn Model.pass_on(edit self, node: Int) {
  rate = if node == 0 { @nodes[0].guarantee } else { @shares[node].tiers[0].rate }
  if rate != @shares[node].inner_rate {
    @shares[node].inner = Tally { from: @pace(node) }
    @shares[node].inner_rate = rate
  }

  for child in @order.filter(each => @nodes[each].parent == node and @shares[each].withheld > 0) {
    more = min(@shares[child].withheld, @to_pass_on(node))
    @add_tier(child, node, more)
    if more > 0 { @pass_on(child) }
  }
}
