// A slow, plain scheduler to compare the tree with. It has no buckets, alarms or cached offers. It
// keeps every grant, and works out each answer from those.

pub data Limits { parent: Int?, guarantee: Int, ceiling: Int, burst: Int }

// What a node's buckets held when it got its limits, in millionths of a byte, and how many grants
// had been made by then.
pub data Start { at: Int, ceiling: Int, guarantee: Int, first_sent: Int }

// `since` orders the requests that have reached the front of their shows.
pub data Waiting { id: Int, show: Int, bytes: Int, since: Int? = none }

// `bytes` leaves out what was refunded. `lender` is the node whose guarantee paid.
pub data Sent { id: Int, show: Int, bytes: Int, lender: Int, at: Int }

// Bytes that were granted since some nanosecond.
pub data Tally { from: Int = 0, bytes: Int = 0 }

// A node's guaranteed grants, as its parent counts them and as it does for its own children, and
// its deadline at its parent's last such grant.
pub data Share {
  outer: Tally = Tally {},
  inner: Tally = Tally {},
  deadline: Int = 0,
  refunded: Int = 0,
  largest: Int = 0,
  // Guarantees that its children gave up while they were ahead, and when those are paid for.
  booked: Int = 0,
  booked_until: Int = 0,
}

// Node 0 is the uplink.
pub data Model {
  nodes: List<Limits> = [],
  starts: List<Start> = [],
  shares: List<Share> = [],
  removed: Set<Int> = Set(),
  waiting: List<Waiting> = [],
  sent: List<Sent> = [],
  // The request that each branch is saving up for.
  earmarks: Map<Int, Waiting> = Map(),
  // The requests whose earmarks grow, each with its branch.
  growing: Set<(Int, Int)> = Set(),
  // Those of them whose branch was found full with no borrower in line, and has granted none since.
  open_to_takes: Set<(Int, Int)> = Set(),
  // For each branch that hasn't been found full since it was short of room, the requests that were
  // then first in their shows.
  held_up: Map<Int, List<Int>> = Map(),
  turns: Int = 0,
  now: Int = 0,
}

// Adds a node whose buckets hold these bytes.
pub fn Model.add(edit self, limits: Limits, bytes: Int) -> Int {
  held = bytes * 1_000_000
  @nodes.push(limits)
  @starts.push(Start { at: @now, ceiling: held, guarantee: held, first_sent: @sent.size })
  @shares.push(Share {})
  @nodes.size - 1
}

pub fn Model.children(self, node: Int) -> List<Int> {
  List
    .filled_by(@nodes.size, id => id)
    .filter(id => @nodes[id].parent == node and not @removed.has(id))
}

// The node and all those above it.
pub fn Model.path(self, node: Int) -> List<Int> {
  var path: List<Int> = [node]
  while @nodes[path[path.size - 1]].parent is some(parent) { path.push(parent) }
  path
}

pub fn Model.is_under(self, node: Int, branch: Int) -> Bool {
  node == branch or (@nodes[node].parent is some(parent) and @is_under(parent, branch))
}

// Which of the three groups in README.md a request is in.
fn group(request: Waiting, payer: Int) -> Int {
  if payer == request.show { 1 } else if payer != 0 { 2 } else { 3 }
}

// The most that could be sent now, in millionths of a byte, without any stretch of time that ends
// now passing the rate and burst. The longest stretch begins at the node's last change, with
// `held`.
fn Model.room(self, node: Int, rate: Int, held: Int, counts: fn(Sent) -> Bool) -> Int {
  (start, burst) = (@starts[node], @nodes[node].burst * 1_000_000)
  var total = 0, most = burst
  for sent in reverse @sent[start.first_sent..] {
    if counts(sent) { total += sent.bytes * 1_000_000 }
    most = min(most, burst + rate * (@now - sent.at) - total)
  }

  min(most, held + rate * (@now - start.at) - total)
}

fn Model.ceiling_room(self, node: Int) -> Int {
  @room(node, @nodes[node].ceiling, @starts[node].ceiling, sent => @is_under(sent.show, node))
}

fn Model.guarantee_room(self, node: Int) -> Int {
  @room(node, @nodes[node].guarantee, @starts[node].guarantee, sent => @is_under(sent.lender, node))
}

pub fn Model.fits_ceiling(self, node: Int, bytes: Int) -> Bool {
  bytes * 1_000_000 <= @ceiling_room(node)
}

pub fn Model.fits_guarantee(self, node: Int, bytes: Int) -> Bool {
  bytes * 1_000_000 <= @guarantee_room(node)
}

// When the node's guarantee would have paid for a tally and `more`.
fn Model.paid(self, node: Int, tally: Tally, more: Int = 0) -> Int {
  tally.from + (tally.bytes + more) * 1_000_000_000 / @nodes[node].guarantee
}

fn Model.deadline(self, node: Int, bytes: Int) -> Int {
  max(@paid(node, @shares[node].outer, bytes), @shares[node].deadline)
}

// The child of `node` that `show` is in.
fn Model.toward(self, node: Int, show: Int) -> Int {
  @path(show).first_where(each => @nodes[each].parent == node) else panic("it isn't under that")
}

// Where a guaranteed request stands at a branch. Children that are ahead of the branch come last.
fn Model.standing(self, node: Int, request: Waiting) -> (Int, Int) {
  child = @toward(node, request.show)
  start = max(@paid(child, @shares[child].outer), @paid(node, @shares[node].inner))
  (start, @deadline(child, request.bytes))
}

// The request that's next at this branch, and who further down would pay for it.
fn Model.best(self, node: Int) -> (Waiting, Int)? {
  var choices = @children(node).filter_map(child => @choice(child))
  if @waiting.first_where(request => request.show == node) is some(first) {
    choices.push((first, 0))
  }

  choices.min_by(
    ((each, payer)) => (
      group(each, payer),
      if payer == each.show { @standing(node, each) } else { (0, 0) },
      each.since else 0,
    )
  )
}

// The request that this branch would send now, and who would pay for it.
fn Model.choice(self, node: Int) -> (Waiting, Int)? {
  (request, lender) = try @best(node)
  if not @fits_ceiling(node, request.bytes) { return none }
  if lender == 0
      and @earmarks.get(node) is some(kept)
      and (kept.since else 0) < (request.since else 0) {
    if not @fits_ceiling(node, kept.bytes) { return none }
  }

  (request, if lender == 0 and @fits_guarantee(node, request.bytes) { node } else { lender })
}

pub fn Model.ask(edit self, id: Int, show: Int, bytes: Int) {
  @waiting.push(Waiting { id, show, bytes })
  @give_turn(show)
}

// A take counts as having found an earmark covered if the branch was full before it came.
pub fn Model.ask_as_take(edit self, id: Int, show: Int, bytes: Int) {
  @ask(id, show, bytes)
  for node in @path(show) {
    kept = @earmarks.get(node) else continue
    if @fits_ceiling(node, kept.bytes) or not @open_to_takes.has((kept.id, node)) { continue }
    if @best(node) is some((next, 0)) and next.id == id { @earmarks[node].since = next.since }
  }
}

// The largest request, up to `most`, that would be the next to be granted if it were made now.
pub fn Model.available(self, show: Int, most: Int) -> Int {
  for bytes in reverse 1..=most {
    var trial = copy self
    trial.ask_as_take(-1, show, bytes)
    if trial.choice(0) is some((next, _)) and next.id == -1 { return bytes }
  }

  0
}

// Whether a borrower is due, and some branch hasn't room for both that and a take which beats it.
pub fn Model.takes_first(self, show: Int, most: Int) -> Bool {
  (due, payer) = @choice(0) else return false
  both = due.bytes + @available(show, most)
  payer != due.show
    and @path(show).any(node => @is_under(due.show, node) and not @fits_ceiling(node, both))
}

pub fn Model.remove(edit self, request: Waiting) {
  @waiting.retain(other => other.id != request.id)
  @earmarks.retain((_, kept) => kept.id != request.id)
  @give_turn(request.show)
}

fn Model.give_turn(edit self, show: Int) {
  @turns += 1
  if edit @waiting.first_where(request => request.show == show) is some(first) {
    first.since = first.since else @turns
  }
}

// Counts a guaranteed grant at one branch. A child with nothing to offer is owed nothing for it.
fn Model.count(edit self, node: Int, granted: Waiting) {
  var absent = List<Int>()
  for child in @children(node) {
    if @choice(child) is some((request, payer)) and payer == request.show {
      @shares[child].deadline = @deadline(child, request.bytes)
    } else {
      absent.push(child)
    }
  }

  (start, _) = @standing(node, granted)
  if start > @paid(node, @shares[node].inner) { @shares[node].inner = Tally { from: start } }
  @shares[node].inner.bytes += max(granted.bytes - @shares[node].refunded, 0)
  @shares[node].refunded = max(@shares[node].refunded - granted.bytes, 0)
  @shares[node].largest = max(@shares[node].largest, granted.bytes)
  @shares[@toward(node, granted.show)].outer.bytes += granted.bytes
  now = @paid(node, @shares[node].inner)
  for child in absent {
    if @paid(child, @shares[child].outer) < now { @shares[child].outer = Tally { from: now } }
  }
}

// Whether nothing is on offer at a node, or earmarked there.
pub fn Model.is_clear(self, node: Int) -> Bool { @best(node) is none and not @earmarks.has(node) }

// Whether a request that has just been made has nothing in its way.
fn Model.is_alone(self, request: Waiting) -> Bool {
  @path(request.show).all(
    node => @children(node).all(child => @is_under(request.show, child) or @choice(child) is none)
  )
}

fn Model.make_earmarks(edit self) {
  for node in 0..@nodes.size {
    (request, _) = @best(node) else continue
    if @fits_ceiling(node, request.bytes) { continue }
    @earmark(node, request)
    @held_up[node] = @waiting.filter(each => each.since is not none).map(each => each.id)
  }
}

fn Model.earmark(edit self, node: Int, request: Waiting) {
  if @is_growing(node) {
    @earmarks[node].bytes = max(@earmarks[node].bytes, request.bytes)
  } else if request.bytes > (@earmarks.get(node)?.bytes else 0) {
    @earmarks[node] = request
  }
}

fn Model.is_growing(self, node: Int) -> Bool {
  @earmarks.get(node) is some(kept) and @growing.has((kept.id, node))
}

// A later borrower is about to be granted some of what this branch has to spare.
fn Model.grow_earmark(edit self, node: Int, granted: Waiting) {
  if @earmarks.get(node) is some(kept) { _ = @open_to_takes.swap_remove((kept.id, node)) }
  if @is_growing(node) and (@earmarks[node].since else 0) < (granted.since else 0) {
    @earmarks[node].bytes = min(@earmarks[node].bytes + granted.bytes, @nodes[node].burst)
  }
}

fn Model.oldest_with_room(self, node: Int) -> Waiting? {
  var found = @children(node)
    .filter(child => @choice(child) is not none)
    .filter_map(child => @oldest_with_room(child))
  if @waiting.first_where(request => request.show == node) is some(first) { found.push(first) }
  found.filter(each => @fits_ceiling(node, each.bytes)).min_by(each => each.since else 0)
}

// A grant is about to go through a branch that's full. That covers a growing earmark for the next
// borrower. If a request has waited there since the branch was short, its earmarks above now grow.
fn Model.pass_full(edit self, node: Int, granted: Waiting) {
  offers = @children(node).filter_map(child => @choice(child))
  next = offers.filter(each => each.1 == 0).map(each => each.0.since else 0).min() else 0
  if @is_growing(node) {
    @earmarks[node].since = max(@earmarks[node].since else 0, next)
    key = (@earmarks[node].id, node)
    _ = @open_to_takes.swap_remove(key)
    if next == 0 { @open_to_takes.add(key) }
  }

  @overflow(node, granted.id)
}

pub fn Model.overflow(edit self, node: Int, granted: Int?) {
  held_up = @held_up.swap_remove(node) else return
  oldest = @oldest_with_room(node) else return
  if oldest.id == granted or not held_up.has(oldest.id) { return }
  for above in @path(node)[1..] {
    @earmark(above, oldest)
    if @is_growing(above) { continue }
    @earmarks[above] = Waiting { ..oldest, bytes: @earmarks[above].bytes }
    @growing.add((oldest.id, above))
  }
}

pub fn Model.next_grant(edit self, is_at_once: Bool = false) -> Sent? {
  (request, lender) = @choice(0) else {
    @make_earmarks()
    return none
  }

  if is_at_once {
    expect @is_alone(request)
  } else {
    for node in @path(request.show)[1..] {
      if @is_under(node, lender) { @grow_earmark(node, request) }
      if @fits_ceiling(node, @nodes[node].burst) { @pass_full(node, request) }
    }

    if lender == request.show {
      for node in reverse @path(request.show)[1..] { @count(node, request) }
    }
  }

  @remove(request)
  sent = Sent { id: request.id, show: request.show, bytes: request.bytes, lender, at: @now }
  @sent.push(sent)
  sent
}

// `at` is a position in `sent`.
pub fn Model.refund(edit self, at: Int, unused: Int) {
  Sent { show, lender, .. } = @sent[at]
  left = @path(show).filter(node => not @removed.has(node))
  above = left[1..]
  before = above.map(node => @ceiling_room(node))
  @sent[at].bytes -= unused
  if lender != show { return }

  var regained = unused
  for n, node in above {
    regained = min(regained, (@ceiling_room(node) - before[n]) / 1_000_000)
    regained = min(regained, 2 * @shares[node].largest - @shares[node].refunded)
  }

  for node in above {
    @shares[node].refunded += regained
    @shares[@toward(node, show)].outer.bytes -= regained
  }
}

// A node keeps what its buckets hold, cut down to its new burst, and fills at its new rates.
pub fn Model.set_limits(edit self, node: Int, limits: Limits) {
  if limits == @nodes[node] { return }
  @starts[node] = Start {
    at: @now,
    ceiling: min(@ceiling_room(node), limits.burst * 1_000_000),
    guarantee: min(@guarantee_room(node), limits.burst * 1_000_000),
    first_sent: @sent.size,
  }

  if limits.guarantee != @nodes[node].guarantee {
    @shares[node].inner = Tally { from: @paid(node, @shares[node].inner) }
    @shares[node].outer = Tally { from: @paid(node, @shares[node].outer) }
  }

  @nodes[node] = limits
  if edit @earmarks.get(node) is some(kept) { kept.bytes = min(kept.bytes, limits.burst) }
}

// The deadline of the guaranteed request that a node has on offer.
pub fn Model.offered(self, node: Int) -> Int? {
  (request, payer) = try @choice(node)
  if payer == request.show { @deadline(node, request.bytes) } else { none }
}

// How many nanoseconds a node is ahead of its parent, and the parent's own pace.
fn Model.lead(self, node: Int, parent: Int) -> (Int, Int) {
  pace = @paid(parent, @shares[parent].inner)
  (@paid(node, @shares[node].outer) - pace, pace)
}

// A node is about to give up some of its guarantee.
pub fn Model.book(edit self, node: Int, given_up: Int) {
  parent = @nodes[node].parent else return
  (lead, pace) = @lead(node, parent)
  if lead <= 0 { return }
  edit share = @shares[parent]
  kept = if share.booked_until > pace { share.booked } else { 0 }
  share.booked = kept + given_up
  share.booked_until = pace + ((share.booked_until - pace) * kept + lead * given_up) / share.booked
}

// A node's guarantee has risen from `was`, when it had `offered` as its deadline.
pub fn Model.gain(edit self, node: Int, was: Int, offered: Int?) {
  parent = @nodes[node].parent else return
  (lead, pace) = @lead(node, parent)
  guarantee = @nodes[node].guarantee
  taken = min(guarantee - was, @shares[parent].booked)
  @shares[parent].booked -= taken
  inherited = taken * max(@shares[parent].booked_until - pace, 0)
  @shares[node].outer = Tally { from: pace + (max(lead, 0) * was + inherited) / guarantee }

  // It keeps what it's owed, unless its request would be due sooner without.
  afresh =
    offered.map(deadline => @shares[node].outer.from + (deadline - pace - lead) * was / guarantee)
  if afresh is some(due) and @shares[node].deadline <= due {
    @shares[node].outer.from = pace + (lead * was + inherited) / guarantee
  } else {
    @shares[node].deadline = 0
  }
}
