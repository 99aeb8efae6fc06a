// A slow, plain scheduler to compare the tree with. It has no buckets, alarms or cached offers. It
// keeps every grant, and works out each answer from those.

pub data Limits { parent: Int?, guarantee: Int, ceiling: Int, burst: Int }

// `since` orders the requests that have reached the front of their shows.
pub data Waiting { id: Int, show: Int, bytes: Int, since: Int? = none }

// `bytes` leaves out what was refunded. `lender` is the node whose guarantee paid.
pub data Sent { id: Int, show: Int, bytes: Int, lender: Int, at: Int }

// Bytes that were granted since some nanosecond.
pub data Tally { from: Int = 0, bytes: Int = 0 }

// A node's guaranteed grants, as its parent counts them and as it does for its own children, and
// its deadline at its parent's last such grant.
pub data Share {
  outer: Tally = Tally {},
  inner: Tally = Tally {},
  deadline: Int = 0,
  refunded: Int = 0,
  largest: Int = 0,
}

// Node 0 is the uplink.
pub data Model {
  nodes: List<Limits>,
  shares: List<Share> = [Share {}],
  waiting: List<Waiting> = [],
  sent: List<Sent> = [],
  // The request that each branch is saving up for.
  earmarks: Map<Int, Waiting> = Map(),
  // The requests whose earmarks grow, each with its branch.
  growing: Set<(Int, Int)> = Set(),
  // For each branch that hasn't been found full since it was short of room, the requests that were
  // then first in their shows.
  held_up: Map<Int, List<Int>> = Map(),
  turns: Int = 0,
  now: Int = 0,
}

pub fn Model.children(self, node: Int) -> List<Int> {
  List.filled_by(@nodes.size, id => id).filter(id => @nodes[id].parent == node)
}

// The node and all those above it.
pub fn Model.path(self, node: Int) -> List<Int> {
  var path: List<Int> = [node]
  while @nodes[path[path.size - 1]].parent is some(parent) { path.push(parent) }
  path
}

pub fn Model.is_under(self, node: Int, branch: Int) -> Bool {
  node == branch or (@nodes[node].parent is some(parent) and @is_under(parent, branch))
}

// Which of the three groups in README.md a request is in.
fn group(request: Waiting, payer: Int) -> Int {
  if payer == request.show { 1 } else if payer != 0 { 2 } else { 3 }
}

// Whether `bytes` more would keep every stretch of time that ends now within the rate and burst.
fn Model.fits(self, bytes: Int, rate: Int, burst: Int, counts: fn(Sent) -> Bool) -> Bool {
  var total = bytes
  for sent in reverse @sent {
    if counts(sent) { total += sent.bytes }
    if total > burst + rate * (@now - sent.at) / 1_000_000 { return false }
  }

  bytes <= burst
}

pub fn Model.fits_ceiling(self, node: Int, bytes: Int) -> Bool {
  @fits(bytes, @nodes[node].ceiling, @nodes[node].burst, sent => @is_under(sent.show, node))
}

pub fn Model.fits_guarantee(self, node: Int, bytes: Int) -> Bool {
  @fits(bytes, @nodes[node].guarantee, @nodes[node].burst, sent => @is_under(sent.lender, node))
}

// When the node's guarantee would have paid for a tally and `more`.
fn Model.paid(self, node: Int, tally: Tally, more: Int = 0) -> Int {
  tally.from + (tally.bytes + more) * 1_000_000_000 / @nodes[node].guarantee
}

fn Model.deadline(self, node: Int, bytes: Int) -> Int {
  max(@paid(node, @shares[node].outer, bytes), @shares[node].deadline)
}

// The child of `node` that `show` is in.
fn Model.toward(self, node: Int, show: Int) -> Int {
  @path(show).first_where(each => @nodes[each].parent == node) else panic("it isn't under that")
}

// Where a guaranteed request stands at a branch. Children that are ahead of the branch come last.
fn Model.standing(self, node: Int, request: Waiting) -> (Int, Int) {
  child = @toward(node, request.show)
  start = max(@paid(child, @shares[child].outer), @paid(node, @shares[node].inner))
  (start, @deadline(child, request.bytes))
}

// The request that's next at this branch, and who further down would pay for it.
fn Model.best(self, node: Int) -> (Waiting, Int)? {
  var choices = @children(node).filter_map(child => @choice(child))
  if @waiting.first_where(request => request.show == node) is some(first) {
    choices.push((first, 0))
  }

  choices.min_by(
    ((each, payer)) => (
      group(each, payer),
      if payer == each.show { @standing(node, each) } else { (0, 0) },
      each.since else 0,
    )
  )
}

// The request that this branch would send now, and who would pay for it.
fn Model.choice(self, node: Int) -> (Waiting, Int)? {
  (request, lender) = try @best(node)
  if not @fits_ceiling(node, request.bytes) { return none }
  if lender == 0
      and @earmarks.get(node) is some(kept)
      and (kept.since else 0) < (request.since else 0) {
    if not @fits_ceiling(node, kept.bytes) { return none }
  }

  (request, if lender == 0 and @fits_guarantee(node, request.bytes) { node } else { lender })
}

pub fn Model.ask(edit self, id: Int, show: Int, bytes: Int) {
  @waiting.push(Waiting { id, show, bytes })
  @give_turn(show)
}

pub fn Model.remove(edit self, request: Waiting) {
  @waiting.retain(other => other.id != request.id)
  @earmarks.retain((_, kept) => kept.id != request.id)
  @give_turn(request.show)
}

fn Model.give_turn(edit self, show: Int) {
  @turns += 1
  if edit @waiting.first_where(request => request.show == show) is some(first) {
    first.since = first.since else @turns
  }
}

// Counts a guaranteed grant at one branch. A child with nothing to offer is owed nothing for it.
fn Model.count(edit self, node: Int, granted: Waiting) {
  var absent = List<Int>()
  for child in @children(node) {
    if @choice(child) is some((request, payer)) and payer == request.show {
      @shares[child].deadline = @deadline(child, request.bytes)
    } else {
      absent.push(child)
    }
  }

  (start, _) = @standing(node, granted)
  if start > @paid(node, @shares[node].inner) { @shares[node].inner = Tally { from: start } }
  @shares[node].inner.bytes += max(granted.bytes - @shares[node].refunded, 0)
  @shares[node].refunded = max(@shares[node].refunded - granted.bytes, 0)
  @shares[node].largest = max(@shares[node].largest, granted.bytes)
  @shares[@toward(node, granted.show)].outer.bytes += granted.bytes
  now = @paid(node, @shares[node].inner)
  for child in absent {
    if @paid(child, @shares[child].outer) < now { @shares[child].outer = Tally { from: now } }
  }
}

// Whether a request that has just been made has nothing in its way.
fn Model.is_alone(self, request: Waiting) -> Bool {
  @path(request.show).all(
    node => @children(node).all(child => @is_under(request.show, child) or @choice(child) is none)
  )
}

fn Model.make_earmarks(edit self) {
  for node in 0..@nodes.size {
    (request, _) = @best(node) else continue
    if @fits_ceiling(node, request.bytes) { continue }
    @earmark(node, request)
    @held_up[node] = @waiting.filter(each => each.since is not none).map(each => each.id)
  }
}

fn Model.earmark(edit self, node: Int, request: Waiting) {
  if @is_growing(node) {
    @earmarks[node].bytes = max(@earmarks[node].bytes, request.bytes)
  } else if request.bytes > (@earmarks.get(node)?.bytes else 0) {
    @earmarks[node] = request
  }
}

fn Model.is_growing(self, node: Int) -> Bool {
  @earmarks.get(node) is some(kept) and @growing.has((kept.id, node))
}

// A later borrower is about to be granted some of what this branch has to spare.
fn Model.grow_earmark(edit self, node: Int, granted: Waiting) {
  if @is_growing(node) and (@earmarks[node].since else 0) < (granted.since else 0) {
    @earmarks[node].bytes = min(@earmarks[node].bytes + granted.bytes, @nodes[node].burst)
  }
}

fn Model.oldest_with_room(self, node: Int) -> Waiting? {
  var found = @children(node)
    .filter(child => @choice(child) is not none)
    .filter_map(child => @oldest_with_room(child))
  if @waiting.first_where(request => request.show == node) is some(first) { found.push(first) }
  found.filter(each => @fits_ceiling(node, each.bytes)).min_by(each => each.since else 0)
}

// A grant is about to go through a branch that's full. That covers a growing earmark for the next
// borrower. If a request has waited there since the branch was short, its earmarks above now grow.
fn Model.pass_full(edit self, node: Int, granted: Waiting) {
  offers = @children(node).filter_map(child => @choice(child))
  next = offers.filter(each => each.1 == 0).map(each => each.0.since else 0).min() else 0
  if @is_growing(node) {
    @earmarks[node].since = max(@earmarks[node].since else 0, next)
  }

  held_up = @held_up.swap_remove(node) else return
  oldest = @oldest_with_room(node) else return
  if oldest.id == granted.id or not held_up.has(oldest.id) { return }
  for above in @path(node)[1..] {
    @earmark(above, oldest)
    if @is_growing(above) { continue }
    @earmarks[above] = Waiting { ..oldest, bytes: @earmarks[above].bytes }
    @growing.add((oldest.id, above))
  }
}

pub fn Model.next_grant(edit self, is_at_once: Bool = false) -> Sent? {
  (request, lender) = @choice(0) else {
    @make_earmarks()
    return none
  }

  if is_at_once {
    expect @is_alone(request)
  } else {
    for node in @path(request.show)[1..] {
      if @is_under(node, lender) { @grow_earmark(node, request) }
      if @fits_ceiling(node, @nodes[node].burst) { @pass_full(node, request) }
    }

    if lender == request.show {
      for node in reverse @path(request.show)[1..] { @count(node, request) }
    }
  }

  @remove(request)
  sent = Sent { id: request.id, show: request.show, bytes: request.bytes, lender, at: @now }
  @sent.push(sent)
  sent
}

// The most that any stretch of time that ends now has sent beyond the node's ceiling rate, in
// millionths of a byte.
fn Model.excess(self, node: Int) -> Int {
  var total = 0, most = 0
  for sent in reverse @sent {
    if @is_under(sent.show, node) { total += sent.bytes }
    most = max(most, total * 1_000_000 - @nodes[node].ceiling * (@now - sent.at))
  }

  most
}

// `at` is a position in `sent`.
pub fn Model.refund(edit self, at: Int, unused: Int) {
  Sent { show, lender, .. } = @sent[at]
  above = @path(show)[1..]
  before = above.map(node => @excess(node))
  @sent[at].bytes -= unused
  if lender != show { return }

  var regained = unused
  for n, node in above {
    regained = min(regained, (before[n] - @excess(node)) / 1_000_000)
    regained = min(regained, 2 * @shares[node].largest - @shares[node].refunded)
  }

  for node in above {
    @shares[node].refunded += regained
    @shares[@toward(node, show)].outer.bytes -= regained
  }
}
