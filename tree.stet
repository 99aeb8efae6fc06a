// Decides who sends next, and when. It has no clock, locks or threads, and is told the time.
//
// A show's requests go in the order they came, so only its first one competes. That request climbs
// toward the root as an *offer*. Each node looks only at the best offer from its children, and
// passes it up once its ceiling has room for it. Until then it passes up nothing, so small requests
// can't use up the tokens that a large one is waiting for. An offer that the root passes is
// granted.

import ./bucket { Bucket, Micros, Positive }
import ./plan { NodeId, Plan, root }
import ./shares { Shares }
import ./tournament { Tournament }

// Names a request while it waits.
pub type Ticket = distinct Int

data Request { ticket: Ticket, bytes: Positive }

// `lender` is the height of the lowest node so far whose guarantee can pay for it, or the root's if
// there's none. So a show's own guarantee goes first, then its publisher's, and the uplink's spare
// allowance last. Among those that borrow, the best offer is the least, and `turn` says when it
// reached its show's front. Among guaranteed ones, the node's `shares` choose.
data Offer { lender: Size, turn: Int, show: NodeId, bytes: Positive }

Offer is Ordered

// The lender of a request that's within its show's guarantee, since that's a show's height.
const own_guarantee = 0

// The time at which a node's tokens will change what it offers.
data Alarm { due: Int, node: NodeId }

Alarm is Ordered

type Node {
  parent: NodeId?,
  // Its position among its parent's children.
  slot: Size,
  height: Size,
  ceiling: Bucket,
  guarantee: Bucket,
  // A slot for each child. A show has one slot, for its own first request.
  offers: Tournament<Offer>,
  shares: Shares,
  queue: Deque<Request> = Deque(),
}

// What a grant took from the tree. It can't be copied, and a refund uses it up.
pub unique type Charge { pub readonly bytes: Positive, show: NodeId, lender: Size, serial: Int }

pub type Tree {
  nodes: List<Node>,
  alarms: Tournament<Alarm>,
  // The offer that the root has passed.
  winner: Offer? = none,
  pub readonly now: Micros = 0,
  // Numbers the tickets, turns and charges.
  last_serial: Int = 0,
}

pub fn Tree.new(plan: Plan) -> Tree {
  var nodes = List<Node>()
  for id, node in plan.nodes {
    children = plan.nodes[node.first_child..node.first_child + node.child_count]
    nodes.push(Node {
      parent: node.parent,
      slot: if node.parent is some(parent) { id - plan.nodes[parent].first_child } else { 0 },
      height: node.height,
      ceiling: Bucket.new(node.ceiling, node.burst),
      guarantee: Bucket.new(node.guarantee, node.burst),
      offers: Tournament.new(max(node.child_count, 1)),
      shares: Shares.new(node.guarantee, children.map(child => child.guarantee)),
    })
  }

  Tree { alarms: Tournament.new(nodes.size), nodes }
}

// Moves the time forward. Threads read the clock before they take the lock, so a reading may be
// older than the last, and then the time stays as it is.
pub fn Tree.advance(edit self, now: Micros) {
  @now = max(@now, now)
  while @alarms.least() is some(alarm) and alarm.due <= @now { @refresh(alarm.node) }
}

// Once `next_grant` has returned none, nothing can be granted before this time. It's none only if
// nobody is waiting.
pub fn Tree.next_due(self) -> Int? { @alarms.least()?.due }

// Grants a request without putting it in line, if nothing on its way to the root is on offer and
// every ceiling has room. The result is the same as `enqueue` and `next_grant` would give, except
// that no shares count it, since it went ahead of nobody.
pub fn Tree.grant_at_once(edit self, show: NodeId, bytes: Positive) -> Charge? {
  var id = show, lender = @nodes[root].height
  loop {
    node = @nodes[id]
    if node.offers.least() is not none or not node.ceiling.has(bytes, @now) { return none }
    if node.height < lender and node.guarantee.has(bytes, @now) { lender = node.height }
    id = node.parent else return @charge(show, bytes, lender)
  }
}

// Puts a request in line. It must be no larger than the show's `largest_grant`.
pub fn Tree.enqueue(edit self, show: NodeId, bytes: Positive) -> Ticket {
  ticket = Ticket(@next_serial())
  @nodes[show].queue.push_back(Request { ticket, bytes })
  if @nodes[show].queue.size == 1 { @start_turn(show) }
  ticket
}

// Grants the request whose turn it is, if it can go now.
pub fn Tree.next_grant(edit self) -> (Ticket, Charge)? {
  offer = try @winner
  request = @nodes[offer.show].queue.pop_front() else panic("an offer is its show's first request")
  charge = @charge(offer.show, offer.bytes, offer.lender)
  if offer.lender == own_guarantee {
    var id = offer.show
    while @nodes[id].parent is some(parent) {
      @nodes[parent].shares.grant(offer.bytes)
      id = parent
    }
  }

  @start_turn(offer.show)
  (request.ticket, charge)
}

// Takes a waiting request out of line.
pub fn Tree.withdraw(edit self, show: NodeId, ticket: Ticket) {
  edit queue = @nodes[show].queue

  // Tickets rise along the queue, so a binary search keeps a mass cancellation cheap.
  var at = 0, end = queue.size
  while at < end {
    middle = (at + end) / 2
    if queue[middle].ticket < ticket { at = middle + 1 } else { end = middle }
  }

  if queue.remove(at).ticket != ticket { panic("only a waiting request is withdrawn") }
  if at == 0 { @start_turn(show) }
}

// Gives the unused part of a grant back to the buckets that paid for it.
pub fn Tree.refund(edit self, take charge: Charge, unused: Positive) {
  require unused <= charge.bytes

  // The show gets its place back only for bytes that every branch above it got back, or sending
  // them again would be at its siblings' cost.
  var id = charge.show, regained: Int = unused
  loop {
    edit node = @nodes[id]
    returned = node.ceiling.refund(unused, charge.serial, @now)
    if id != charge.show {
      regained = min(regained, min(returned, node.shares.refundable()))
    }

    id = node.parent else break
    if node.height >= charge.lender { _ = node.guarantee.refund(unused, charge.serial, @now) }
  }

  if charge.lender == own_guarantee and regained > 0 {
    id = charge.show
    while @nodes[id].parent is some(parent) {
      @nodes[parent].shares.refund(@nodes[id].slot, regained)
      id = parent
    }
  }

  @refresh(charge.show)
}

// Nodes below the lender keep their guarantees. Those above it pay even if that overdraws them,
// since what their children were promised comes out of their own share.
fn Tree.charge(edit self, show: NodeId, bytes: Positive, lender: Size) -> Charge {
  serial = @next_serial()
  var id = show
  loop {
    edit node = @nodes[id]
    node.ceiling.spend(bytes, serial, @now)
    id = node.parent else break
    if node.height >= lender { node.guarantee.spend(bytes, serial, @now) }
  }

  Charge { bytes, show, lender, serial }
}

// Offers a show's first request, behind the others that are already on offer.
fn Tree.start_turn(edit self, show: NodeId) {
  turn = @next_serial()
  lender = @nodes[root].height
  edit node = @nodes[show]
  node.offers.set(0, node.queue.first()
    .map(first => Offer { lender, turn, show, bytes: first.bytes }))
  @refresh(show)
}

// Works out again what this node and each one above it offers.
fn Tree.refresh(edit self, from: NodeId) {
  var id = from
  loop {
    (offer, due) = @nodes[id].decide(@now)
    @alarms.set(id, due.map(time => Alarm { due: time, node: id }))
    slot = @nodes[id].slot
    id = @nodes[id].parent else {
      @winner = offer
      return
    }

    @nodes[id].set_offer(slot, offer)
  }
}

fn Node.set_offer(edit self, slot: Size, offer: Offer?) {
  @offers.set(slot, offer)
  if offer is some(made) and made.lender == own_guarantee {
    @shares.offer(slot, made.bytes, made.turn)
  } else {
    @shares.retract(slot)
  }
}

fn Node.best_offer(self) -> Offer? {
  if @shares.next() is some(slot) { @offers.get(slot) } else { @offers.least() }
}

// Returns what the node passes up, and when time alone will change that.
fn Node.decide(self, now: Micros) -> (Offer?, Int?) {
  best = @best_offer() else return (none, none)
  if not @ceiling.has(best.bytes, now) { return (none, @ceiling.ready_at(best.bytes)) }
  if best.lender <= @height { return (best, none) }
  if @guarantee.has(best.bytes, now) { return (Offer { ..best, lender: @height }, none) }
  (best, @guarantee.ready_at(best.bytes))
}

fn Tree.next_serial(edit self) -> Int {
  @last_serial += 1
  @last_serial
}
