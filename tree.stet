// Decides who sends next, and when. It has no clock, locks or threads, and is told the time.
//
// A show's requests go in the order they came, so only its first one competes. That request climbs
// toward the root as an *offer*. Each node looks only at the best offer from its children, and
// passes it up once its ceiling has room for it. Until then it passes up nothing, so small requests
// can't use up the tokens that a large one is waiting for. An offer that the root passes is
// granted.

part loans

import ./bucket { Bucket, Micros, Positive, last_micro }
import ./offers { Offer, Offers, own_guarantee }
import ./plan { NodeId, Plan, root }
import ./ranking { Ranking }
import ./shares { Share, Shares }

// Names a request while it waits. `berth` is for the caller's use.
pub data Ticket { serial: Int, berth: Size }

data Request { ticket: Ticket, bytes: Positive }

// What's waiting at a node. A show has requests, and a branch has offers.
type Line {
  requests: Deque<Request> = Deque(),
  // When the first request reached the front.
  turn: Int = 0,
  offers: Offers,
}

// Most of a large network is idle at any time, so each part of this is made when it's first needed.
type Node {
  parent: NodeId?,
  height: Size,
  ceiling: Bucket,
  guarantee: Bucket,
  // The bytes of the open loans that pass through it, and how many loans could yet be recalled.
  set_aside: Int = 0,
  loans: Int = 0,
  // There's a line exactly when something is in it.
  line: Box<Line>? = none,
  // Its own part of its parent's guaranteed grants, and its children's.
  share: Box<Share>? = none,
  shares: Box<Shares>? = none,
}

// What a grant took from the tree. It can't be copied, and a refund uses it up.
pub unique type Charge {
  pub readonly bytes: Positive,
  show: NodeId,
  lender: Size,
  serial: Int,
  pub readonly is_lent: Bool = false,
}

pub type Tree {
  plan: Frozen<Plan>,
  // A node is here once it has been asked for something, and then so is each one above it.
  nodes: List<Box<Node>?>,
  // Lines that have emptied, and are kept for their memory.
  spare_lines: List<Box<Line>> = [],
  offer_places: List<u32>,
  // For each node, the time at which its tokens will change what it offers.
  alarms: Ranking<Int>,
  alarm_places: List<u32>,
  // The offer that the root has passed.
  winner: Offer? = none,
  ledger: Ledger = Ledger {},
  root_height: Size,
  pub readonly now: Micros = 0,
  // Numbers the tickets, turns and charges.
  last_serial: Int = 0,
}

pub fn Tree.new(plan: Frozen<Plan>) -> Tree {
  Tree {
    plan,
    nodes: List.filled_by(plan.size(), _ => none),
    offer_places: List.filled(plan.size(), u32(0)),
    alarms: Ranking.new(),
    alarm_places: List.filled(plan.size(), u32(0)),
    root_height: plan.height(root),
  }
}

// Moves the time forward. Threads read the clock before they take the lock, so a reading may be
// older than the last, and then the time stays as it is.
pub fn Tree.advance(edit self, now: Micros) {
  @close_expired(now)
  @now = max(@now, now)
  while @alarms.least() is some(alarm) and alarm.value <= @now { @refresh(alarm.id) }
}

// Once `next_grant` has returned none, nothing can be granted before this time. It's none only if
// nobody is waiting.
pub fn Tree.next_due(self) -> Int? { @alarms.least()?.value }

// The newest request of the show that `next_due` is for.
pub fn Tree.last_in_line(self) -> Ticket? {
  id = try @alarms.least()?.id
  offer = try node_at(@nodes, id).best_offer(id, @root_height)
  node_at(@nodes, offer.show).busy_line().requests.last()?.ticket
}

// Grants a request without putting it in line, if nothing on its way to the root is on offer and
// every ceiling has room. The result is the same as `enqueue` and `next_grant` would give, except
// that no shares count it, since it went ahead of nobody.
pub fn Tree.grant_at_once(edit self, show: NodeId, bytes: Positive) -> Charge? {
  @make_path(show)
  var id = show, lender = @root_height
  loop {
    node = node_at(@nodes, id)
    if node.line is not none or not node.has_room(bytes, @now) { return none }
    if node.height < lender and node.guarantee.has(bytes, @now) { lender = node.height }
    id = node.parent else return @charge(show, bytes, lender)
  }
}

// Puts a request in line. It must be no larger than the show's `largest_grant`.
pub fn Tree.enqueue(edit self, show: NodeId, bytes: Positive, berth: Size = 0) -> Ticket {
  @make_path(show)
  ticket = Ticket { serial: @next_serial(), berth }
  edit requests = node_at(edit @nodes, show).open_line(edit @spare_lines).requests
  requests.push_back(Request { ticket, bytes })
  if requests.size == 1 { @start_turn(show) }
  ticket
}

// Grants the request whose turn it is, if it can go now.
pub fn Tree.next_grant(edit self) -> (Ticket, Charge)? {
  offer = try @winner
  request = node_at(edit @nodes, offer.show).busy_line().requests.pop_front()
    else panic("an offer is its show's first request")
  charge = @charge(offer.show, offer.bytes, offer.lender)
  if offer.lender == own_guarantee {
    var id = offer.show
    while node_at(@nodes, id).parent is some(parent) {
      pace = @edit_share(id, parent, (edit share, edit shares) => {
        shares.grant(edit share, offer.bytes)
        shares.now()
      })

      node_at(edit @nodes, parent).busy_line().offers.catch_up(pace, edit @offer_places)
      id = parent
    }
  }

  @start_turn(offer.show)
  (request.ticket, charge)
}

// Takes a waiting request out of line.
pub fn Tree.withdraw(edit self, show: NodeId, ticket: Ticket) {
  edit requests = node_at(edit @nodes, show).busy_line().requests

  // Tickets rise along the queue, so a binary search keeps a mass cancellation cheap.
  var at = 0, end = requests.size
  while at < end {
    middle = (at + end) / 2
    if requests[middle].ticket.serial < ticket.serial { at = middle + 1 } else { end = middle }
  }

  if requests.remove(at).ticket != ticket { panic("only a waiting request is withdrawn") }
  if at == 0 { @start_turn(show) }
}

// Gives the unused part of a grant back to the buckets that paid for it.
pub fn Tree.refund(edit self, take charge: Charge, unused: Positive) {
  require unused <= charge.bytes

  // The show gets its place back only for bytes that every branch above it got back, or sending
  // them again would be at its siblings' cost.
  serial = @ledger.ceiling_serial(charge)
  var id = charge.show, regained: Int = unused, is_anyone_waiting = false
  loop {
    edit node = node_at(edit @nodes, id)
    returned = node.ceiling.refund(unused, serial, @now)
    if id != charge.show {
      regained = min(regained, min(returned, node.shares?.refundable() else 0))
    }

    if node.line is not none { is_anyone_waiting = true }
    if node.pays_for(charge.lender) { _ = node.guarantee.refund(unused, charge.serial, @now) }
    id = node.parent else break
  }

  if charge.lender == own_guarantee and regained > 0 {
    id = charge.show
    while node_at(@nodes, id).parent is some(parent) {
      @edit_share(id, parent, (edit share, edit shares) => shares.refund(edit share, regained))
      id = parent
    }
  }

  if is_anyone_waiting { @refresh(charge.show) }
}

fn Tree.charge(edit self, show: NodeId, bytes: Positive, lender: Size) -> Charge {
  serial = @next_serial()
  var crowded: NodeId? = none, id = show
  loop {
    edit node = node_at(edit @nodes, id)
    node.ceiling.spend(bytes, serial, @now)
    if node.pays_for(lender) { node.guarantee.spend(bytes, serial, @now) }
    if node.loans > 0 and node.ceiling.is_crowded() { crowded = id }
    id = node.parent else break
  }

  // Much later, the bucket could no longer take back what an expired loan didn't use.
  if crowded is some(highest) { @recall(highest) }
  Charge { bytes, show, lender, serial }
}

// Nodes below the lender keep their guarantees. Those above it pay even if that overdraws them,
// since what their children were promised comes out of their own share.
inline fn Node.pays_for(self, lender: Size) -> Bool { @height >= lender and @parent is not none }

inline fn Node.has_room(self, bytes: Positive, now: Micros) -> Bool {
  @ceiling.has(bytes + @set_aside, now)
}

// Offers a show's first request, behind the others that are already on offer.
fn Tree.start_turn(edit self, show: NodeId) {
  turn = @next_serial()
  edit node = node_at(edit @nodes, show)
  node.busy_line().turn = turn
  if node.busy_line().requests.is_empty() { node.close_line(edit @spare_lines) }
  @refresh(show)
}

// Works out again what this node and each one above it offers.
fn Tree.refresh(edit self, from: NodeId) {
  var id = from
  loop {
    node = node_at(@nodes, id)
    parent = node.parent
    (offer, due) = node.decide(node.best_offer(id, @root_height), @now)
    if offer is none and due is not none and node.loans > 0 { @recall(id) }
    if due is some(time) {
      @alarms.set(id, time, edit @alarm_places)
    } else {
      @alarms.remove(id, edit @alarm_places)
    }

    above = parent else {
      @winner = offer
      return
    }

    @set_offer(id, above, offer)
    id = above
  }
}

inline fn Tree.set_offer(edit self, child: NodeId, parent: NodeId, offer: Offer?) {
  if offer is some(made) and made.lender == own_guarantee {
    standing =
      @edit_share(child, parent, (edit share, edit shares) => share.offer(shares, made.bytes))
    edit line = node_at(edit @nodes, parent).open_line(edit @spare_lines)
    line.offers.set_guaranteed(child, made, standing, edit @offer_places)
    return
  }

  if node_at(@nodes, child).share?.is_on_offer() == true {
    @edit_share(child, parent, (edit share, edit shares) => share.retract(shares))
  }

  edit branch = node_at(edit @nodes, parent)
  if offer is some(made) {
    branch.open_line(edit @spare_lines).offers.set_borrowing(child, made, edit @offer_places)
  } else if edit branch.line is some(line) {
    line.offers.remove(child, edit @offer_places)
    if line.offers.is_empty() { branch.close_line(edit @spare_lines) }
  }
}

inline fn Node.best_offer(self, id: NodeId, root_height: Size) -> Offer? {
  line = try @line
  first = line.requests.first() else return line.offers.best()
  Offer { lender: root_height, turn: line.turn, show: id, bytes: first.bytes }
}

// Returns what the node passes up, and when time alone will change that.
inline fn Node.decide(self, offer: Offer?, now: Micros) -> (Offer?, Int?) {
  best = offer else return (none, none)
  if not @has_room(best.bytes, now) {
    // Its turn isn't known until the loans have closed, which their recall usually does at once.
    return (none, if @set_aside > 0 { now + loan_time } else { @ceiling.ready_at(best.bytes) })
  }

  if best.lender <= @height { return (best, none) }
  if @guarantee.has(best.bytes, now) { return (Offer { ..best, lender: @height }, none) }
  (best, @guarantee.ready_at(best.bytes))
}

inline fn Tree.make_path(edit self, show: NodeId) {
  var id = show
  while @nodes[id] is none {
    limits = @plan.limits_of(id)
    @nodes[id] = Box.of(Node {
      parent: @plan.parent(id),
      height: @plan.height(id),
      ceiling: Bucket.new(limits.ceiling, limits.burst),
      guarantee: Bucket.new(limits.guarantee, limits.burst),
    })

    id = @plan.parent(id) else return
  }
}

// Calls `change` with each node from a show up to the root, and the time.
inline fn Tree.edit_path(edit self, show: NodeId, change: fn(edit Node, Micros)) {
  var id = show
  loop {
    edit node = node_at(edit @nodes, id)
    change(edit node, @now)
    id = node.parent else return
  }
}

inline fn node_at(nodes: [Box<Node>?], id: NodeId) -> edit Node {
  (nodes[id] else panic("a show's path is made before it's used")).value
}

inline fn Node.busy_line(self) -> edit Line {
  (@line else panic("something is waiting here")).value
}

inline fn Node.open_line(edit self, edit spares: List<Box<Line>>) -> edit Line {
  if @line is none {
    @line = spares.pop() else Box.of(Line { offers: Offers.new() })
  }

  @busy_line()
}

fn Node.close_line(edit self, edit spares: List<Box<Line>>) {
  if @line.take() is some(line) { spares.push(line) }
}

inline fn Tree.edit_share<R: Plain>(
  edit self,
  child: NodeId,
  parent: NodeId,
  change: fn(edit Share, edit Shares) -> R,
) -> R {
  @nodes.edit_two(child, parent, (edit lower, edit upper) => {
    edit below = lower else panic("a show's path is made before it's used")
    edit above = upper else panic("a show's path is made before it's used")
    if below.share is none { below.share = Box.of(Share.new(below.guarantee.rate)) }
    if above.shares is none { above.shares = Box.of(Shares.new(above.guarantee.rate)) }
    edit share = below.share else panic("it was just made")
    edit shares = above.shares else panic("it was just made")
    change(edit share.value, edit shares.value)
  })
}

fn Tree.next_serial(edit self) -> Int {
  @last_serial += 1
  @last_serial
}
