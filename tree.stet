// Decides who sends next, and when. It has no clock, locks or threads, and is told the time.
//
// A show's requests go in the order they came, so only its first one competes. That request climbs
// toward the root as an *offer*. Each node looks only at the best offer from its children, and
// passes it up once its ceiling has room for it. Until then it passes up nothing, so small requests
// can't use up the tokens that a large one is waiting for. An offer that the root passes is
// granted.

part loans

import ./attic { Attic, Shelf }
import ./bucket { Bucket, Micros, Positive, last_micro }
import ./offers { Offer, Offers, own_guarantee }
import ./plan { NodeId, Plan, root }
import ./ranking { Ranking }
import ./shares { Share, Shares }

// A node is put away once it has gone this many microseconds without a grant.
const idle_time = 5000

// That's paid for by grants, at one credit for each byte that's packed.
const credit_per_grant = 32
const credit_per_node = 256
const most_credit = 8192

// Names a request while it waits. `berth` is for the caller's use.
pub data Ticket { serial: Int, berth: Size }

data Request { ticket: Ticket, bytes: Positive }

// What's waiting at a node. A show has requests, and a branch has offers.
type Line {
  requests: Deque<Request> = Deque(),
  // When the first request reached the front.
  turn: Int = 0,
  offers: Offers,
}

// A node's position in the tree's list, which isn't the same as its id in the plan.
type At = Size

// Most of a large network is idle at any time, so a node and its parts are made when they're first
// needed. They're kept in lists because each thread that allocates holds on to memory of its own.
type Node {
  parent: u32?,
  height: u32,
  ceiling: Bucket,
  guarantee: Bucket,
  // Where its buckets' low points are, while it's idle. Otherwise it's in the tree's `recent`.
  shelves: (Shelf, Shelf)?,
  // The bytes of the open loans that pass through it, and how many loans could yet be recalled.
  set_aside: Int = 0,
  loans: u32 = 0,
  // There's a line exactly when something is in it.
  line: Box<Line>? = none,
  // Its positions in the tree's `child_shares` and `branch_shares`.
  as_child: u32? = none,
  as_branch: u32? = none,
}

// What a grant took from the tree. It can't be copied, and a refund uses it up.
pub unique type Charge {
  pub readonly bytes: Positive,
  show: At,
  lender: Size,
  serial: Int,
  pub readonly is_lent: Bool = false,
}

pub type Tree {
  plan: Frozen<Plan>,
  // The root is first. Another node is here once it has been asked for something.
  nodes: List<Node>,
  // Where each node of the plan is, or 0 if it isn't there yet.
  positions: List<u32>,
  child_shares: List<Share> = [],
  branch_shares: List<Shares> = [],
  // Lines that have emptied, and are kept for their memory.
  spare_lines: List<Box<Line>> = [],
  offer_places: List<u32> = [0],
  // For each node, the time at which its tokens will change what it offers.
  alarms: Ranking<Int>,
  alarm_places: List<u32> = [0],
  // The offer that the root has passed.
  winner: Offer? = none,
  // The nodes that haven't been put away, and when each was last looked at.
  recent: Deque<(At, Micros)> = Deque(),
  attic: Attic,
  tidying_credit: Int = 0,
  ledger: Ledger = Ledger {},
  root_height: Size,
  pub readonly now: Micros = 0,
  // Numbers the tickets, turns and charges.
  last_serial: Int = 0,
}

pub fn Tree.new(plan: Frozen<Plan>) -> Tree {
  Tree {
    plan,
    nodes: [Node.new(plan, root, none)],
    positions: List.filled(plan.size(), u32(0)),
    alarms: Ranking.new(),
    attic: Attic.new(),
    root_height: plan.height(root),
  }
}

// Moves the time forward. Threads read the clock before they take the lock, so a reading may be
// older than the last, and then the time stays as it is.
pub fn Tree.advance(edit self, now: Micros) {
  @close_expired(now)
  @now = max(@now, now)
  while @alarms.least() is some(alarm) and alarm.value <= @now { @refresh(alarm.id) }
}

// Once `next_grant` has returned none, nothing can be granted before this time. It's none only if
// nobody is waiting.
pub fn Tree.next_due(self) -> Int? { @alarms.least()?.value }

// The newest request of the show that `next_due` is for.
pub fn Tree.last_in_line(self) -> Ticket? {
  at = try @alarms.least()?.id
  offer = try @nodes[at].best_offer(at, @root_height)
  @nodes[offer.show].busy_line().requests.last()?.ticket
}

// Grants a request without putting it in line, if nothing on its way to the root is on offer and
// every ceiling has room. The result is the same as `enqueue` and `next_grant` would give, except
// that no shares count it, since it went ahead of nobody.
pub fn Tree.grant_at_once(edit self, show_id: NodeId, bytes: Positive) -> Charge? {
  show = @locate(show_id)
  var at: At = show, lender = @root_height
  loop {
    node = @nodes[at]
    if node.line is not none or not node.has_room(bytes, @now) { return none }
    if node.height < lender and node.guarantee.has(bytes, @now) { lender = node.height }
    at = node.parent else return @charge(show, bytes, lender)
  }
}

// Puts a request in line. It must be no larger than the show's `largest_grant`.
pub fn Tree.enqueue(edit self, show_id: NodeId, bytes: Positive, berth: Size = 0) -> Ticket {
  show = @locate(show_id)
  ticket = Ticket { serial: @next_serial(), berth }
  edit requests = @nodes[show].open_line(edit @spare_lines).requests
  requests.push_back(Request { ticket, bytes })
  if requests.size == 1 { @start_turn(show) }
  ticket
}

// Grants the request whose turn it is, if it can go now.
pub fn Tree.next_grant(edit self) -> (Ticket, Charge)? {
  offer = try @winner
  request = @nodes[offer.show].busy_line().requests.pop_front()
    else panic("an offer is its show's first request")
  charge = @charge(offer.show, offer.bytes, offer.lender)
  if offer.lender == own_guarantee {
    var at: At = offer.show
    while @nodes[at].parent is some(parent) {
      pace = @edit_share(at, parent, (edit share, edit shares) => {
        shares.grant(edit share, offer.bytes)
        shares.now()
      })

      @nodes[parent].busy_line().offers.catch_up(pace, edit @offer_places)
      at = parent
    }
  }

  @start_turn(offer.show)
  (request.ticket, charge)
}

// Takes a waiting request out of line.
pub fn Tree.withdraw(edit self, show_id: NodeId, ticket: Ticket) {
  show = @locate(show_id)
  edit requests = @nodes[show].busy_line().requests

  // Tickets rise along the queue, so a binary search keeps a mass cancellation cheap.
  var at = 0, end = requests.size
  while at < end {
    middle = (at + end) / 2
    if requests[middle].ticket.serial < ticket.serial { at = middle + 1 } else { end = middle }
  }

  if requests.remove(at).ticket != ticket { panic("only a waiting request is withdrawn") }
  if at == 0 { @start_turn(show) }
}

// Gives the unused part of a grant back to the buckets that paid for it.
pub fn Tree.refund(edit self, take charge: Charge, unused: Positive) {
  require unused <= charge.bytes

  // The show gets its place back only for bytes that every branch above it got back, or sending
  // them again would be at its siblings' cost.
  (serial, now) = (@ceiling_serial(charge), @now)
  var at: At = charge.show, regained: Int = unused, is_anyone_waiting = false
  loop {
    edit node = @node_to_charge(at)
    returned = node.ceiling.refund(unused, serial, now)
    if node.pays_for(charge.lender) { _ = node.guarantee.refund(unused, charge.serial, now) }
    if node.line is not none { is_anyone_waiting = true }
    if at != charge.show {
      refundable = if @nodes[at].as_branch is some(index) {
        @branch_shares[index].refundable()
      } else {
        0
      }

      regained = min(regained, min(returned, refundable))
    }

    at = @nodes[at].parent else break
  }

  if charge.lender == own_guarantee and regained > 0 {
    at = charge.show
    while @nodes[at].parent is some(parent) {
      @edit_share(at, parent, (edit share, edit shares) => shares.refund(edit share, regained))
      at = parent
    }
  }

  if is_anyone_waiting { @refresh(charge.show) }
}

fn Tree.charge(edit self, show: At, bytes: Positive, lender: Size) -> Charge {
  (serial, now) = (@next_serial(), @now)
  var crowded: At? = none, at: At = show
  loop {
    edit node = @node_to_charge(at)
    node.ceiling.spend(bytes, serial, now)
    if node.pays_for(lender) { node.guarantee.spend(bytes, serial, now) }
    if node.loans > 0 and node.ceiling.is_crowded() { crowded = at }
    at = node.parent else break
  }

  // Much later, the bucket could no longer take back what an expired loan didn't use.
  if crowded is some(highest) { @recall(highest) }
  @tidy()
  Charge { bytes, show, lender, serial }
}

// Every grant and refund has to reach a node's buckets through this.
inline fn Tree.node_to_charge(edit self, at: At) -> edit Node {
  if @nodes[at].shelves is not none { @bring_back(at) }
  @nodes[at]
}

fn Tree.bring_back(edit self, at: At) {
  edit node = @nodes[at]
  (for_ceiling, for_guarantee) = node.shelves.take() else return
  @attic.bring_back(edit node.guarantee, for_guarantee)
  @attic.bring_back(edit node.ceiling, for_ceiling)
  @recent.push_back((at, @now))
}

// Puts idle nodes away. The credit limits the time that this takes, even if each is brought back at
// once.
inline fn Tree.tidy(edit self) {
  @tidying_credit = min(@tidying_credit + credit_per_grant, most_credit)
  while @tidying_credit > 0 and @recent.first() is some((_, since)) and @now - since >= idle_time {
    @tidy_oldest()
  }
}

fn Tree.tidy_oldest(edit self) {
  (at, _) = @recent.pop_front() else return
  edit node = @nodes[at]
  @tidying_credit -= credit_per_node
  if @now - node.ceiling.updated < idle_time or node.set_aside > 0 {
    @recent.push_back((at, @now))
    return
  }

  for_ceiling = @attic.put_away(edit node.ceiling, @now)
  for_guarantee = @attic.put_away(edit node.guarantee, @now)
  node.shelves = (for_ceiling, for_guarantee)
  @tidying_credit -= for_ceiling.size + for_guarantee.size
}

// Nodes below the lender keep their guarantees. Those above it pay even if that overdraws them,
// since what their children were promised comes out of their own share.
inline fn Node.pays_for(self, lender: Size) -> Bool { @height >= lender and @parent is not none }

inline fn Node.has_room(self, bytes: Positive, now: Micros) -> Bool {
  @ceiling.has(bytes + @set_aside, now)
}

// Offers a show's first request, behind the others that are already on offer.
fn Tree.start_turn(edit self, show: At) {
  turn = @next_serial()
  edit node = @nodes[show]
  node.busy_line().turn = turn
  if node.busy_line().requests.is_empty() { node.close_line(edit @spare_lines) }
  @refresh(show)
}

// Works out again what this node and each one above it offers.
fn Tree.refresh(edit self, from: At) {
  var at: At = from
  loop {
    node = @nodes[at]
    parent = node.parent
    (offer, due) = node.decide(node.best_offer(at, @root_height), @now)
    if offer is none and due is not none and node.loans > 0 { @recall(at) }
    if due is some(time) {
      @alarms.set(at, time, edit @alarm_places)
    } else {
      @alarms.remove(at, edit @alarm_places)
    }

    above = parent else {
      @winner = offer
      return
    }

    @set_offer(at, above, offer)
    at = above
  }
}

inline fn Tree.set_offer(edit self, child: At, parent: At, offer: Offer?) {
  if offer is some(made) and made.lender == own_guarantee {
    standing =
      @edit_share(child, parent, (edit share, edit shares) => share.offer(shares, made.bytes))
    edit line = @nodes[parent].open_line(edit @spare_lines)
    line.offers.set_guaranteed(child, made, standing, edit @offer_places)
    return
  }

  if @nodes[child].as_child is some(index) and @child_shares[index].is_on_offer() {
    @edit_share(child, parent, (edit share, edit shares) => share.retract(shares))
  }

  edit branch = @nodes[parent]
  if offer is some(made) {
    branch.open_line(edit @spare_lines).offers.set_borrowing(child, made, edit @offer_places)
  } else if edit branch.line is some(line) {
    line.offers.remove(child, edit @offer_places)
    if line.offers.is_empty() { branch.close_line(edit @spare_lines) }
  }
}

inline fn Node.best_offer(self, at: At, root_height: Size) -> Offer? {
  line = try @line
  first = line.requests.first() else return line.offers.best()
  Offer { lender: root_height, turn: line.turn, show: at, bytes: first.bytes }
}

// Returns what the node passes up, and when time alone will change that.
inline fn Node.decide(self, offer: Offer?, now: Micros) -> (Offer?, Int?) {
  best = offer else return (none, none)
  if not @has_room(best.bytes, now) {
    // Its turn isn't known until the loans have closed, which their recall usually does at once.
    return (none, if @set_aside > 0 { now + loan_time } else { @ceiling.ready_at(best.bytes) })
  }

  if best.lender <= @height { return (best, none) }
  if @guarantee.has(best.bytes, now) { return (Offer { ..best, lender: @height }, none) }
  (best, @guarantee.ready_at(best.bytes))
}

inline fn Tree.locate(edit self, show: NodeId) -> At {
  if @positions[show] == 0 { @add_path(show) }
  @positions[show]
}

// Adds a show, and each node above it that's missing.
fn Tree.add_path(edit self, show: NodeId) {
  var id = show
  while @plan.parent(id) is some(parent) and @positions[id] == 0 {
    @positions[id] = u32(@nodes.size)
    is_next = parent != root and @positions[parent] == 0
    @nodes.push(
      Node.new(@plan, id, if is_next { u32(@nodes.size + 1) } else { @positions[parent] })
    )
    @offer_places.push(0)
    @alarm_places.push(0)
    id = parent
  }
}

fn Node.new(plan: Frozen<Plan>, id: NodeId, parent: u32?) -> Node {
  limits = plan.limits_of(id)
  Node {
    parent,
    height: u32(plan.height(id)),
    ceiling: Bucket.new(limits.ceiling, limits.burst),
    guarantee: Bucket.new(limits.guarantee, limits.burst),
    shelves: (Shelf.empty(), Shelf.empty()),
  }
}

// Calls `change` with each node from a show up to the root, and the time.
inline fn Tree.edit_path(edit self, show: At, change: fn(edit Node, Micros)) {
  var at: At = show
  loop {
    now = @now
    edit node = @node_to_charge(at)
    change(edit node, now)
    at = node.parent else return
  }
}

inline fn Node.busy_line(self) -> edit Line {
  (@line else panic("something is waiting here")).value
}

inline fn Node.open_line(edit self, edit spares: List<Box<Line>>) -> edit Line {
  if @line is none {
    @line = spares.pop() else Box.of(Line { offers: Offers.new() })
  }

  @busy_line()
}

fn Node.close_line(edit self, edit spares: List<Box<Line>>) {
  if @line.take() is some(line) { spares.push(line) }
}

inline fn Tree.edit_share<R: Plain>(
  edit self,
  child: At,
  parent: At,
  change: fn(edit Share, edit Shares) -> R,
) -> R {
  as_child = @nodes[child].as_child else {
    @nodes[child].as_child = u32(@child_shares.size)
    @child_shares.push(Share.new(@nodes[child].guarantee.rate))
    u32(@child_shares.size - 1)
  }

  as_branch = @nodes[parent].as_branch else {
    @nodes[parent].as_branch = u32(@branch_shares.size)
    @branch_shares.push(Shares.new(@nodes[parent].guarantee.rate))
    u32(@branch_shares.size - 1)
  }

  change(edit @child_shares[as_child], edit @branch_shares[as_branch])
}

fn Tree.next_serial(edit self) -> Int {
  @last_serial += 1
  @last_serial
}
