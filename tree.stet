// Decides who sends next, and when. It has no clock, locks or threads, and is told the time.
//
// A show's requests go in the order they came, so only its first one competes. That request climbs
// toward the root as an *offer*. Each node looks only at the best offer from its children, and
// passes it up once its ceiling has room for it. Until then it passes up nothing, so small requests
// can't use up the tokens that a large one is waiting for. An offer that the root passes is
// granted.

part changes, earmarks, holds, loans, raises, renewals, takes

import ./arrears { Arrears }
import ./bucket { Micros, Positive }
import ./ledger { Charge, DeskId, Ledger, Loan, loan_time }
import ./meters { At, Meter }
import ./offers { Offer, Offers, own_guarantee }
import ./plan { NodeId, Plan, Refusal, Tenant, root_height }
import ./ranking { Ranking }
import ./revision { Revision }
import ./shares { Share, Shares, Standing }

// Names a sender's request while it waits. `berth` is for the caller's use.
pub data Ticket { serial: Int, berth: Size }

// Who a request is for: the sender with this berth, or its show's hold.
type Asker = sender(u32) | hold

data Request { serial: Int, asker: Asker, bytes: Positive }

// A hold's request has no ticket, and never leaves the tree.
inline fn Request.ticket(self) -> Ticket? {
  if @asker is :sender(berth) { Ticket { serial: @serial, berth } } else { none }
}

// What's waiting at a node. A show has requests, and a branch has offers and perhaps an earmark.
type Line {
  requests: Deque<Request> = Deque(),
  // When the first request reached the front.
  turn: Int = 0,
  offers: Offers,
  // What a branch is saving up for a request, which may not be on offer.
  earmark: Earmark? = none,
}

// A node's parts are made when they're first needed, and kept in lists, as its meter is.
type Node {
  // How many loans through it could yet be recalled.
  loans: u32 = 0,
  // There's a line exactly when something is in it.
  line: Box<Line>? = none,
  // Its positions in the tree's `child_shares` and `branch_shares`.
  as_child: u32? = none,
  as_branch: u32? = none,
}

pub type Tree {
  ledger: Ledger,
  // There's one for each of the ledger's meters, in the same order.
  nodes: List<Node> = [Node {}],
  child_shares: List<Share> = [],
  branch_shares: List<Shares> = [],
  // Only a publisher that's withholding some of a raise has one.
  withheld: Map<At, Withheld> = Map(),
  // Lines that have emptied, and are kept for their memory.
  spare_lines: List<Box<Line>> = [],
  offer_places: List<u32> = [0],
  // For each node, the time at which its tokens will change what it offers.
  alarms: Ranking<Int>,
  alarm_places: List<u32> = [0],
  // The branches that may need a new earmark.
  short_of_room: List<At> = [],
  // Only a branch that has ever been short of room has one.
  shortages: Map<At, Shortage> = Map(),
  // The offer that the root has passed.
  winner: Offer? = none,
  // For each desk, its loan if that could yet be recalled.
  unrecalled: List<Loan?> = [],
  to_recall: List<Loan> = [],
  // Nothing is lent while the plan is about to change.
  is_changing: Bool = false,
  // Numbers the requests and turns.
  last_serial: Int = 0,
  holds: Holds,
}

pub fn Tree.new(plan: Frozen<Plan>) -> Tree {
  Tree { ledger: Ledger.new(plan), alarms: Ranking.new(), holds: Holds.new() }
}

pub inline fn Tree.now(self) -> Micros { @ledger.meters.now }

pub inline fn Tree.plan(self) -> read Frozen<Plan> { @ledger.meters.plan }

// Moves the time forward. Threads read the clock before they take the lock, so a reading may be
// older than the last, and then the time stays as it is.
pub inline fn Tree.advance(edit self, now: Micros) {
  @ledger.advance(now)
  while @alarms.least() is some(alarm) and alarm.value <= @now() { @refresh(alarm.id) }
  @end_expired_holds()
}

// Once `next_grant` has returned none, nothing can be granted before this time. It's none only if
// nobody is waiting.
pub fn Tree.next_due(self) -> Int? {
  turn = try @alarms.least()?.value
  min(turn, @holds.alarms.least()?.value else turn)
}

// The newest sender in line at the show that the first alarm is for, if it has any. Something has
// to be waiting.
pub fn Tree.last_in_line(self) -> Ticket? {
  at = @alarms.least()?.id else panic("a waiting request has an alarm")
  offer = @nodes[at].best_offer(at) else panic("an alarm is for a waiting request")
  @nodes[offer.show].busy_line().requests.last()?.ticket()
}

// Grants a request without putting it in line, if nothing on its way to the root is on offer and
// every ceiling has room. The result is the same as `enqueue` and `next_grant` would give, except
// that no shares count it, since it went ahead of nobody.
pub fn Tree.grant_at_once(edit self, show_id: NodeId, bytes: Positive) -> Charge? {
  claim if result is some(charge) {
    charge.show == show_id
      and charge.bytes == bytes
      and @ledger.counts(old @ledger, show_id, bytes, @now())
  } else {
    @has_same_tokens(old self)
  }

  show = @locate(show_id)
  @meter(0).ceiling.prefetch()
  var at: At = show, guarantor = root_height
  loop {
    if @nodes[at].line is not none { return none }
    meter = @meter(at)
    meter.ceiling.prefetch()
    meter.guarantee.prefetch()
    if meter.height < guarantor and meter.guarantee.has(bytes, @now()) { guarantor = meter.height }
    at = meter.parent else return @charge(show, bytes, guarantor)
  }
}

// Puts a sender's request in line. It must be no larger than any burst on the show's path.
pub inline fn Tree.enqueue(edit self, show: NodeId, bytes: Positive, berth: Size = 0) -> Ticket {
  Ticket { serial: @add_request(show, bytes, :sender(u32(berth))), berth }
}

// Returns its serial.
fn Tree.add_request(edit self, show_id: NodeId, bytes: Positive, asker: Asker) -> Int {
  show = @locate(show_id)
  serial = @next_serial()
  edit requests = @nodes[show].open_line(edit @spare_lines).requests
  requests.push_back(Request { serial, asker, bytes })
  if requests.size == 1 { @start_turn(show) }
  serial
}

// Grants the next sender's request, if it can go now, and any holds' that come before it.
pub inline fn Tree.next_grant(edit self) -> (Ticket, Charge)? {
  loop {
    (request, charge) = take @grant_winner() else return none
    if take @deliver(request, charge) is some(granted) { return granted }
  }
}

// Gives a grant to its hold, or returns it for its sender. Its show's line may now be empty, which
// lets the hold ask for more.
inline fn Tree.deliver(edit self, request: Request, take charge: Charge) -> (Ticket, Charge)? {
  ticket = request.ticket() else {
    @add_to_hold(charge)
    return none
  }

  @ask_for_arrears(charge.show)
  (ticket, charge)
}

// Grants the request whose turn it is, if it can go now.
fn Tree.grant_winner(edit self) -> (Request, Charge)? {
  // The charge is for the winning show's first request, in full.
  claim if result is some((granted, charge)) {
    old @winner is some(offer)
      and (old self).meter(offer.show).id == charge.show
      and (old @nodes)[offer.show].busy_line().requests.first() == granted
      and charge.bytes == granted.bytes
      and @ledger.counts(old @ledger, charge.show, charge.bytes, @now())
  }

  offer = @winner else {
    @make_earmarks()
    return none
  }

  request = @nodes[offer.show].busy_line().requests.first()
    else panic("an offer is its show's first request")
  @review_earmarks(offer)
  _ = @nodes[offer.show].busy_line().requests.pop_front()
  charge = @charge(offer.show, request.bytes, offer.guarantor)
    else panic("an offer only wins if every ceiling on its path has room")
  var raised = List<At>()
  if offer.guarantor == own_guarantee {
    var at: At = offer.show
    while @meter(at).parent is some(parent) {
      pace = @edit_share(at, parent, (edit share, edit shares) => {
        was = share.in_force()
        shares.grant(edit share, offer.bytes)
        if share.in_force() > was { raised.push(at) }
        shares.now()
      })

      @nodes[parent].busy_line().offers.catch_up(pace, edit @offer_places)
      at = parent
    }
  }

  @start_turn(offer.show)
  for at in reverse raised { @share_out(at) }
  (request, charge)
}

// Takes a sender's waiting request out of line.
pub fn Tree.withdraw(edit self, show: NodeId, ticket: Ticket) {
  @remove_request(show, ticket.serial)
  @ask_for_arrears(show)
}

fn Tree.remove_request(edit self, show_id: NodeId, serial: Int) {
  show = @locate(show_id)
  edit requests = @nodes[show].busy_line().requests

  // Serials rise along the queue, so a binary search keeps a mass cancellation cheap.
  var at = 0, end = requests.size
  while at < end {
    middle = (at + end) / 2
    if requests[middle].serial < serial { at = middle + 1 } else { end = middle }
  }

  if requests.remove(at).serial != serial { panic("only a waiting request is withdrawn") }
  if at == 0 { @start_turn(show) }
}

// Gives the unused part of a sender's grant back to the buckets that paid for it.
pub fn Tree.refund(edit self, take charge: Charge, unused: Positive) {
  @holds.count_refund(@ledger.payer(charge), unused)
  @give_back(charge, unused)
}

fn Tree.give_back(edit self, take charge: Charge, unused: Positive) {
  (show, guarantor) = (@locate(@ledger.payer(charge)), charge.guarantor)
  returned = @ledger.refund(charge, unused)
  if guarantor == own_guarantee { @give_place_back(show, returned) }
  @refresh_if_waiting(show)
}

// The show gets its place back only for bytes that every branch above it got back, or sending them
// again would be at its siblings' cost.
fn Tree.give_place_back(edit self, show: At, returned: Int) {
  var at: At = show, regained = returned
  while @meter(at).parent is some(parent) {
    index = @nodes[parent].as_branch else return
    regained = min(regained, @branch_shares[index].refundable())
    at = parent
  }

  if regained <= 0 { return }
  at = show
  while @meter(at).parent is some(parent) {
    @edit_share(at, parent, (edit share, edit shares) => shares.refund(edit share, regained))
    at = parent
  }
}

inline fn Tree.charge(edit self, show: At, bytes: Positive, guarantor: Size) -> Charge? {
  charge = try @ledger.grant(@meter(show).id, bytes, guarantor)
  @recall_if_crowded(show)
  if not @holds.by_show.is_empty() { @thin_out(show) }
  charge
}

// Offers a show's first request, behind the others that are already on offer.
fn Tree.start_turn(edit self, show: At) {
  turn = @next_serial()
  edit node = @nodes[show]
  node.busy_line().turn = turn
  if node.busy_line().requests.is_empty() { node.close_line(edit @spare_lines) }
  @drop_earmarks(show)
  @refresh(show)
}

fn Tree.refresh_if_waiting(edit self, show: At) {
  var at: At = show
  while @nodes[at].line is none { at = @meter(at).parent else return }
  @refresh(show)
}

// Works out again what this node and each one above it offers.
fn Tree.refresh(edit self, from: At) {
  claim @has_same_tokens(old self)

  var at: At = from
  loop {
    node = @nodes[at]
    parent = @meter(at).parent
    (offer, due) = decide(@meter(at), node.best_offer(at), node.line?.earmark, @now())
    if offer is none and due is not none {
      if node.loans > 0 { @recall(at) }
      if @meter(at).height > 0 { @short_of_room.push(at) }
    }

    if due is some(time) {
      @alarms.set(at, time, edit @alarm_places)
    } else {
      @alarms.remove(at, edit @alarm_places)
    }

    above = parent else {
      @winner = offer
      return
    }

    @set_offer(at, above, offer)
    at = above
  }
}

inline fn Tree.set_offer(edit self, child: At, parent: At, offer: Offer?) {
  if offer is some(made) and made.guarantor == own_guarantee {
    standing =
      @edit_share(child, parent, (edit share, edit shares) => share.offer(shares, made.bytes))
    edit line = @nodes[parent].open_line(edit @spare_lines)
    line.offers.set_guaranteed(child, made, standing, edit @offer_places)
    return
  }

  if @nodes[child].as_child is some(index) and @child_shares[index].is_on_offer() {
    @edit_share(child, parent, (edit share, edit shares) => share.retract(shares))
  }

  edit branch = @nodes[parent]
  if offer is some(made) {
    edit offers = branch.open_line(edit @spare_lines).offers
    offers.set_borrowing(child, made, made.guarantor == root_height, edit @offer_places)
  } else if edit branch.line is some(line) {
    line.offers.remove(child, edit @offer_places)
    if line.offers.is_empty() and line.earmark is none { branch.close_line(edit @spare_lines) }
  }
}

inline fn Node.best_offer(self, at: At) -> Offer? {
  line = try @line
  first = line.requests.first() else return line.offers.best()
  Offer { guarantor: root_height, turn: line.turn, show: at, bytes: first.bytes }
}

// Returns what the node passes up, and when time alone will change that.
inline fn decide(meter: Meter, offer: Offer?, earmark: Earmark?, now: Micros) -> (Offer?, Int?) {
  best = offer else return (none, none)
  needed = room_needed(meter, best, earmark)
  if not meter.has_room(needed, now) {
    // Its turn isn't known until the loans have closed, which their recall usually does at once.
    due = if meter.set_aside > 0 { now + loan_time } else { meter.ceiling.ready_at(needed) }
    return (none, due)
  }

  if best.guarantor <= meter.height { return (best, none) }
  if meter.guarantee.has(best.bytes, now) {
    return (Offer { ..best, guarantor: meter.height }, none)
  }

  (best, meter.guarantee.ready_at(best.bytes))
}

inline fn Tree.meter(self, at: At) -> read Meter { @ledger.meters.nodes[at] }

inline fn Tree.locate(edit self, show: NodeId) -> At {
  at = @ledger.locate(show)
  @add_nodes()
  at
}

inline fn Tree.add_nodes(edit self) {
  while @nodes.size < @ledger.meters.nodes.size {
    @nodes.push(Node {})
    @offer_places.push(0)
    @alarm_places.push(0)
  }
}

inline fn Node.busy_line(self) -> edit Line {
  (@line else panic("something is waiting here")).value
}

inline fn Node.open_line(edit self, edit spares: List<Box<Line>>) -> edit Line {
  if @line is none {
    @line = spares.pop() else Box.of(Line { offers: Offers.new() })
  }

  @busy_line()
}

fn Node.close_line(edit self, edit spares: List<Box<Line>>) {
  if @line.take() is some(line) { spares.push(line) }
}

inline fn Tree.edit_share<R: Plain>(
  edit self,
  child: At,
  parent: At,
  change: fn(edit Share, edit Shares) -> R,
) -> R {
  as_child = @nodes[child].as_child else @add_share(child, @meter(child).guarantee.rate)
  as_branch = @nodes[parent].as_branch else {
    @nodes[parent].as_branch = u32(@branch_shares.size)
    @branch_shares.push(Shares.new(@in_force(parent)))
    u32(@branch_shares.size - 1)
  }

  change(edit @child_shares[as_child], edit @branch_shares[as_branch])
}

inline fn Tree.add_share(edit self, child: At, guarantee: Positive) -> u32 {
  @nodes[child].as_child = u32(@child_shares.size)
  @child_shares.push(Share.new(guarantee))
  u32(@child_shares.size - 1)
}

fn Tree.next_serial(edit self) -> Int {
  @last_serial += 1
  @last_serial
}

// Whether nothing has been charged or given back.
spec fn Tree.has_same_tokens(self, before: Tree) -> Bool {
  @ledger.meters.reads_as(before.ledger.meters) and @ledger.counts_the_same(before.ledger)
}
