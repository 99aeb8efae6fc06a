// The buckets of every node in the tree. A show's bytes are charged to each node from it up to the
// root, which is its *path*.

import ./attic { Attic, Shelf }
import ./bucket { Bucket, Micros, Positive }
import ./plan { NodeId, Plan, root }

// A node is put away once it has gone this many microseconds without a grant.
pub const idle_time = 5000

// That's paid for by grants, at one credit for each byte that's packed.
const credit_per_grant = 32
const credit_per_node = 256
const most_credit = 8192

// A node's position in the list of meters, which isn't the same as its id in the plan.
pub type At = Size

pub type Meter {
  pub readonly id: u32,
  pub readonly parent: u32?,
  pub readonly height: u32,
  pub readonly ceiling: Bucket,
  pub readonly guarantee: Bucket,
  // Where its buckets' low points are, while it's idle. Otherwise it's in `recent`.
  pub readonly shelves: (Shelf, Shelf)?,
  // The bytes of the open loans that pass through it.
  pub readonly set_aside: Int = 0,
}

// What each node on a path is charged. Its ceiling pays for `sent`, and if it's at least as high as
// `lender`, its guarantee pays for `guaranteed`. `set_aside` is negative when a loan closes.
pub data Bill { sent: Int = 0, set_aside: Int = 0, guaranteed: Int = 0, lender: Size = 0 }

// What each node on a path gets back, with the serials under which its two buckets paid. If the
// ceilings never did, they get nothing.
pub data Credit { bytes: Positive, lender: Size, ceiling_serial: Int?, guarantee_serial: Int }

// Most of a large network is idle at any time, so a node is made when it's first needed. They're
// kept in a list because each thread that allocates holds on to memory of its own.
pub type Meters {
  pub readonly plan: Frozen<Plan>,
  // The root is first.
  pub readonly nodes: List<Meter>,
  // Where each node of the plan is, or 0 if it isn't there yet.
  positions: List<u32>,
  // The nodes that haven't been put away, and when each was last looked at.
  recent: Deque<(At, Micros)> = Deque(),
  attic: Attic,
  tidying_credit: Int = 0,
  pub readonly now: Micros = 0,
}
  claim every at, node in @nodes { node.is_kept_in(@attic, at) }

pub fn Meters.new(plan: Frozen<Plan>) -> Meters {
  Meters {
    plan,
    nodes: [Meter.new(plan, root, none)],
    positions: List.filled(plan.size(), u32(0)),
    attic: Attic.new(),
  }
}

// Time never goes back.
pub inline fn Meters.advance(edit self, now: Micros) { @now = max(@now, now) }

// Finds a show's meter, and first makes any on its path that are missing.
pub inline fn Meters.locate(edit self, show: NodeId) -> At {
  if @positions[show] == 0 { @add_path(show) }
  @positions[show]
}

// Whether every ceiling on the path has room for `bytes`, beside what it has set aside.
pub inline fn Meters.has_room(self, show: NodeId, bytes: Positive) -> Bool {
  var at = @position(show)
  loop {
    node = @nodes[at]
    if not node.has_room(bytes, @now) { return false }
    at = node.parent else return true
  }
}

pub inline fn Meters.charge(edit self, show: NodeId, bill: Bill, serial: Int) {
  var at = @position(show)
  loop {
    @charge_node(at, bill, serial)
    at = @nodes[at].parent else return
  }
}

// Returns the bytes that every ceiling above the show got back.
pub fn Meters.refund(edit self, show: NodeId, credit: Credit) -> Int {
  var at = @position(show), regained: Int = credit.bytes
  loop {
    returned = @refund_node(at, credit)
    if @nodes[at].id != show { regained = min(regained, returned) }
    at = @nodes[at].parent else return regained
  }
}

// Call this after each grant, to put idle nodes away. The credit limits the time that this takes,
// even if each is brought back at once.
pub inline fn Meters.tidy(edit self) {
  @tidying_credit = min(@tidying_credit + credit_per_grant, most_credit)
  while @tidying_credit > 0 and @recent.first() is some((_, since)) and @now - since >= idle_time {
    @tidy_oldest()
  }
}

pub inline fn Meter.has_room(self, bytes: Positive, now: Micros) -> Bool {
  @ceiling.has(bytes + @set_aside, now)
}

// Nodes below the lender keep their guarantees. Those above it pay even if that overdraws them,
// since what their children were promised comes out of their own share.
inline fn Meter.pays_for(self, lender: Size) -> Bool { @height >= lender and @parent is not none }

fn Meter.new(plan: Frozen<Plan>, id: NodeId, parent: u32?) -> Meter {
  limits = plan.limits_of(id)
  Meter {
    id: u32(id),
    parent,
    height: u32(plan.height(id)),
    ceiling: Bucket.new(limits.ceiling, limits.burst),
    guarantee: Bucket.new(limits.guarantee, limits.burst),
    shelves: (Shelf.empty(), Shelf.empty()),
  }
}

inline fn Meters.position(self, show: NodeId) -> At {
  require @positions[show] != 0

  @positions[show]
}

fn Meters.add_path(edit self, show: NodeId) {
  var id = show
  while @plan.parent(id) is some(parent) and @positions[id] == 0 {
    @positions[id] = u32(@nodes.size)
    is_next = parent != root and @positions[parent] == 0
    @nodes.push(
      Meter.new(@plan, id, if is_next { u32(@nodes.size + 1) } else { @positions[parent] })
    )
    id = parent
  }
}

inline fn Meters.charge_node(edit self, at: At, bill: Bill, serial: Int) {
  if @nodes[at].shelves is not none { @bring_back(at) }
  now = @now
  edit node = @nodes[at]
  node.set_aside += bill.set_aside
  if bill.sent > 0 { node.ceiling.spend(bill.sent, serial, now) }
  if bill.guaranteed > 0 and node.pays_for(bill.lender) {
    node.guarantee.spend(bill.guaranteed, serial, now)
  }
}

// Returns the whole bytes that its ceiling got back.
inline fn Meters.refund_node(edit self, at: At, credit: Credit) -> Int {
  if @nodes[at].shelves is not none { @bring_back(at) }
  now = @now
  edit node = @nodes[at]
  if node.pays_for(credit.lender) {
    _ = node.guarantee.refund(credit.bytes, credit.guarantee_serial, now)
  }

  node.ceiling.refund(credit.bytes, credit.ceiling_serial else return 0, now)
}

fn Meters.bring_back(edit self, at: At) {
  claim @nodes[at].shelves is none

  edit node = @nodes[at]
  (for_ceiling, for_guarantee) = node.shelves.take() else return
  @attic.bring_back(edit node.guarantee, for_guarantee, proof_only(2 * at + 1))
  @attic.bring_back(edit node.ceiling, for_ceiling, proof_only(2 * at))
  @recent.push_back((at, @now))
}

fn Meters.tidy_oldest(edit self) {
  (at, _) = @recent.pop_front() else return
  edit node = @nodes[at]
  if node.shelves is not none { panic("a recent node hasn't been put away") }
  @tidying_credit -= credit_per_node
  if @now - node.ceiling.updated < idle_time or node.set_aside > 0 {
    @recent.push_back((at, @now))
    return
  }

  for_ceiling = @attic.put_away(edit node.ceiling, @now, proof_only(2 * at))
  for_guarantee = @attic.put_away(edit node.guarantee, @now, proof_only(2 * at + 1))
  node.shelves = (for_ceiling, for_guarantee)
  @tidying_credit -= for_ceiling.size + for_guarantee.size
}

// Whether the attic has just what was packed of the node at this position.
spec fn Meter.is_kept_in(self, attic: Attic, at: Int) -> Bool {
  (for_ceiling, for_guarantee) =
    @shelves else return not @ceiling.is_packed() and not @guarantee.is_packed()
  attic.holds(2 * at, for_ceiling, @ceiling.packing())
    and attic.holds(2 * at + 1, for_guarantee, @guarantee.packing())
}
