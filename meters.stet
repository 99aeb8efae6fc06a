// The buckets of every node in the tree. A show's bytes are charged to each node from it up to the
// root, which is its *path*.

part levels

import ./attic { Attic, Shelf }
import ./bucket { Bucket, Micros, Positive, Tokens, tokens, tokens_per_byte }
import ./plan { Limits, NodeId, Plan, root }
import ./revision { Revision }

// A node is put away once it has gone this many microseconds without a grant.
pub const idle_time = 5000

// That's paid for by grants, at one credit for each byte that's packed.
const credit_per_grant = 32
const credit_per_node = 256
const most_credit = 8192

pub const no_grant = -1

// A node's position in the list of meters, which isn't the same as its id in the plan.
pub type At = Size

pub type Meter {
  pub readonly id: u32,
  pub readonly parent: u32?,
  pub readonly height: u32,
  pub readonly ceiling: Bucket,
  pub readonly guarantee: Bucket,
  // Where its buckets' low points are, while it's idle. Otherwise it's in `recent`.
  pub readonly shelves: (Shelf, Shelf)?,
  // The bytes of the open loans that pass through it.
  pub readonly set_aside: Int = 0,
  // The serial of the change that gave it its limits. Earlier grants give nothing back to it.
  changed: Int,
  // The serial of a show's latest grant or loan.
  pub readonly last_grant: Int = no_grant,
}

// What each node on a path is charged. Its ceiling pays for `sent`, and if it's at least as high as
// `guarantor`, its guarantee pays for `guaranteed`. `set_aside` is negative when a loan closes.
pub data Bill { sent: Int = 0, set_aside: Int = 0, guaranteed: Int = 0, guarantor: Size = 0 }

// What each node on a path gets back, with the serials under which its two buckets paid. If the
// ceilings never did, they get nothing.
pub data Credit { bytes: Positive, guarantor: Size, ceiling_serial: Int?, guarantee_serial: Int }

// Most of a large network is idle at any time, so a node is made when it's first needed. They're
// kept in a list because each thread that allocates holds on to memory of its own.
pub type Meters {
  pub readonly plan: Frozen<Plan>,
  // The root is first.
  pub readonly nodes: List<Meter>,
  // Where each node of the plan is, or 0 if it isn't there yet.
  positions: List<u32>,
  // What each node that isn't there yet will start with. It's empty until the plan changes.
  levels: List<Level> = [],
  // The nodes that haven't been put away, and when each was last looked at.
  recent: Deque<(At, Micros)> = Deque(),
  attic: Attic,
  tidying_credit: Int = 0,
  pub readonly now: Micros = 0,
}
  claim @positions.size == @plan.size() and not @nodes.is_empty() and @nodes[0].id == root
  claim every id, at in @positions { at < @nodes.size and (at == 0 or @nodes[at].id == id) }
  claim every at, node in @nodes { node.id < @positions.size and @positions[node.id] == at }
  claim every node in @nodes { node.follows(@plan, @positions) }
  claim every at, node in @nodes { node.is_kept_in(@attic, at) }
  claim every node in @nodes {
    node.ceiling.updated <= @now and node.guarantee.updated <= @now
  }
  claim @levels.size <= @positions.size and every level in @levels { level.time <= @now }
  // No ceiling is ever overdrawn, even if every loan is used.
  claim every node in @nodes { node.reading(@now).has_room(0) }
  claim every id, level in @levels {
    id == root or @positions[id] != 0 or level.fits(@plan.limits_of(id))
  }

pub fn Meters.new(plan: Frozen<Plan>) -> Meters {
  claim identical(result.plan, plan) and result.now == 0
  claim every id in 0..plan.size() { result.reading(id).set_aside == 0 }

  Meters {
    plan,
    nodes: [Meter.new(plan, root, none, Level {})],
    positions: List.filled(plan.size(), u32(0)),
    attic: Attic.new(),
  }
}

// Time never goes back.
pub inline fn Meters.advance(edit self, now: Micros) {
  claim @now == max(old @now, now) and identical(@plan, old @plan)
  claim every id in 0..@plan.size() { @reading(id).set_aside == (old self).reading(id).set_aside }
  claim every id in 0..@plan.size() {
    every since: Int {
      @owed(id, since)
        >= (old self).owed(id, since) - @plan.limits_of(id).ceiling * (@now - old @now)
    }
  }

  @now = max(@now, now)
}

// Finds a show's meter, and first makes any on its path that are missing.
pub inline fn Meters.locate(edit self, show: NodeId) -> At {
  claim @reads_as(old self) and @nodes[result].id == show
  claim adds_up_to(old @positions, @positions, show)

  if @positions[show] == 0 { @add_path(show) }
  @positions[show]
}

// Whether every ceiling on the path has room for `bytes`, beside what it has set aside.
pub inline fn Meters.has_room(self, show: NodeId, bytes: Positive) -> Bool {
  claim result == @path_has_room(show, bytes)

  var at = @position(show)
  loop {
    invariant @has_reached(show, at)
    invariant every id in 0..@plan.size() {
      if id > @nodes[at].id and @plan.is_within(show, id) { @reading(id).has_room(bytes) }
    }

    node = @nodes[at]
    if not node.has_room(bytes, @now) { return false }
    at = node.parent else return true
  }
}

pub inline fn Meters.charge(edit self, show: NodeId, bill: Bill, serial: Int) {
  proved require bill.sent >= 0 and bill.guaranteed >= 0
  proved require bill.sent + bill.set_aside <= 0 or @path_has_room(show, bill.sent + bill.set_aside)
  claim @is_path_charged(old self, show, bill, serial)

  var at = @position(show)
  loop {
    invariant @now == old @now and identical(@plan, old @plan)
    invariant at < @nodes.size and @has_reached(show, at)
    invariant every id in 0..@plan.size() {
      if id > @nodes[at].id and @plan.is_within(show, id) {
        @is_charged(old self, id, bill, serial)
      } else {
        @is_unchanged(old self, id)
      }
    }

    @charge_node(at, bill, serial)
    at = @nodes[at].parent else return
  }
}

// Returns the bytes that every ceiling above the show got back.
pub fn Meters.refund(edit self, show: NodeId, credit: Credit) -> Int {
  claim @now == old @now and identical(@plan, old @plan)
  claim every id in 0..@plan.size() {
    if @plan.is_within(show, id) {
      @is_credited(old self, id, credit)
    } else {
      @is_unchanged(old self, id)
    }
  }

  var at = @position(show), regained: Int = credit.bytes
  loop {
    invariant @now == old @now and identical(@plan, old @plan)
    invariant at < @nodes.size and @has_reached(show, at)
    invariant every id in 0..@plan.size() {
      if id > @nodes[at].id and @plan.is_within(show, id) {
        @is_credited(old self, id, credit)
      } else {
        @is_unchanged(old self, id)
      }
    }

    returned = @refund_node(at, credit)
    if @nodes[at].id != show { regained = min(regained, returned) }
    at = @nodes[at].parent else return regained
  }
}

// Keeps a node's buckets from forgetting what its old grants could give back.
pub inline fn Meters.thin_out(edit self, at: At) {
  claim @now == old @now and identical(@plan, old @plan)
  claim every id in 0..@plan.size() {
    @reading(id) == (old self).reading(id)
      and every since: Int { @owed(id, since) >= (old self).owed(id, since) }
  }

  edit node = @nodes[at]
  node.ceiling.thin_out()
  node.guarantee.thin_out()
}

// Call this after each grant, to put idle nodes away. The credit limits the time that this takes,
// even if each is brought back at once.
pub inline fn Meters.tidy(edit self) {
  claim @reads_as(old self)

  // Most grants then leave it unwritten, so it needn't move between cores.
  if @tidying_credit < most_credit {
    @tidying_credit = min(@tidying_credit + credit_per_grant, most_credit)
  }

  while @tidying_credit > 0 and @recent.first() is some((_, since)) and @now - since >= idle_time {
    @tidy_oldest()
  }
}

pub inline fn Meter.has_room(self, bytes: Positive, now: Micros) -> Bool {
  require now >= @ceiling.updated, @set_aside >= 0
  claim never panics

  // No burst has room for more than an Int holds.
  bytes.checked_add(@set_aside) is some(both) and @ceiling.has(both, now)
}

// The whole bytes that its ceiling has, beside what it has set aside.
pub inline fn Meter.room(self, now: Micros) -> Int { Int(@ceiling.room(now) - @set_aside) }

// Nodes below the guarantor keep their guarantees. Those above it pay even if that overdraws them,
// since what their children were promised comes out of their own share.
inline fn Meter.pays_for(self, guarantor: Size) -> Bool {
  @height >= guarantor and @parent is not none
}

fn Meter.new(plan: Frozen<Plan>, id: NodeId, parent: u32?, level: Level) -> Meter {
  limits = plan.limits_of(id)
  Meter {
    id: u32(id),
    parent,
    height: u32(plan.height(id)),
    ceiling: Bucket.new(limits.ceiling, limits.burst, level.ceiling_debt, level.time),
    guarantee: Bucket.new(limits.guarantee, limits.burst, level.guarantee_debt, level.time),
    shelves: (Shelf.empty(), Shelf.empty()),
    changed: level.changed,
  }
}

inline fn Meters.position(self, show: NodeId) -> At {
  require @positions[show] != 0 or show == root

  @positions[show]
}

fn Meters.add_path(edit self, show: NodeId) {
  require show < @positions.size
  claim @reads_as(old self) and @nodes[@positions[show]].id == show
  claim adds_up_to(old @positions, @positions, show)

  var id = show
  while @plan.parent(id) is some(parent) and @positions[id] == 0 {
    invariant @positions.size == @plan.size() and id <= show < @plan.size()
    invariant id == show or @positions[show] != 0
    invariant every other, at in @positions {
      at < @nodes.size and (at == 0 or @nodes[at].id == other)
    }

    invariant every at, node in @nodes { node.id < @positions.size and @positions[node.id] == at }
    invariant adds_up_to(old @positions, @positions, show)
    invariant every at in old @nodes.size..@nodes.size {
      (old @positions)[@nodes[at].id] == 0 and @nodes[at].is_new(level_in(@levels, @nodes[at].id))
    }

    invariant every node in @nodes {
      node.follows(@plan, @positions)
        or (node.has_limits_in(@plan)
          and @plan.parent(node.id) == id
          and id != root
          and @positions[id] == 0
          and node.parent is some(parent)
          and parent == @nodes.size)
    }

    @positions[id] = u32(@nodes.size)
    is_next = parent != root and @positions[parent] == 0
    above = if is_next { u32(@nodes.size + 1) } else { @positions[parent] }
    @nodes.push(Meter.new(@plan, id, above, @levels.get(id) else Level {}))
    id = parent
  }
}

inline fn Meters.charge_node(edit self, at: At, bill: Bill, serial: Int) {
  proved require at < @nodes.size and bill.sent >= 0 and bill.guaranteed >= 0
  proved require @reading(@nodes[at].id).has_room(bill.sent + bill.set_aside)
  claim @is_as_before_but(old self, at) and @is_charged(old self, @nodes[at].id, bill, serial)

  if @nodes[at].shelves is not none { @bring_back(at) }
  now = @now
  edit node = @nodes[at]
  if bill.guaranteed > 0 and node.height == 0 { node.last_grant = serial }
  if bill.set_aside != 0 { node.set_aside += bill.set_aside }
  if bill.sent > 0 { node.ceiling.spend(bill.sent, serial, now) }
  if bill.guaranteed > 0 and node.pays_for(bill.guarantor) {
    node.guarantee.spend(bill.guaranteed, serial, now)
  }
}

// Returns the whole bytes that its ceiling got back.
inline fn Meters.refund_node(edit self, at: At, credit: Credit) -> Int {
  claim @is_as_before_but(old self, at) and @is_credited(old self, @nodes[at].id, credit)

  if @nodes[at].shelves is not none { @bring_back(at) }
  now = @now
  edit node = @nodes[at]
  if node.pays_for(credit.guarantor) and credit.guarantee_serial >= node.changed {
    _ = node.guarantee.refund(credit.bytes, credit.guarantee_serial, now)
  }

  serial = credit.ceiling_serial else return 0
  if serial >= node.changed { node.ceiling.refund(credit.bytes, serial, now) } else { 0 }
}

fn Meters.bring_back(edit self, at: At) {
  claim @nodes[at].shelves is none and @is_as_before_but(old self, at) and @reads_as(old self)

  edit node = @nodes[at]
  (for_ceiling, for_guarantee) = node.shelves.take() else return
  @attic.bring_back(edit node.guarantee, for_guarantee, proof_only(2 * at + 1))
  @attic.bring_back(edit node.ceiling, for_ceiling, proof_only(2 * at))
  @recent.push_back((at, @now))
}

fn Meters.tidy_oldest(edit self) {
  claim @reads_as(old self)

  (at, _) = @recent.pop_front() else return
  edit node = @nodes[at]
  if node.shelves is not none { panic("a recent node hasn't been put away") }
  @tidying_credit -= credit_per_node
  if @now - node.ceiling.updated < idle_time or node.set_aside > 0 {
    @recent.push_back((at, @now))
    return
  }

  for_ceiling = @attic.put_away(edit node.ceiling, @now, proof_only(2 * at))
  for_guarantee = @attic.put_away(edit node.guarantee, @now, proof_only(2 * at + 1))
  node.shelves = (for_ceiling, for_guarantee)
  @tidying_credit -= for_ceiling.size + for_guarantee.size
}

// Whether the attic has just what was packed of the node at this position.
spec fn Meter.is_kept_in(self, attic: Attic, at: Int) -> Bool {
  (for_ceiling, for_guarantee) =
    @shelves else return not @ceiling.is_packed() and not @guarantee.is_packed()
  attic.holds(2 * at, for_ceiling, @ceiling.packing())
    and attic.holds(2 * at + 1, for_guarantee, @guarantee.packing())
}

// What a node's buckets read at some time. The debts are in tokens, and the rest in bytes.
pub spec data Reading { burst: Int, debt: Int, set_aside: Int, guarantee_debt: Int }

pub spec fn Reading.has_room(self, bytes: Int) -> Bool {
  @debt + (@set_aside + bytes) * tokens_per_byte <= @burst * tokens_per_byte
}

pub spec fn Meters.reading(self, id: NodeId) -> Reading {
  if @find(id) is some(node) { return node.reading(@now) }
  if id >= @plan.size() {
    return Reading { burst: 0, debt: 0, set_aside: 0, guarantee_debt: 0 }
  }

  level_in(@levels, id).reading(@plan.limits_of(id), @now)
}

// How much of a ceiling's debt no refund of a grant from before the serial `since` can take away.
pub spec fn Meters.owed(self, id: NodeId, since: Int) -> Int {
  if @find(id) is some(node) {
    if since <= node.changed { node.ceiling.debt_by(@now) } else { node.ceiling.owed(since, @now) }
  } else {
    if since <= level_in(@levels, id).changed { @reading(id).debt } else { 0 }
  }
}

pub spec fn Meters.is_unchanged(self, before: Meters, id: NodeId) -> Bool {
  @reading(id) == before.reading(id)
    and every since: Int { @owed(id, since) == before.owed(id, since) }
}

pub spec fn Meters.path_has_room(self, show: NodeId, bytes: Int) -> Bool {
  every id in 0..@plan.size() {
    if @plan.is_within(show, id) { @reading(id).has_room(bytes) }
  }
}

pub spec fn Meters.reads_as(self, before: Meters) -> Bool {
  @now == before.now
    and identical(@plan, before.plan)
    and every id in 0..@plan.size() { @is_unchanged(before, id) }
}

// Whether each node on the show's path has paid the bill, and no other has changed.
pub spec fn Meters.is_path_charged(
  self,
  before: Meters,
  show: NodeId,
  bill: Bill,
  serial: Int,
) -> Bool {
  @now == before.now and identical(@plan, before.plan) and every id in 0..@plan.size() {
    if @plan.is_within(show, id) {
      @is_charged(before, id, bill, serial)
    } else {
      @is_unchanged(before, id)
    }
  }
}

pub spec fn Meters.is_charged(self, before: Meters, id: NodeId, bill: Bill, serial: Int) -> Bool {
  was = before.reading(id)
  pays = 0 < id < @plan.size() and @plan.height(id) >= bill.guarantor
  @reading(id) == Reading {
    burst: was.burst,
    debt: was.debt + bill.sent * tokens_per_byte,
    set_aside: was.set_aside + bill.set_aside,
    guarantee_debt: was.guarantee_debt + if pays { bill.guaranteed * tokens_per_byte } else { 0 },
  }
    and every since: Int {
      since > serial or @owed(id, since) >= before.owed(id, since) + bill.sent * tokens_per_byte
    }
}

// Neither bucket gets back more than the credit, and one that didn't pay gets nothing.
pub spec fn Meters.is_credited(self, before: Meters, id: NodeId, credit: Credit) -> Bool {
  (was, is_now, most) = (before.reading(id), @reading(id), credit.bytes * tokens_per_byte)
  pays = 0 < id < @plan.size() and @plan.height(id) >= credit.guarantor
  is_now.burst == was.burst
    and is_now.set_aside == was.set_aside
    and 0 <= was.debt - is_now.debt <= (if credit.ceiling_serial is none { 0 } else { most })
    and 0 <= was.guarantee_debt - is_now.guarantee_debt <= (if pays { most } else { 0 })
    and every since: Int {
      is_later = credit.ceiling_serial is some(serial) and serial >= since
      @owed(id, since) >= before.owed(id, since) - if is_later { most } else { 0 }
    }
}

spec fn Meters.find(self, id: NodeId) -> Meter? {
  node = try @nodes.get(try @positions.get(id))
  if node.id == id { node } else { none }
}

// Whether a walk up from `show` can be at this position. Ids fall on the way.
pub spec fn Meters.has_reached(self, show: NodeId, at: At) -> Bool {
  at < @nodes.size and every id in 0..=@nodes[at].id {
    @plan.is_within(show, id) == @plan.is_within(@nodes[at].id, id)
  }
}

// Whether the only new meters are for ids up to `last`.
spec fn adds_up_to(before: [u32], after: [u32], last: NodeId) -> Bool {
  after.size == before.size
    and every id, at in before { after[id] == at or (at == 0 and id <= last) }
}

spec fn Meters.is_as_before_but(self, before: Meters, at: At) -> Bool {
  @now == before.now
    and identical(@plan, before.plan)
    and @positions == before.positions
    and @levels == before.levels
    and at < @nodes.size == before.nodes.size
    and @nodes[at].id == before.nodes[at].id
    and every other in 0..@nodes.size {
      other == at or identical(@nodes[other], before.nodes[other])
    }
}

spec fn Meter.reading(self, now: Micros) -> Reading {
  Reading {
    burst: @ceiling.burst,
    debt: @ceiling.debt_by(now),
    set_aside: @set_aside,
    guarantee_debt: @guarantee.debt_by(now),
  }
}

spec fn Meter.is_new(self, level: Level) -> Bool {
  @set_aside == 0
    and @changed == level.changed
    and @ceiling.is_new(level.ceiling_debt, level.time)
    and @guarantee.is_new(level.guarantee_debt, level.time)
    and @shelves is some((first, second))
    and first.is_empty()
    and second.is_empty()
}

spec fn Meter.has_limits_in(self, plan: Frozen<Plan>) -> Bool {
  if @id >= plan.size() { return false }
  limits = plan.limits_of(@id)
  @height == plan.height(@id)
    and @ceiling.rate == limits.ceiling
    and @guarantee.rate == limits.guarantee
    and @ceiling.burst == limits.burst
    and @guarantee.burst == limits.burst
}

// Whether it has its limits and its parent as the plan gives them.
spec fn Meter.follows(self, plan: Frozen<Plan>, positions: [u32]) -> Bool {
  if not @has_limits_in(plan) { return false }
  parent = plan.parent(@id) else return @parent is none
  @parent is some(at) and positions.get(parent) == at and (at != 0 or parent == root)
}

// What's owed and what's set aside fit in a node's burst together.
pub proof fn within_burst(meters: Meters, id: NodeId, since: Int) {
  require id < meters.plan.size()
  claim meters.owed(id, since) >= 0
  claim meters.owed(id, since) + meters.reading(id).set_aside * tokens_per_byte
    <= meters.plan.limits_of(id).burst * tokens_per_byte
}
