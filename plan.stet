// The tree as an operator describes it, and the checks that it has to pass.

import json { Json }
import ./bucket { Positive }

// The root of the tree. Rates are in bytes a second, and bursts are in bytes.
pub data Uplink {
  rate: Int,
  burst: Int,
  children: List<Branch>,
  // Lets a turn come up to 100 µs late, which makes grants much cheaper while there's plenty to
  // spare. The clock must then never go backward.
  allows_late_turns: Bool = false,
}

// A publisher, or if it has no children, a show. It can count on `guarantee`, and borrows up to
// `ceiling`. `burst` is how much unused allowance it can save up.
pub data Branch {
  name: Text,
  guarantee: Int,
  ceiling: Int,
  burst: Int,
  children: List<Branch> = [],
}

Uplink is Json

pub table Problem   | message: Str {
  bad_name          | "its name is empty or has a slash"
  repeated_name     | "another branch has the same name"
  no_rate           | "its guarantee or rate is less than one byte a second"
  no_burst          | "its burst is less than one byte"
  low_ceiling       | "its ceiling is below its guarantee"
  promises_too_much | "its children's guarantees add up to more than it can count on"
  other_turns       | "its choice of late turns isn't the one that the limiter was made with"
}

// `path` is empty if the problem is with the uplink itself.
pub data BadPlan { path: Text, problem: Problem }

BadPlan is Shown {
  fn text(self) -> Text {
    "{if @path.is_empty() { "the uplink" } else { @path }}: {@problem.message}"
  }
}

// A node's position in its plan. It keeps this for as long as it stays, and it's then used again.
pub type NodeId = Size

pub const root: NodeId = 0

pub const root_height: Size = 0xffff_ffff

pub data Limits { guarantee: Positive, ceiling: Positive, burst: Positive }

// Tells a node from the others that have had its id. `born` is the version of its first plan.
pub data Tenant { id: NodeId, born: Int }

// A publisher's `largest_grant`, or the uplink's, is the most that it allows a publisher's show.
data Terms { limits: Limits, largest_grant: Positive }

// There's one of these for each of a large network's many shows, so it's kept small. `terms` is a
// position in the plan's, and the name begins where the one before it ends.
data Entry { parent: u32, terms: u32, height: u32, name_end: Size, born: Int }

// A tree that has passed the checks. The root is first, and parents come before their children. An
// id that's not in use is held by a *vacancy*, which is a show that has no name and can't be found.
pub type Plan {
  entries: List<Entry> = [],
  // Neighbors that have the same terms share them.
  terms: List<Terms> = [],
  names: List<u8> = [],
  // A hash table of every node but the root, by its parent and name. An empty slot holds 0.
  slots: List<u32>,
  pub readonly allows_late_turns: Bool,
  // How many plans came before it.
  pub readonly version: Int = 0,
}
  claim every id, entry in @entries {
    entry.terms < @terms.size and (id == root or entry.parent < id)
  }
  claim every entry in @entries { entry.born <= @version }

// It's frozen, so that finding shows and scheduling them can share it under different locks.
pub fn Plan.new(uplink: Uplink) -> Frozen<Plan> fails BadPlan {
  var families: List<(NodeId, [Branch])> = [(root, uplink.children)], size = 1, visited = 0
  while families.get(visited) is some((_, found)) {
    children: [Branch] = found
    for child in children {
      if not child.children.is_empty() { families.push((size, child.children)) }
      size += 1
    }

    visited += 1
  }

  var plan = Plan {
    slots: List.filled(size + size / 2 + 1, u32(0)),
    allows_late_turns: uplink.allows_late_turns,
  }

  plan.entries.reserve(size)
  plan.add(none, "", uplink.rate, uplink.rate, uplink.burst, uplink.children)
  for (parent, children) in families {
    for child in children {
      plan.add(parent, child.name, child.guarantee, child.ceiling, child.burst, child.children)
    }
  }

  Frozen.of(plan)
}

// The plan that follows this one. A branch that stays keeps its id, and a new one takes the first
// that's free after its parent's.
pub fn Plan.successor(self, uplink: Uplink) -> Frozen<Plan> fails BadPlan {
  claim if succeeds {
    result.allows_late_turns == @allows_late_turns and result.version > @version
  }

  slot_count = Plan.new(uplink).slots.size
  if uplink.allows_late_turns != @allows_late_turns {
    fail BadPlan { path: "", problem: :other_turns }
  }

  var next = Plan {
    slots: List.filled(slot_count, u32(0)),
    allows_late_turns: @allows_late_turns,
    version: @version + 1,
  }

  var arrivals = Arrivals { staying: List.filled(@size(), none) }
  next.entries.reserve(@size())
  next.add(none, "", uplink.rate, uplink.rate, uplink.burst, uplink.children)
  next.entries[root].born = @born(root)
  arrivals.sort(self, root, true, uplink.children)
  while next.size() < @size() or not arrivals.new.is_empty() {
    id = next.size()
    stayer = arrivals.staying.get(id) else none
    if (stayer else arrivals.new.pop_front()) is some(Child { parent, branch }) {
      next.add(parent, branch.name, branch.guarantee, branch.ceiling, branch.burst, branch.children)
      if stayer is not none { next.entries[id].born = @born(id) }
      arrivals.sort(self, id, stayer is not none, branch.children)
    } else {
      next.push(root, "", vacant, 0)
      if @is_vacant(id) { next.entries[id].born = @born(id) }
    }
  }

  Frozen.of(next)
}

const vacant = Terms { limits: Limits { guarantee: 1, ceiling: 1, burst: 1 }, largest_grant: 1 }

type Child { parent: NodeId, branch: read Branch }

// The branches whose parents have been added to the next plan. Those that stay are at their ids.
type Arrivals { staying: List<Child?>, new: Deque<Child> = Deque() }

fn Arrivals.sort(edit self, before: Plan, parent: NodeId, has_stayed: Bool, children: [Branch]) {
  from children

  for branch in children {
    id = if has_stayed { before.slots[before.slot_for(parent, branch.name)] } else { root }
    if id != root and (before.height(id) == 0) == branch.children.is_empty() {
      @staying[id] = Child { parent, branch }
    } else {
      @new.push_back(Child { parent, branch })
    }
  }
}

pub fn Plan.size(self) -> Size { @entries.size }

pub fn Plan.born(self, id: NodeId) -> Int {
  require id < @size()
  claim never panics

  @entries[id].born
}

pub fn Plan.is_vacant(self, id: NodeId) -> Bool { id != root and @name_of(id).is_empty() }

// Whether a node of this plan or an earlier one is still here.
pub inline fn Plan.has(self, node: Tenant) -> Bool { @entries.get(node.id)?.born == node.born }

pub fn Plan.parent(self, id: NodeId) -> NodeId? {
  require id == root or id < @size()
  claim never panics

  if id == root { none } else { NodeId(@entries[id].parent) }
}

// Whether `branch` is on the path from `id` up to the root, counting both ends.
pub spec fn Plan.is_within(self, id: Int, branch: Int) -> Bool {
  claim if result { branch <= id }
  decreases id

  id == branch or (root < id < @entries.size and @is_within(@entries[id].parent, branch))
}

// It's 0 for a show, and a publisher's is one less than its parent's. So heights rise along a path,
// and don't depend on the rest of the tree.
pub fn Plan.height(self, id: NodeId) -> Size {
  require id < @size()
  claim never panics

  @entries[id].height
}

pub fn Plan.limits_of(self, id: NodeId) -> Limits {
  require id < @size()
  claim never panics

  @terms[@entries[id].terms].limits
}

pub inline fn Plan.largest_grant(self, id: NodeId) -> Positive {
  @terms[@entries[id].terms].largest_grant
}

// A request that's larger than a burst on its path would break that ceiling. One that passes
// through a publisher needs room at several branches at once, so it may take only half of each.
// With more, any small grant could take its room at one of them while it waited for the next.
fn Plan.largest_grant_under(self, parent: NodeId?, burst: Positive, is_show: Bool) -> Positive {
  above = parent else return burst.ceil_div(2)
  if not is_show { return min(burst.ceil_div(2), @largest_grant(above)) }
  min(burst, if above == root { @limits_of(root).burst } else { @largest_grant(above) })
}

// Why a request can never be granted under a plan. `too_large` has the show's largest grant.
pub type Refusal = removed | too_large(Positive)

pub inline fn Plan.refusal(self, show: Tenant, bytes: Size) -> Refusal? {
  if not @has(show) { return :removed }
  largest = @largest_grant(show.id)
  if bytes > largest { :too_large(largest) } else { none }
}

// Finds a show by a path such as "acme/daily".
pub fn Plan.find_show(self, path: Str) -> NodeId? {
  var id = root
  for name in path.split('/') {
    id = @slots[@slot_for(id, name)]
    if id == root { return none }
  }

  if @height(id) == 0 { id } else { none }
}

// The slot that has this child, or else the empty one where it would go.
fn Plan.slot_for(self, parent: NodeId, name: Str) -> Size {
  var hash = u64(parent) *% hash_multiplier
  for byte in name.bytes { hash = (hash.rotate_left(5) ^ u64(byte)) *% hash_multiplier }
  var slot = Size(hash.mul_high(u64(@slots.size)))
  loop {
    id = @slots[slot]
    if id == root or (@entries[id].parent == parent and @name_of(id) == name.bytes) { return slot }
    slot = if slot + 1 == @slots.size { 0 } else { slot + 1 }
  }
}

const hash_multiplier: u64 = 0x9e37_79b9_7f4a_7c15

fn Plan.name_of(self, id: NodeId) -> [u8] {
  require id != root

  @names[@entries[id - 1].name_end..@entries[id].name_end]
}

fn Plan.add(
  edit self,
  parent: NodeId?,
  name: Str,
  guarantee: Int,
  ceiling: Int,
  burst: Int,
  children: [Branch],
) fails BadPlan {
  require if parent is some(above) { above < @entries.size } else { @entries.is_empty() }

  found = @naming_problem(parent, name) else limits_problem(guarantee, ceiling, burst, children)
  if found is some(problem) { fail BadPlan { path: @path_of(parent, name), problem } }

  if parent is some(above) { @slots[@slot_for(above, name)] = u32(@entries.size) }
  height = if parent is some(above) {
    if children.is_empty() { 0 } else { @height(above) - 1 }
  } else {
    root_height
  }

  limits = Limits { guarantee, ceiling, burst }
  largest_grant = @largest_grant_under(parent, burst, is_show: height == 0)
  @push(parent else root, name, Terms { limits, largest_grant }, height)
}

fn Plan.push(edit self, parent: NodeId, name: Str, terms: Terms, height: Size) {
  require parent < @entries.size or @entries.is_empty()

  if @terms.last() != terms { @terms.push(terms) }
  @names.extend(name)
  @entries.push(Entry {
    parent: u32(parent),
    terms: u32(@terms.size - 1),
    height: u32(height),
    name_end: @names.size,
    born: @version,
  })
}

fn Plan.naming_problem(self, parent: NodeId?, name: Str) -> Problem? {
  above = try parent
  if name.is_empty() or name.has('/') { return :bad_name }
  if @slots[@slot_for(above, name)] != root { :repeated_name } else { none }
}

fn limits_problem(guarantee: Int, ceiling: Int, burst: Int, children: [Branch]) -> Problem? {
  // With no guarantee at all, other shows' guaranteed requests could go ahead of this one forever.
  if guarantee < 1 { return :no_rate }
  if burst < 1 { return :no_burst }
  if ceiling < guarantee { return :low_ceiling }
  var promised = i128(0)
  for child in children { promised += child.guarantee }
  if promised > guarantee { :promises_too_much } else { none }
}

fn Plan.path_of(self, parent: NodeId?, name: Str) -> Text {
  var names: List<Text> = [name], id = parent else root
  while @parent(id) is some(above) {
    names.push(@name_of(id).utf8_lossy())
    id = above
  }

  names.reversed().join("/")
}
