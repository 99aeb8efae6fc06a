// What one plan changes of the last. It's worked out before the scheduler's lock is taken.

import ./plan { BadPlan, NodeId, Plan, Uplink, root }

pub type Revision {
  pub readonly before: Frozen<Plan>,
  pub readonly after: Frozen<Plan>,
  // The ids that have other limits or another node, in order.
  pub readonly changed: List<NodeId>,
}
  claim @before.size() <= @after.size() and stays(@before, @after, root)
  claim @after.allows_late_turns == @before.allows_late_turns and @after.version > @before.version
  claim every id in 0..@after.size() { is_in_place(@before, @after, id) }
  claim every id in 0..@after.size() { @changed.has(id) == differs(@before, @after, id) }
  claim every at, id in @changed {
    id < @after.size() and every earlier in 0..at { @changed[earlier] < id }
  }

pub fn Revision.new(before: Frozen<Plan>, uplink: Uplink) -> Revision fails BadPlan {
  after = before.successor(uplink)
  if after.size() < before.size() or not stays(before, after, root) { panic("ids are never lost") }
  var changed = List<NodeId>()
  for id in 0..after.size() {
    if not is_in_place(before, after, id) { panic("a node that stays has the same path") }
    if differs(before, after, id) { changed.push(id) }
  }

  Revision { before, after, changed }
}

// Whether this id is the same node's in both plans.
pub fn Revision.keeps(self, id: NodeId) -> Bool { stays(@before, @after, id) }

// The lowest node that stays, of those on the old path from `id` up to the root.
pub fn Revision.survivor(self, id: NodeId) -> NodeId {
  claim result == @lowest_kept(id)

  var at = id
  while not @keeps(at) { at = @before.parent(at) else return root }

  at
}

pub fn stays(before: Frozen<Plan>, after: Frozen<Plan>, id: NodeId) -> Bool {
  claim never panics

  id < before.size() and id < after.size() and before.born(id) == after.born(id)
}

fn differs(before: Frozen<Plan>, after: Frozen<Plan>, id: NodeId) -> Bool {
  claim never panics

  not stays(before, after, id) or before.limits_of(id) != after.limits_of(id)
}

// A node that stays has to have the same parent, which stays too. Any other has to be new.
fn is_in_place(before: Frozen<Plan>, after: Frozen<Plan>, id: NodeId) -> Bool {
  claim never panics

  if not stays(before, after, id) { return id >= after.size() or after.born(id) > before.version }
  after.height(id) == before.height(id)
    and after.parent(id) == before.parent(id)
    and stays(before, after, after.parent(id) else root)
}

// What `survivor` returns. What was never a node is still none.
pub spec fn Revision.lowest_kept(self, id: NodeId) -> NodeId {
  decreases id

  if id >= @before.size() { return @after.size() }
  if @keeps(id) { return id }
  parent = @before.parent(id) else return root
  @lowest_kept(parent)
}

// A node's survivor is under the same branches as it was, of those that stay, and under no new one.
pub proof fn keeps_paths(revision: Revision, id: NodeId, branch: NodeId) {
  require branch < revision.after.size()
  claim revision.after.is_within(revision.lowest_kept(id), branch)
    == (revision.keeps(branch) and revision.before.is_within(id, branch))
  decreases id

  if id < revision.before.size() and revision.before.parent(id) is some(parent) {
    keeps_paths(revision, parent, branch)
  }
}
