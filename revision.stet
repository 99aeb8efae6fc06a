// What one plan changes of the last. It's worked out before the scheduler's lock is taken.

import ./plan { BadPlan, NodeId, Plan, Uplink, root }

pub type Revision {
  pub readonly before: Frozen<Plan>,
  pub readonly after: Frozen<Plan>,
  // The ids that have other limits or another node, in order.
  pub readonly changed: List<NodeId>,
}

pub fn Revision.new(before: Frozen<Plan>, uplink: Uplink) -> Revision fails BadPlan {
  after = before.successor(uplink)
  var changed = List<NodeId>()
  for id in 0..after.size() {
    if not stays(before, after, id) or before.limits_of(id) != after.limits_of(id) {
      changed.push(id)
    }
  }

  Revision { before, after, changed }
}

// Whether this id is the same node's in both plans.
pub fn Revision.keeps(self, id: NodeId) -> Bool { stays(@before, @after, id) }

// The lowest node that stays, of those on the old path from `id` up to the root.
pub fn Revision.survivor(self, id: NodeId) -> NodeId {
  var at = id
  while not @keeps(at) { at = @before.parent(at) else return root }
  at
}

fn stays(before: Frozen<Plan>, after: Frozen<Plan>, id: NodeId) -> Bool {
  id < before.size() and id < after.size() and before.born(id) == after.born(id)
}
