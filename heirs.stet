// Remembers where removed shows were, so that their grants can still be refunded. A show's *heir*
// is the lowest branch above it that's still there.
//
// A grant can be dropped without a word, so nothing says when a show can be forgotten. But a refund
// has to come back in full only for 500 more grants, so it's enough to keep those that sent last.

import ./meters { Meters, no_grant }
import ./plan { NodeId, Plan, Tenant, root }
import ./revision { Revision }

// This also covers a show whose loan was drawn on after every other desk's was made.
const shows_kept = 2048

data Heir { id: NodeId, last_grant: Int }

// A show that isn't listed has the root as its heir.
pub type Heirs { by_show: Map<Tenant, Heir> = Map() }

pub fn Heirs.new() -> Heirs { Heirs {} }

pub fn Heirs.of(self, show: Tenant) -> NodeId { @by_show.get(show)?.id else root }

// Call this while the meters still have the old plan.
pub fn Heirs.revise(edit self, revision: Revision, meters: Meters) {
  proved require @are_gone_from(revision.before)
  claim @are_gone_from(revision.after)
  claim every show: Tenant {
    was = if revision.before.has(show) { show.id } else { (old self).of(show) }
    @of(show) == root or @of(show) == revision.lowest_kept(was)
  }

  for _, edit heir in @by_show { heir.id = revision.survivor(heir.id) }
  for id in revision.changed {
    last_grant = meters.nodes[meters.look_up(id) else continue].last_grant
    heir = revision.survivor(id)
    if last_grant == no_grant or heir == id or heir == root { continue }
    @by_show[Tenant { id, born: revision.before.born(id) }] = Heir { id: heir, last_grant }
  }

  if @by_show.size > shows_kept {
    oldest = @by_show.map((_, heir) => heir.last_grant).sorted()[@by_show.size - shows_kept]
    @by_show.retain((_, heir) => heir.last_grant >= oldest)
  }
}

// Whether the listed shows were all removed before this plan.
pub spec fn Heirs.are_gone_from(self, plan: Frozen<Plan>) -> Bool {
  every show, _ in @by_show { show.born <= plan.version and not plan.has(show) }
}
