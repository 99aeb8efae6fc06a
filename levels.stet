// Carries what the buckets hold from one plan to the next.
//
// A node that has never been used has no meter, and a change doesn't give it one. Otherwise memory
// would grow with each change that reached other shows.

part of meters

// What a node's buckets were short of at some time. `changed` is as in a Meter.
data Level {
  ceiling_debt: Tokens = 0,
  guarantee_debt: Tokens = 0,
  time: Micros = 0,
  changed: Int = 0,
}

// Puts a new plan in force from now on.
pub fn Meters.change(edit self, revision: Revision, serial: Int) {
  proved require identical(@plan, revision.before)
  proved require every id in 0..@plan.size() { @reading(id).set_aside == 0 }
  claim identical(@plan, revision.after) and @now == old @now
  claim every id in 0..@plan.size() { @reading(id) == (old self).reading(id).after(revision, id) }
  claim every id in 0..@plan.size() {
    if revision.changed.has(id) {
      every since: Int { since > serial or @owed(id, since) == @reading(id).debt }
    } else {
      @is_unchanged(old self, id)
    }
  }

  @prepare(revision)
  spec ready = self
  @positions.grow_to(revision.after.size(), 0)
  @levels.grow_to(revision.after.size(), Level {})
  for n, id in revision.changed {
    invariant @nodes.size == ready.nodes.size and @levels.size == revision.after.size()
    invariant every at, node in @nodes {
      node.id == ready.nodes[at].id
        and if revision.changed[..n].has(node.id) {
          node.follows(revision.after, @positions)
            and node.is_afresh(serial, @now)
            and node.reading(@now) == ready.reading(node.id).after(revision, node.id)
        } else {
          identical(node, ready.nodes[at])
        }
    }

    invariant every other, level in @levels {
      if revision.changed[..n].has(other) and not has_meter(@positions, other) {
        level.is_after(ready.reading(other), revision, other, serial, @now)
      } else {
        level == level_in(ready.levels, other)
      }
    }

    at = @positions[id]
    if at == 0 and id != root {
      @levels[id] = level_after(revision, id, none, @levels[id], @now, serial)
    } else {
      level = level_after(revision, id, @nodes[at], @levels[id], @now, serial)
      parent = revision.after.parent(id).map(above => @positions[above])
      last_grant = if revision.keeps(id) { @nodes[at].last_grant } else { no_grant }
      @nodes[at] = Meter {
        ..Meter.new(revision.after, id, parent, level),
        shelves: none,
        last_grant,
      }
    }
  }

  @plan = revision.after
}

// Where a node's meter is, if it has one.
pub inline fn Meters.look_up(self, id: NodeId) -> At? {
  at = try @positions.get(id)
  if at == 0 and id != root { none } else { At(at) }
}

// A meter stays with its id, even if that goes to another node. So it has to give up its place in
// the attic, and its next parent needs a meter too.
fn Meters.prepare(edit self, revision: Revision) {
  claim @reads_as(old self)
  claim every id in revision.changed { is_ready(@positions, revision.after, id) }

  for id in reverse revision.changed {
    @bring_back(@look_up(id) else continue)
    if revision.after.parent(id) is some(parent) { _ = @locate(parent) }
  }
}

// A node that stays keeps its tokens, up to its new burst. A new one has none.
fn level_after(
  revision: Revision,
  id: NodeId,
  meter: Meter?,
  was: Level,
  now: Micros,
  serial: Int,
) -> Level {
  burst = revision.after.limits_of(id).burst
  if not revision.keeps(id) {
    return Level {
      ceiling_debt: tokens(burst),
      guarantee_debt: tokens(burst),
      time: now,
      changed: serial,
    }
  }

  node = meter else Meter.new(revision.before, id, none, was)
  Level {
    ceiling_debt: node.ceiling.debt_in(burst, now),
    guarantee_debt: node.guarantee.debt_in(burst, now),
    time: now,
    changed: serial,
  }
}

// What a node reads under a new plan. One that stays has the same tokens, up to its new burst, and
// a new one has none.
pub spec fn Reading.after(self, revision: Revision, id: NodeId) -> Reading {
  burst = if id < revision.after.size() { revision.after.limits_of(id).burst } else { 0 }
  full = burst * tokens_per_byte
  if not revision.keeps(id) {
    return Reading { burst, debt: full, set_aside: 0, guarantee_debt: full }
  }

  Reading {
    burst,
    debt: full - min(@burst * tokens_per_byte - @debt, full),
    set_aside: 0,
    guarantee_debt: full - min(@burst * tokens_per_byte - @guarantee_debt, full),
  }
}

spec fn level_in(levels: [Level], id: NodeId) -> Level { levels.get(id) else Level {} }

spec fn Level.reading(self, limits: Limits, now: Micros) -> Reading {
  Reading {
    burst: limits.burst,
    debt: max(@ceiling_debt - limits.ceiling * (now - @time), 0),
    set_aside: 0,
    guarantee_debt: max(@guarantee_debt - limits.guarantee * (now - @time), 0),
  }
}

spec fn Level.fits(self, limits: Limits) -> Bool { @ceiling_debt <= limits.burst * tokens_per_byte }

spec fn Level.is_after(
  self,
  was: Reading,
  revision: Revision,
  id: NodeId,
  serial: Int,
  now: Micros,
) -> Bool {
  next = was.after(revision, id)
  @time == now
    and @changed == serial
    and @ceiling_debt == next.debt
    and @guarantee_debt == next.guarantee_debt
}

spec fn Meter.is_afresh(self, serial: Int, now: Micros) -> Bool {
  @changed == serial
    and @shelves is none
    and @ceiling.is_new(@ceiling.debt, now)
    and @guarantee.is_new(@guarantee.debt, now)
}

spec fn has_meter(positions: [u32], id: NodeId) -> Bool {
  id == root or (positions.get(id) else 0) != 0
}

// Whether a node's parent in the next plan has a meter, if it has one itself.
spec fn is_ready(positions: [u32], after: Frozen<Plan>, id: NodeId) -> Bool {
  id >= after.size()
    or not has_meter(positions, id)
    or has_meter(positions, after.parent(id) else root)
}
