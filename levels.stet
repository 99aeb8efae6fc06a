// Carries what the buckets hold from one plan to the next.
//
// A node that has never been used has no meter, and a change doesn't give it one. Otherwise memory
// would grow with each change that reached other shows.

part of meters

// What a node's buckets were short of at some time. `changed` is as in a Meter.
data Level {
  ceiling_debt: Tokens = 0,
  guarantee_debt: Tokens = 0,
  time: Micros = 0,
  changed: Int = 0,
}

// Puts a new plan in force from now on. Nothing may be set aside.
pub fn Meters.change(edit self, revision: Revision, serial: Int) {
  for id in reverse revision.changed { @prepare(id, revision.after) }
  @positions.grow_to(revision.after.size(), 0)
  @levels.grow_to(revision.after.size(), Level {})
  for id in revision.changed {
    at = @positions[id]
    if at == 0 and id != root {
      @levels[id] = level_after(revision, id, none, @levels[id], @now, serial)
    } else {
      level = level_after(revision, id, @nodes[at], @levels[id], @now, serial)
      parent = revision.after.parent(id).map(above => @positions[above])
      last_grant = if revision.keeps(id) { @nodes[at].last_grant } else { no_grant }
      @nodes[at] = Meter {
        ..Meter.new(revision.after, id, parent, level),
        shelves: none,
        last_grant,
      }
    }
  }

  @plan = revision.after
}

// Where a node's meter is, if it has one.
pub inline fn Meters.look_up(self, id: NodeId) -> At? {
  at = try @positions.get(id)
  if at == 0 and id != root { none } else { At(at) }
}

// A meter stays with its id, even if that goes to another node. So it has to give up its place in
// the attic, and its next parent needs a meter too.
fn Meters.prepare(edit self, id: NodeId, after: Frozen<Plan>) {
  @bring_back(@look_up(id) else return)
  if after.parent(id) is some(parent) { _ = @locate(parent) }
}

// A node that stays keeps its tokens, up to its new burst. A new one has none.
fn level_after(
  revision: Revision,
  id: NodeId,
  meter: Meter?,
  was: Level,
  now: Micros,
  serial: Int,
) -> Level {
  burst = revision.after.limits_of(id).burst
  if not revision.keeps(id) {
    return Level {
      ceiling_debt: tokens(burst),
      guarantee_debt: tokens(burst),
      time: now,
      changed: serial,
    }
  }

  node = meter else Meter.new(revision.before, id, none, was)
  Level {
    ceiling_debt: node.ceiling.debt_in(burst, now),
    guarantee_debt: node.guarantee.debt_in(burst, now),
    time: now,
    changed: serial,
  }
}
