// The *planner* puts new plans in order, and works out each one's changes from the last.

part of bandwidth

// Whoever gives a plan carries out all that are `pending`, so nobody waits for a caller that's slow
// or has been stopped.
type Planner { latest: Frozen<Plan>, pending: List<Frozen<Revision>> = [] }

// This is carried out by a cleanup, so that it's finished even if the caller is stopped partway.
unique type Change { version: Int } cleanup carry_out(version)

// Each step is safe to repeat, and several threads may be taking the same ones.
fn carry_out(version: Int) {
  while Limiter.next_change(planner, version) is some(next) {
    do_chores(Limiter.begin_change(scheduler, next))
    Limiter.await_plan(catalog, next.after.version)
    do_chores(Limiter.change(scheduler, next, Clock.monotonic_micros()))
    Limiter.publish(catalog, next.after)
    Limiter.end_change(planner, next.after.version)
  }
}

// Returns the version that this plan will have.
internal fn Part.revise(edit self, _key: Int, uplink: Uplink) -> Int fails BadPlan {
  edit plans = @as_planner()
  revision = Revision.new(plans.latest, uplink)
  if not revision.changed.is_empty() {
    plans.latest = revision.after
    plans.pending.push(Frozen.of(revision))
  }

  plans.latest.version
}

// The first change that has to be carried out before this version is in force.
internal fn Part.next_change(self, _key: Int, version: Int) -> Frozen<Revision>? {
  first = try @as_planner().pending.first()
  if first.after.version <= version { first } else { none }
}

internal fn Part.end_change(edit self, _key: Int, version: Int) {
  @as_planner().pending.retain(revision => revision.after.version > version)
}

inline fn Part.as_planner(self) -> edit Planner {
  if edit @role is :planner(found) { found } else { panic("that's not the planner's key") }
}
