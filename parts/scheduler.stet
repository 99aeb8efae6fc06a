// The *scheduler* decides every turn, under one lock. These operations check the caller's show and
// limiter, pass the call on to sleepers.stet, and return the chores that it leaves.

part of bandwidth

// What a sender that won't wait comes away with.
pub type Taken = granted(Charge) | nothing | removed

// With no loans, a grant that's made at once leaves no chores, so there's much less to hand back.
internal fn Part.grant_at_once(
  edit self,
  _key: Int,
  limiter: Notify,
  show: Tenant,
  bytes: Positive,
  now: Micros,
) -> Charge? {
  if limiter != @limiter { return none }
  edit sleepers = @as_scheduler()
  if sleepers.plan().refusal(show, bytes) is not none { return none }
  sleepers.grant_at_once(show.id, bytes, now)
}

internal fn Part.ask(
  edit self,
  _key: Int,
  limiter: Notify,
  seat: Seat?,
  show: Tenant,
  bytes: Positive,
  visit: Visit,
  now: Micros,
) -> (Step, Chores, Loan?)? uses tasks {
  if limiter != @limiter { return none }
  edit sleepers = @as_scheduler()
  if visit.repays is some(loan) { sleepers.repay(loan, now) }
  if sleepers.plan().refusal(show, bytes) is some(refusal) {
    return (:give_up(refusal), sleepers.take_chores(), none)
  }

  step = sleepers.ask(seat, show.id, bytes, now)
  lent = if visit.wants_loan and step is :send(_) {
    sleepers.lend(visit.desk, show.id, bytes)
  } else {
    none
  }

  (step, sleepers.take_chores(), lent)
}

internal fn Part.resume(edit self, _key: Int, ticket: Ticket, now: Micros) -> (Step, Chores) {
  edit sleepers = @as_scheduler()
  (sleepers.resume(ticket, now), sleepers.take_chores())
}

internal fn Part.leave(edit self, _key: Int, ticket: Ticket, now: Micros) -> Chores {
  edit sleepers = @as_scheduler()
  sleepers.leave(ticket, now)
  sleepers.take_chores()
}

internal fn Part.take_available(
  edit self,
  _key: Int,
  limiter: Notify,
  show: Tenant,
  most: Positive,
  now: Micros,
) -> (Taken, Chores)? {
  spec plan = (old self).as_scheduler().plan()
  claim if result is some((taken, _)) { (taken is :removed) == not plan.has(show) }
  claim if result is some((:granted(charge), _)) {
    charge.show == show.id and charge.bytes <= min(most, plan.largest_grant(show.id))
  }

  if limiter != @limiter { return none }
  edit sleepers = @as_scheduler()
  if not sleepers.plan().has(show) { return (:removed, sleepers.take_chores()) }
  granted = sleepers.take_available(show.id, min(most, sleepers.plan().largest_grant(show.id)), now)
  (if take granted is some(charge) { :granted(charge) } else { :nothing }, sleepers.take_chores())
}

internal fn Part.refund(
  edit self,
  _key: Int,
  limiter: Notify,
  take charge: Charge,
  unused: Positive,
  now: Micros,
) -> Chores? {
  if limiter != @limiter { return none }
  edit sleepers = @as_scheduler()
  sleepers.refund(charge, unused, now)
  sleepers.take_chores()
}

internal fn Part.repay(edit self, _key: Int, loan: Loan, now: Micros) -> Chores {
  edit sleepers = @as_scheduler()
  sleepers.repay(loan, now)
  sleepers.take_chores()
}

internal fn Part.begin_change(edit self, _key: Int, revision: Frozen<Revision>) -> Chores {
  Chores { bells: [], recalls: @as_scheduler().begin_change(revision.value) }
}

internal fn Part.change(edit self, _key: Int, revision: Frozen<Revision>, now: Micros) -> Chores {
  edit sleepers = @as_scheduler()
  sleepers.change(revision.value, now)
  sleepers.take_chores()
}

inline fn Part.as_scheduler(self) -> edit Sleepers {
  if edit @role is :scheduler(found) {
    found.value
  } else {
    panic("that's not the scheduler's key")
  }
}
