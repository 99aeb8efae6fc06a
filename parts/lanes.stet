// If late turns are allowed, each thread has a *desk*, where it can keep a loan and draw its grants
// from that. Its desks are in a *lane*, whose lock it shares with few other threads.

part of bandwidth

// If an ungated thread goes round several shows, it keeps their loans at this many more desks.
// It's a prime, so that shows whose ids are evenly spaced seldom share one.
const side_desks = 31

// Only one of a lane's threads can be ungated, and `habit` is that one's.
type Lane { desks: List<Desk> = [], habit: Habit }

// A grant comes from the thread's loan, or it has to go to the scheduler.
pub type Draw = drawn(Charge) | visit(Visit)

fn lane_of(id: DeskId) -> Int { id % lane_count }

inline fn main_desk(seat: Seat) -> DeskId { seat }

// These ids follow those of the main desks, and are in their thread's lane.
fn side_desk(seat: Seat, show: NodeId) -> DeskId {
  seat_count + show % side_desks * lane_count + seat
}

internal fn Part.draw(
  edit self,
  _key: Int,
  limiter: Notify,
  seat: Seat,
  show: Tenant,
  bytes: Positive,
  now: Micros,
) -> Draw {
  if limiter != @limiter { return :visit(Visit {}) }
  is_at_side = seat < ungated_seats and @as_lane().habit.goes_round(show.id)
  at = if is_at_side { side_desk(seat, show.id) } else { main_desk(seat) }
  edit own = @desk(at)
  if own.is_for_show_born(show.born) and take own.draw(show.id, bytes, now) is some(charge) {
    return :drawn(charge)
  }

  :visit(Visit { ..own.start_visit(show.id, now), desk: at })
}

// Returns the charge if it has to go to the scheduler instead.
internal fn Part.undraw(
  edit self,
  _key: Int,
  limiter: Notify,
  seat: Seat,
  take charge: Charge,
  unused: Positive,
) -> Charge? {
  if limiter != @limiter { return charge }
  passed_on = try @desk(main_desk(seat)).refund(charge, unused)
  if seat >= ungated_seats { return passed_on }
  side = side_desk(seat, passed_on.show)
  @desk(side).refund(passed_on, unused)
}

internal fn Part.accept(edit self, _key: Int, loan: Loan) { @desk(loan.desk).accept(loan) }

internal fn Part.hand_in(edit self, _key: Int, loan: Loan) -> Loan {
  @desk(loan.desk).hand_in(loan)
}

inline fn Part.desk(edit self, id: DeskId) -> edit Desk {
  edit desks = @as_lane().desks
  if desks.size <= id / lane_count { desks.grow_to(id / lane_count + 1, Desk.new()) }
  desks[id / lane_count]
}

inline fn Part.as_lane(self) -> edit Lane {
  if edit @role is :lane(found) { found } else { panic("that's not a lane's key") }
}
