// Orders the guaranteed requests of one branch's children, so that each child gets at least its
// share of the branch's bytes, however many siblings it has. This is worst-case fair queueing
// (WF2Q+, by Bennett and Zhang).
//
// Order is decided by *pace*, which is the time that a guarantee takes to pay for what has been
// granted. It moves with grants, and not with the clock. A child is *early* while its pace is ahead
// of the branch's. Of the rest, the next to go is the one whose request its guarantee would finish
// paying for first. So an early child can spend its savings only when no sibling is owed anything.
//
// An early child has used its guarantee ahead of time, while its siblings waited. If a new plan
// gave that guarantee to another child afresh, it would be used twice, at the siblings' cost. So
// what an early child gives up stays *booked*, and whoever gains it starts as far ahead.

import ./bucket { Positive }

pub type Nanos = i128

// It counts bytes from a starting point, so that rounding doesn't add up.
data Pace { rate: Positive, from: Nanos = 0, bytes: i128 = 0 }

fn Pace.after(self, more: Int) -> Nanos { @from + (@bytes + more) * 1_000_000_000 / @rate }

fn Pace.now(self) -> Nanos { @after(0) }

// How many of `most` more bytes would be paid for before `deadline`.
fn Pace.most_before(self, deadline: Nanos, most: Positive) -> Int {
  claim 0 <= result <= most
  claim result == 0 or @after(result) < deadline
  claim result == most or @after(result + 1) >= deadline

  if @after(most) < deadline { return most }
  if @after(1) >= deadline { return 0 }

  // A refund can leave the count negative, and `after` then rounds the other way.
  time = deadline - @from
  limit = if time > 0 { time * @rate - 1 } else { (time - 1) * @rate }
  Int(limit.floor_div(1_000_000_000) - @bytes)
}

fn Pace.set_rate(edit self, rate: Positive) {
  if rate != @rate { self = Pace { rate, from: @now() } }
}

fn Pace.skip_to(edit self, time: Nanos) {
  if time > @now() { self = Pace { rate: @rate, from: time } }
}

// What a branch remembers of its guaranteed grants.
pub type Shares {
  pace: Pace,
  grants: Int = 0,
  // The branch's pace never goes back. Instead it skips this many bytes of the next grants.
  refunded: Int = 0,
  largest_grant: Int = 0,
  // Guarantees that early children have given up, and the pace at which they're free on average.
  booked: Int = 0,
  booked_until: Nanos = 0,
}

// What a child remembers of its own.
pub type Share {
  pace: Pace,
  // It's none if the child has no guaranteed request on offer.
  deadline: Nanos? = none,
  // A deadline never moves before one that it had at a grant. Otherwise many children could fall
  // behind with large requests, swap them for small ones, and all be overdue at once.
  earliest_deadline: Nanos = 0,
  // The branch's `grants` when this was last brought up to date.
  seen: Int = 0,
}

// Where a guaranteed request stands. `start` is the child's pace, if that's early.
pub data Standing { start: Nanos?, deadline: Nanos }

// The children's guarantees add up to at most the branch's.
pub fn Shares.new(guarantee: Positive) -> Shares { Shares { pace: Pace { rate: guarantee } } }

pub fn Share.new(guarantee: Positive) -> Share { Share { pace: Pace { rate: guarantee } } }

// A child whose `start` is no later than this isn't early any more.
pub fn Shares.now(self) -> Nanos { @pace.now() }

// Puts the child's guaranteed request on offer, in place of any other.
pub fn Share.offer(edit self, branch: Shares, bytes: Positive) -> Standing {
  @catch_up(branch)
  deadline = max(@pace.after(bytes), @earliest_deadline)
  @deadline = deadline
  start = @pace.now()
  Standing { start: if start > branch.now() { start } else { none }, deadline }
}

// How many of `most` bytes the child could offer, and go before a sibling's older request.
pub fn Share.most_ahead_of(self, rival: Standing, branch: Shares, most: Positive) -> Int {
  var child = copy self
  child.catch_up(branch)
  (start, rival_start) = (max(child.pace.now(), branch.now()), rival.start else branch.now())
  if start < rival_start { return most }
  if start > rival_start or child.earliest_deadline >= rival.deadline { return 0 }
  child.pace.most_before(rival.deadline, most)
}

pub fn Share.is_on_offer(self) -> Bool { @deadline is not none }

// Says that the child's guaranteed request isn't on offer any more.
pub fn Share.retract(edit self, branch: Shares) {
  @catch_up(branch)
  @deadline = none
}

// Counts a grant to the child that was next, which then has to offer again or retract.
pub fn Shares.grant(edit self, edit child: Share, bytes: Positive) {
  @pace.skip_to(child.pace.now())
  reused = min(@refunded, bytes)
  @refunded -= reused
  @pace.bytes += bytes - reused
  @largest_grant = max(@largest_grant, bytes)
  child.pace.bytes += bytes
  @grants += 1
}

// The most that `refund` may be given. Nobody else's turn comes nearer while refunded bytes are
// granted again, so they're limited. This leaves room for a whole refund on top of bytes that are
// too few to grant yet.
pub fn Shares.refundable(self) -> Int { 2 * @largest_grant - @refunded }

// Stops counting bytes that a child didn't send. It then has to offer again or retract.
pub fn Shares.refund(edit self, edit child: Share, bytes: Positive) {
  require bytes <= @refundable()

  child.catch_up(self)
  child.pace.bytes -= bytes
  @refunded += bytes
}

pub fn Shares.set_guarantee(edit self, guarantee: Positive) { @pace.set_rate(guarantee) }

pub fn Shares.is_booked(self) -> Bool { @booked > 0 and @booked_until > @now() }

// Lowers a child's guarantee, to 0 if it's being removed. If it's on offer, it then has to offer
// again.
pub fn Shares.lower(edit self, edit child: Share, guarantee: Int) {
  child.catch_up(self)
  (now, start, given_up) = (@now(), child.pace.now(), child.pace.rate - guarantee)
  if guarantee > 0 { child.pace.set_rate(guarantee) }
  if start <= now { return }
  if not @is_booked() { @booked = 0 }
  ahead = (@booked_until - now) * @booked + (start - now) * given_up
  @booked += given_up
  @booked_until = now + ahead / @booked
}

// Raises a child's guarantee from `was`, which is 0 if it's new. If it's on offer, it then has to
// offer again.
pub fn Shares.raise(edit self, edit child: Share, was: Int, guarantee: Positive) {
  child.catch_up(self)
  (now, start) = (@now(), child.pace.now())
  taken = min(guarantee - was, @booked)
  inherited = max(@booked_until - now, 0) * taken
  @booked -= taken

  // Apart from that, it's as many bytes ahead or behind as it was, and they now take less time.
  kept = now + ((start - now) * was + inherited) / guarantee
  fresh = now + (max(start - now, 0) * was + inherited) / guarantee

  // It can move before its earliest deadline only by giving up what it's owed.
  is_kept = child.deadline is some(deadline)
    and child.earliest_deadline <= fresh + (deadline - start) * was / guarantee
  child.pace = Pace { rate: guarantee, from: if is_kept { kept } else { fresh } }
  if not is_kept { child.earliest_deadline = 0 }
}

// Applies the grants since the child last changed, which saves visiting every child at each one. If
// it had nothing on offer then, it's owed nothing for them. So a lone sender that asks again before
// the next grant keeps what it's owed.
fn Share.catch_up(edit self, branch: Shares) {
  if @seen == branch.grants { return }
  @seen = branch.grants
  if @deadline is some(deadline) {
    @earliest_deadline = deadline
  } else {
    @pace.skip_to(branch.now())
  }
}
