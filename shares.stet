// Orders the guaranteed requests of one branch's children, so that each child gets at least its
// share of the branch's bytes, however many siblings it has. This is worst-case fair queueing
// (WF2Q+, by Bennett and Zhang).
//
// Order is decided by *pace*, which is the time that a guarantee takes to pay for what has been
// granted. It moves with grants, and not with the clock. A child is *early* while its pace is ahead
// of the branch's. Of the rest, the next to go is the one whose request its guarantee would finish
// paying for first. So an early child can spend its savings only when no sibling is owed anything.
//
// An early child has used its guarantee ahead of time, while its siblings waited. If a new plan
// gave that guarantee to another child afresh, it would be used twice, at the siblings' cost. So
// what an early child gives up stays *booked*, and whoever gains it starts as far ahead.
//
// That mustn't hold up what the child was guaranteed before. So a raise adds a *tier*, which is one
// more pace. Every tier counts every byte, and the child goes by whichever suits it best, until a
// higher one has caught up. Putting the guarantee back just takes the tier away again.

import ./bucket { Positive }

// Keeps a long run of raises from using up memory.
const max_lower_tiers = 16

pub type Nanos = i128

// It counts bytes from a starting point, so that rounding doesn't add up.
data Pace { rate: Positive, from: Nanos = 0, bytes: i128 = 0 }

fn Pace.after(self, more: Int) -> Nanos { @from + (@bytes + more) * 1_000_000_000 / @rate }

fn Pace.now(self) -> Nanos { @after(0) }

// How many of `most` more bytes would be paid for before `deadline`.
fn Pace.most_before(self, deadline: Nanos, most: Positive) -> Int {
  claim 0 <= result <= most
  claim result == 0 or @after(result) < deadline
  claim result == most or @after(result + 1) >= deadline

  if @after(most) < deadline { return most }
  if @after(1) >= deadline { return 0 }

  // A refund can leave the count negative, and `after` then rounds the other way.
  time = deadline - @from
  limit = if time > 0 { time * @rate - 1 } else { (time - 1) * @rate }
  Int(limit.floor_div(1_000_000_000) - @bytes)
}

fn Pace.set_rate(edit self, rate: Positive) {
  if rate != @rate { self = Pace { rate, from: @now() } }
}

fn Pace.skip_to(edit self, time: Nanos) {
  if time > @now() { self = Pace { rate: @rate, from: time } }
}

// Guarantees that early children have given up, and the pace at which they're free on average.
data Booking { rate: Int = 0, until: Nanos = 0 }

// How far it's ahead of a pace, in billionths of a byte.
fn Booking.ahead_of(self, now: Nanos) -> i128 { max(@until - now, 0) * @rate }

fn Booking.add(edit self, more: Booking, now: Nanos) {
  if more.ahead_of(now) == 0 { return }
  rate = more.rate + if @until > now { @rate } else { 0 }
  self = Booking { rate, until: now + (@ahead_of(now) + more.ahead_of(now)) / rate }
}

fn Booking.split_off(edit self, most: Int) -> Booking {
  rate = min(most, @rate)
  @rate -= rate
  Booking { rate, until: @until }
}

// What a branch remembers of its guaranteed grants.
pub type Shares {
  pace: Pace,
  grants: Int = 0,
  // The branch's pace never goes back. Instead it skips this many bytes of the next grants.
  refunded: Int = 0,
  largest_grant: Int = 0,
  booked: Booking = Booking {},
}

// A child's grants, as one of its guarantees counts them.
data Tier {
  pace: Pace,
  // It's none if the child has no guaranteed request on offer.
  deadline: Nanos? = none,
  // A deadline never moves before one that it had at a grant. Otherwise many children could fall
  // behind with large requests, swap them for small ones, and all be overdue at once.
  earliest_deadline: Nanos = 0,
}

// `inherited` is what came with the raise from this tier to the next.
data LowerTier { tier: Tier, inherited: Booking }

// What a child remembers of its own.
pub type Share {
  top: Tier,
  // The lowest is first.
  lower: List<LowerTier> = [],
  // The branch's `grants` when this was last brought up to date.
  seen: Int = 0,
}

// Where a guaranteed request stands. `start` is the child's pace, if that's early.
pub data Standing { start: Nanos?, deadline: Nanos }

// The children's guarantees add up to at most the branch's.
pub fn Shares.new(guarantee: Positive) -> Shares { Shares { pace: Pace { rate: guarantee } } }

pub fn Share.new(guarantee: Positive) -> Share {
  Share { top: Tier { pace: Pace { rate: guarantee } } }
}

// A child whose `start` is no later than this isn't early any more.
pub fn Shares.now(self) -> Nanos { @pace.now() }

// Puts the child's guaranteed request on offer, in place of any other.
pub fn Share.offer(edit self, branch: Shares, bytes: Positive) -> Standing {
  @catch_up(branch)
  var deadline = @top.offer(bytes)
  for edit each in @lower { deadline = min(deadline, each.tier.offer(bytes)) }
  start = @start()
  Standing { start: if start > branch.now() { start } else { none }, deadline }
}

// How many of `most` bytes the child could offer, and go before a sibling's older request.
pub fn Share.most_ahead_of(self, rival: Standing, branch: Shares, most: Positive) -> Int {
  claim result <= most

  var child = copy self
  child.catch_up(branch)
  (start, rival_start) = (max(child.start(), branch.now()), rival.start else branch.now())
  if start < rival_start { return most }
  if start > rival_start { return 0 }
  var bytes = child.top.most_before(rival.deadline, most)
  for each in child.lower {
    bytes = max(bytes, each.tier.most_before(rival.deadline, most))
  }

  bytes
}

pub fn Share.guarantee(self) -> Positive { @top.pace.rate }

// How much of its guarantee the child can already count on.
pub inline fn Share.in_force(self) -> Positive { @lower.first()?.tier.pace.rate else @guarantee() }

pub fn Share.is_on_offer(self) -> Bool { @top.deadline is not none }

// Says that the child's guaranteed request isn't on offer any more.
pub fn Share.retract(edit self, branch: Shares) {
  @catch_up(branch)
  @edit_tiers((edit tier) => { tier.deadline = none })
}

// Counts a grant to the child that was next, which then has to offer again or retract.
pub fn Shares.grant(edit self, edit child: Share, bytes: Positive) {
  child.settle()
  @pace.skip_to(child.start())
  reused = min(@refunded, bytes)
  @refunded -= reused
  @pace.bytes += bytes - reused
  @largest_grant = max(@largest_grant, bytes)
  child.edit_tiers((edit tier) => { tier.pace.bytes += bytes })
  @grants += 1
}

// The most that `refund` may be given. Nobody else's turn comes nearer while refunded bytes are
// granted again, so they're limited. This leaves room for a whole refund on top of bytes that are
// too few to grant yet.
pub fn Shares.refundable(self) -> Int { 2 * @largest_grant - @refunded }

// Stops counting bytes that a child didn't send. It then has to offer again or retract.
pub fn Shares.refund(edit self, edit child: Share, bytes: Positive) {
  require bytes <= @refundable()

  child.catch_up(self)
  child.edit_tiers((edit tier) => { tier.pace.bytes -= bytes })
  @refunded += bytes
}

pub fn Shares.set_guarantee(edit self, guarantee: Positive) { @pace.set_rate(guarantee) }

pub fn Shares.is_booked(self) -> Bool { @booked.ahead_of(@now()) > 0 }

// Lowers a child's guarantee, to 0 if it's being removed. If it's on offer, it then has to offer
// again.
pub fn Shares.lower(edit self, edit child: Share, guarantee: Int) {
  child.catch_up(self)
  child.settle()
  now = @now()

  // The latest raises are undone first, and each gives back just what it inherited.
  while child.top.pace.rate > guarantee and edit child.lower.last() is some(below) {
    kept = max(guarantee, below.tier.pace.rate)
    @booked.add(below.inherited.split_off(child.top.pace.rate - kept), now)
    if kept == below.tier.pace.rate {
      child.top = below.tier
      _ = child.lower.pop()
    } else if child.top.pace.now() > now {
      child.top.pace = raised(below.tier.pace, below.tier.pace.rate, kept, below.inherited, now)
    } else {
      child.top.pace.set_rate(kept)
    }
  }

  @booked.add(Booking { rate: child.top.pace.rate - guarantee, until: child.top.pace.now() }, now)
  if guarantee > 0 { child.top.pace.set_rate(guarantee) }
}

// Raises a child's guarantee from `was`, which is 0 if it's new. If it's on offer, it then has to
// offer again.
pub fn Shares.raise(edit self, edit child: Share, was: Int, guarantee: Positive) {
  child.catch_up(self)
  (now, inherited) = (@now(), @booked.split_off(guarantee - was))
  if was > 0 { child.lower.push(LowerTier { tier: child.top, inherited }) }
  child.top.pace = raised(child.top.pace, was, guarantee, inherited, now)
  child.top.earliest_deadline = 0
  child.settle()
  if child.lower.size > max_lower_tiers {
    middle = child.lower.remove(max_lower_tiers / 2)
    child.lower[max_lower_tiers / 2 - 1].inherited.add(middle.inherited, now)
  }
}

// A higher tier starts as many bytes ahead as the child was, plus what it has inherited. It's owed
// nothing, which is what lets it move before the child's earliest deadline.
fn raised(pace: Pace, was: Int, rate: Positive, inherited: Booking, now: Nanos) -> Pace {
  Pace { rate, from: now + (max(pace.now() - now, 0) * was + inherited.ahead_of(now)) / rate }
}

// The child's pace, by the tier that's least ahead.
inline fn Share.start(self) -> Nanos {
  var start = @top.pace.now()
  for each in @lower { start = min(start, each.tier.pace.now()) }
  start
}

// Drops the lowest tiers, if a higher one has caught up. A grant does this before it's counted,
// since its refund could put a lower one in front again.
inline fn Share.settle(edit self) {
  if @lower.is_empty() { return }
  start = @start()
  if @top.pace.now() == start { return @lower.clear() }
  best =
    @lower.find_last_where(each => each.tier.pace.now() == start) else panic("one is the least")
  @lower.remove_range(0, best)
}

inline fn Share.edit_tiers(edit self, change: fn(edit Tier)) {
  change(edit @top)
  for edit each in @lower { change(edit each.tier) }
}

inline fn Tier.offer(edit self, bytes: Positive) -> Nanos {
  deadline = max(@pace.after(bytes), @earliest_deadline)
  @deadline = deadline
  deadline
}

fn Tier.most_before(self, deadline: Nanos, most: Positive) -> Int {
  if @earliest_deadline < deadline { @pace.most_before(deadline, most) } else { 0 }
}

// Applies the grants since the child last changed, which saves visiting every child at each one. If
// it had nothing on offer then, it's owed nothing for them. So a lone sender that asks again before
// the next grant keeps what it's owed.
fn Share.catch_up(edit self, branch: Shares) {
  if @seen == branch.grants { return }
  @seen = branch.grants
  @edit_tiers((edit tier) => if tier.deadline is some(deadline) {
    tier.earliest_deadline = deadline
  } else {
    tier.pace.skip_to(branch.now())
  })
}
