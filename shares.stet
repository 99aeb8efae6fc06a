// Orders the guaranteed requests of one branch's children, so that each child gets at least its
// share of the branch's bytes, however many siblings it has. This is worst-case fair queueing
// (WF2Q+, by Bennett and Zhang).
//
// Order is decided by *pace*, which is the time that a guarantee takes to pay for what has been
// granted. It moves with grants, and not with the clock. A child is *early* while its pace is ahead
// of the branch's. Of the rest, the next to go is the one whose request its guarantee would finish
// paying for first. So an early child can spend its savings only when no sibling is owed anything.

import ./bucket { Positive }
import ./tournament { Tournament }

type Nanos = i128

// It counts bytes from a starting point, so that rounding doesn't add up.
data Pace { rate: Positive, from: Nanos = 0, bytes: i128 = 0 }

fn Pace.after(self, more: Int) -> Nanos { @from + (@bytes + more) * 1_000_000_000 / @rate }

fn Pace.now(self) -> Nanos { @after(0) }

fn Pace.skip_to(edit self, time: Nanos) {
  if time > @now() { self = Pace { rate: @rate, from: time } }
}

// The least goes first.
data Rank { deadline: Nanos, turn: Int, slot: Size }

Rank is Ordered

// `start` is the child's pace.
data Early { start: Nanos, rank: Rank }

Early is Ordered

type Child {
  pace: Pace,
  // It's none if the child has no guaranteed request on offer.
  deadline: Nanos? = none,
  // A deadline never moves before one that it had at a grant. Otherwise many children could fall
  // behind with large requests, swap them for small ones, and all be overdue at once.
  earliest_deadline: Nanos = 0,
  // The branch's `grants` when this was last brought up to date.
  seen: Int = 0,
}

pub type Shares {
  pace: Pace,
  children: List<Child>,
  due: Tournament<Rank>,
  early: Tournament<Early>,
  grants: Int = 0,
  // The branch's pace never goes back. Instead it skips this many bytes of the next grants.
  refunded: Int = 0,
  largest_grant: Int = 0,
}

// The children's guarantees add up to at most the branch's.
pub fn Shares.new(guarantee: Positive, children: [Positive]) -> Shares {
  Shares {
    pace: Pace { rate: guarantee },
    children: children.map(rate => Child { pace: Pace { rate } }),
    due: Tournament.new(children.size),
    early: Tournament.new(children.size),
  }
}

// The child that goes next, if any has a guaranteed request on offer.
pub fn Shares.next(self) -> Size? { @due.least()?.slot else @early.least()?.rank.slot }

// Puts a child's guaranteed request on offer, in place of any other. `turn` breaks ties.
pub fn Shares.offer(edit self, slot: Size, bytes: Positive, turn: Int) {
  @catch_up(slot)
  edit child = @children[slot]
  rank = Rank { deadline: max(child.pace.after(bytes), child.earliest_deadline), turn, slot }
  child.deadline = rank.deadline
  start = child.pace.now()
  is_early = start > @pace.now()
  @due.set(slot, if is_early { none } else { rank })
  @early.set(slot, if is_early { Early { start, rank } } else { none })
}

// Says that a child has no guaranteed request on offer.
pub fn Shares.retract(edit self, slot: Size) {
  if @children[slot].deadline is none { return }
  @catch_up(slot)
  @children[slot].deadline = none
  @due.set(slot, none)
  @early.set(slot, none)
}

// Counts a grant to the `next` child, which then has to offer again or retract.
pub fn Shares.grant(edit self, bytes: Positive) {
  slot = @next() else panic("a guaranteed grant was on offer")
  @pace.skip_to(@children[slot].pace.now())
  reused = min(@refunded, bytes)
  @refunded -= reused
  @pace.bytes += bytes - reused
  @largest_grant = max(@largest_grant, bytes)
  @children[slot].pace.bytes += bytes
  @grants += 1

  now = @pace.now()
  while @early.least() is some(first) and first.start <= now {
    @early.set(first.rank.slot, none)
    @due.set(first.rank.slot, first.rank)
  }
}

// The most that `refund` may be given. Nobody else's turn comes nearer while refunded bytes are
// granted again, so they're limited. This leaves room for a whole refund on top of bytes that are
// too few to grant yet.
pub fn Shares.refundable(self) -> Int { 2 * @largest_grant - @refunded }

// Stops counting bytes that a child didn't send. It then has to offer again or retract.
pub fn Shares.refund(edit self, slot: Size, bytes: Positive) {
  require bytes <= @refundable()

  @catch_up(slot)
  @children[slot].pace.bytes -= bytes
  @refunded += bytes
}

// Applies the grants since the child last changed, which saves visiting every child at each one. If
// it had nothing on offer then, it's owed nothing for them. So a lone sender that asks again before
// the next grant keeps what it's owed.
fn Shares.catch_up(edit self, slot: Size) {
  edit child = @children[slot]
  if child.seen == @grants { return }
  child.seen = @grants
  if child.deadline is some(deadline) {
    child.earliest_deadline = deadline
  } else {
    child.pace.skip_to(@pace.now())
  }
}
