// The offers that a branch's children have made to it, and which of them is the best. Shows and
// children are named by their positions in the tree.

import ./bucket { Positive }
import ./ranking { Ranking }
import ./shares { Nanos, Standing }

// `guarantor` is the height of the lowest node so far whose guarantee can pay for it, or the root's
// if there's none. `turn` says when it reached its show's front, and the least offer is the oldest.
// Among guaranteed ones, their standing decides, and `turn` breaks ties.
pub data Offer { turn: Int, guarantor: Size, show: Size, bytes: Positive }

Offer is Ordered

// The guarantor of a request that's within its show's guarantee, since that's a show's height.
pub const own_guarantee = 0

data Due { deadline: Nanos, offer: Offer }

Due is Ordered

data Early { start: Nanos, due: Due }

Early is Ordered

// A request that its show's guarantee can't pay for. Those that a guarantee below this branch can
// pay for go first, and then those that need what it has to spare. Heights don't rank them, since
// they only compare the nodes of one path.
data Borrower { needs_spare: Bool, offer: Offer }

Borrower is Ordered

// Each child is in at most one of these. In every call, `places` is the same list for the whole
// tree, with an item for each node.
pub type Offers { due: Ranking<Due>, early: Ranking<Early>, borrowing: Ranking<Borrower> }

pub fn Offers.new() -> Offers {
  Offers { due: Ranking.new(), early: Ranking.new(), borrowing: Ranking.new() }
}

pub fn Offers.is_empty(self) -> Bool {
  @due.is_empty() and @early.is_empty() and @borrowing.is_empty()
}

pub fn Offers.best(self) -> Offer? {
  @due.least()?.value.offer
    else @early.least()?.value.due.offer
    else @borrowing.least()?.value.offer
}

// What a child's new offer would have to beat.
pub type Rival = nobody | needs_spare | paid_below | guaranteed(Standing)

// That's the best of the other children's offers, since a new one replaces the child's own.
pub fn Offers.rival_of(self, child: Size) -> Rival {
  if @due.least_except(child) is some(first) {
    return :guaranteed(Standing { start: none, deadline: first.value.deadline })
  }

  if @early.least_except(child) is some(first) {
    return :guaranteed(Standing { start: first.value.start, deadline: first.value.due.deadline })
  }

  first = @borrowing.least_except(child) else return :nobody
  if first.value.needs_spare { :needs_spare } else { :paid_below }
}

// The children that have made an offer.
pub fn Offers.children(self) -> List<u32> {
  @due.unordered().map(each => each.id)
    + @early.unordered().map(each => each.id)
    + @borrowing.unordered().map(each => each.id)
}

// The oldest of those that need what this branch has to spare.
pub fn Offers.next_for_spare(self) -> Offer? {
  if @borrowing.least() is some(first) and first.value.needs_spare { return first.value.offer }
  @borrowing.unordered().filter(each => each.value.needs_spare).map(each => each.value.offer).min()
}

pub fn Offers.set_borrowing(
  edit self,
  child: Size,
  offer: Offer,
  needs_spare: Bool,
  edit places: [u32],
) {
  @due.remove(child, edit places)
  @early.remove(child, edit places)
  @borrowing.set(child, Borrower { needs_spare, offer }, edit places)
}

pub fn Offers.set_guaranteed(
  edit self,
  child: Size,
  offer: Offer,
  standing: Standing,
  edit places: [u32],
) {
  due = Due { deadline: standing.deadline, offer }
  @borrowing.remove(child, edit places)
  if standing.start is some(start) {
    @due.remove(child, edit places)
    @early.set(child, Early { start, due }, edit places)
  } else {
    @early.remove(child, edit places)
    @due.set(child, due, edit places)
  }
}

pub fn Offers.remove(edit self, child: Size, edit places: [u32]) {
  @due.remove(child, edit places)
  @early.remove(child, edit places)
  @borrowing.remove(child, edit places)
}

// Says that the branch's pace has moved on, so that some children may not be early any more.
pub fn Offers.catch_up(edit self, pace: Nanos, edit places: [u32]) {
  while @early.least() is some(first) and first.value.start <= pace {
    (child, due) = (first.id, first.value.due)
    @early.remove(child, edit places)
    @due.set(child, due, edit places)
  }
}
