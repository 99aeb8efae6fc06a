// Keeps what a branch has saved up for a request, while that request is held up further down.
//
// A request that has passed its publisher can lose its room there to a guaranteed one. It's then
// not on offer until the publisher has refilled, and small borrowers elsewhere would spend all that
// the uplink had saved for it, again and again. So a branch that has had to wait for room
// *earmarks* it, and later borrowers get only what they find there once the earmark is covered.
//
// They aren't shut out, or the branch would overflow for as long as the request was held up.
//
// That isn't enough if guaranteed requests come in clumps. While those wait for an uplink that
// borrowers have emptied, their publisher overflows, and loses the room that the request needed. So
// if a publisher goes from short to full while one request waits, the branches above it give that
// request a *growing* earmark. It gains as much as each later borrower takes, up to the whole
// burst. So they get half of what's spare until the branch is full, and then all that would
// overflow.

part of tree

// A search that looks at more nodes than this has to be paid for by as many turns.
const free_search = 256

// `turn` is the latest turn when a branch was last short of room, or none if it has been found full
// since. Its offers aren't searched again before the turn `next_search`.
data Shortage { turn: Int? = none, next_search: Int = 0 }

// It holds back the borrowers whose turns are later than `turn`.
data Earmark {
  show: At,
  turn: Int,
  bytes: Positive,
  is_growing: Bool,
  // The branch was found full with no borrower in line, and none has been granted since.
  admits_take: Bool = false,
}

fn Earmark.of(offer: Offer, is_growing: Bool) -> Earmark {
  Earmark { show: offer.show, turn: offer.turn, bytes: offer.bytes, is_growing }
}

// A branch keeps one earmark, which is large enough to cover the rest. It belongs to the first
// request that has a growing one, or else to the largest.
fn Line.add_earmark(edit self, new: Earmark) {
  kept = @earmark else new
  is_replaced = not kept.is_growing and (new.is_growing or new.bytes > kept.bytes)
  owner = if is_replaced { new } else { kept }
  @earmark = Earmark { ..owner, bytes: max(kept.bytes, new.bytes) }
}

// Each branch that's short of room earmarks it for its best offer. Call this once every grant
// that's due has been made.
fn Tree.make_earmarks(edit self) {
  while @short_of_room.pop() is some(at) {
    best = @nodes[at].best_offer(at) else continue
    if @meter(at).has_room(best.bytes, @now()) { continue }
    if at != 0 {
      @shortages.get_or_insert(at, Shortage {}).turn = @last_serial
    }

    @nodes[at].busy_line().add_earmark(Earmark.of(best, is_growing: false))
  }
}

// Call this just before an offer is granted, while any branch that's full still is.
fn Tree.review_earmarks(edit self, winner: Offer) {
  var at: At = winner.show
  while @meter(at).parent is some(parent) {
    at = parent
    (burst, height) = (@meter(at).ceiling.burst, @meter(at).height)
    is_full = @meter(at).has_room(burst, @now())
    edit line = @nodes[at].busy_line()
    if edit line.earmark is some(kept) and kept.is_growing {
      if kept.holds_back(winner, height) { kept.bytes += min(winner.bytes, burst - kept.bytes) }

      // After a late wake, guaranteed requests go first and uncover the earmark again. That could
      // shut borrowers out for good, so the next one counts as having found it covered. If
      // none is in line, that may be a take.
      if is_full {
        next = line.offers.next_for_spare()
        if next is some(offer) { kept.turn = max(kept.turn, offer.turn) }
        kept.admits_take = next is none
      } else if winner.guarantor >= height {
        kept.admits_take = false
      }
    }

    if is_full { @note_full(at, granted: winner.show) }
  }
}

// Lets a take that has just joined the line past each earmark that admits it.
fn Tree.admit_take(edit self, show: At) {
  claim @has_same_tokens(old self)

  var at: At = show
  while @winner?.show != show and @meter(at).parent is some(parent) {
    at = parent
    meter = @meter(at)
    (height, room) = (meter.height, meter.room(@now()))
    edit line = @nodes[at].busy_line()
    edit kept = line.earmark else continue
    offer = line.offers.best() else panic("the take has come this far")
    if kept.admits_take and kept.holds_back(offer, height) and room < kept.bytes {
      kept.turn = offer.turn
      @refresh(at)
    }
  }
}

// If a publisher has gone from short to full, this starts the growing earmarks above it. A show
// that's about to be `granted` needs none.
fn Tree.note_full(edit self, publisher: At, granted: At?) {
  edit shortage = @shortages.get(publisher) else return
  short_at_turn = shortage.turn.take() else return
  if @last_serial < shortage.next_search or @nodes[publisher].line is none { return }
  (found, visited) = @oldest_with_room(publisher)
  if visited > free_search { @shortages[publisher].next_search = @last_serial + visited }
  oldest = found else return
  if oldest.turn > short_at_turn or oldest.show == granted { return }
  var at: At = publisher
  while @meter(at).parent is some(parent) {
    at = parent
    @nodes[at].open_line(edit @spare_lines).add_earmark(Earmark.of(oldest, is_growing: true))
  }
}

// The oldest request that has room in each branch from its show up to this one, leaving out those
// in branches that have nothing on offer. Also returns how many nodes it looked at.
fn Tree.oldest_with_room(self, branch: At) -> (Offer?, Int) {
  var found = List<Offer>(), to_visit: List<(At, i128)> = [(branch, i128(Int.max_value()))]
  var visited = 0
  while to_visit.pop() is some((at, room_above)) {
    visited += 1
    meter = @meter(at)
    room = min(room_above, meter.ceiling.room(@now()) - meter.set_aside)
    for child in @nodes[at].busy_line().offers.children() { to_visit.push((child, room)) }
    if meter.height == 0 and @nodes[at].best_offer(at) is some(offer) {
      if offer.bytes <= room { found.push(offer) }
    }
  }

  (found.min(), visited)
}

// Says that a show's first request has been granted or withdrawn. The show then has to be
// refreshed.
fn Tree.drop_earmarks(edit self, show: At) {
  var at: At = show
  while @meter(at).parent is some(parent) {
    if edit @nodes[parent].line is some(line) and line.earmark?.show == show { line.earmark = none }
    at = parent
  }
}

// The room that a node's ceiling needs before it passes an offer up.
inline fn room_needed(meter: Meter, offer: Offer, earmark: Earmark?) -> Positive {
  if earmark is some(kept) and kept.holds_back(offer, meter.height) {
    max(offer.bytes, kept.bytes)
  } else {
    offer.bytes
  }
}

// An earmark doesn't hold back an offer that a guarantee further down can pay for.
inline fn Earmark.holds_back(self, offer: Offer, height: Size) -> Bool {
  @turn < offer.turn and offer.guarantor >= height
}
