// Keeps what a branch has saved up for a request, while that request is held up further down.
//
// A request that has passed its publisher can lose its room there to a guaranteed one. It's then
// not on offer until the publisher has refilled, and small borrowers elsewhere would spend all that
// the uplink had saved for it, again and again. So a branch that has had to wait for room
// *earmarks* it, and later borrowers get only what they find there once the earmark is covered.
//
// They aren't shut out, or the branch would overflow for as long as the request was held up.

part of tree

// Each branch that's short of room earmarks it for its best offer. It keeps only the largest, since
// that covers the rest. Call this once every grant that's due has been made.
fn Tree.make_earmarks(edit self) {
  while @short_of_room.pop() is some(at) {
    best = @nodes[at].best_offer(at, @root_height) else continue
    if @meter(at).has_room(best.bytes, @now()) { continue }
    edit line = @nodes[at].busy_line()
    if best.bytes > (line.earmark?.bytes else 0) { line.earmark = best }
  }
}

// Says that a show's first request has been granted or withdrawn. The show then has to be
// refreshed.
fn Tree.drop_earmarks(edit self, show: At) {
  var at: At = show
  while @meter(at).parent is some(parent) {
    if edit @nodes[parent].line is some(line) and line.earmark?.show == show { line.earmark = none }
    at = parent
  }
}

// The room that a node's ceiling needs before it passes an offer up. An earmark doesn't hold back
// one that a guarantee further down can pay for.
inline fn room_needed(meter: Meter, offer: Offer, earmark: Offer?) -> Positive {
  if earmark is some(kept) and kept.turn < offer.turn and offer.lender >= meter.height {
    max(offer.bytes, kept.bytes)
  } else {
    offer.bytes
  }
}
