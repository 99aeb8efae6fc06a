// Exchanges grants that haven't been sent for a new one, without going through the line again.
//
// A ceiling counts bytes from when they're granted, so an old grant can't just be sent later. It's
// *renewed* instead: refunded, and granted again at once.

part of tree

// The new grant is smaller if a bucket that would have overflowed meanwhile is now short.
pub fn Tree.renew(edit self, show: NodeId, take charges: List<Charge>, guarantor: Size) -> Charge? {
  claim if result is some(charge) {
    charge.show == show and charge.bytes <= (old charges).sum(each => each.bytes)
  }

  bytes = @release(show, charges)
  @regrant(show, bytes, guarantor)
}

// The first half of `renew`. Returns how many of the bytes may be granted again, which leaves each
// guaranteed request the room that had been saved up for it.
pub fn Tree.release(edit self, show_id: NodeId, take charges: List<Charge>) -> Int {
  claim result <= (old charges).sum(each => each.bytes)

  show = @locate(show_id)
  var saved = List<(At, Int)>(), at: At = show
  while @meter(at).parent is some(branch) {
    if @nodes[branch].best_offer(branch) is some(best) and best.guarantor == own_guarantee {
      saved.push((branch, min(best.bytes, @meter(branch).room(@now()))))
    }

    at = branch
  }

  var bytes: Int = charges.sum(each => each.bytes)
  for charge in take charges {
    unused = charge.bytes
    _ = @ledger.refund(charge, unused)
  }

  for (branch, kept) in saved { bytes = min(bytes, @meter(branch).room(@now()) - kept) }
  bytes
}

// The second half. Nothing else may be granted in between. No share counts these bytes again.
pub fn Tree.regrant(edit self, show_id: NodeId, most: Int, guarantor: Size) -> Charge? {
  claim if result is some(charge) { charge.show == show_id and charge.bytes <= most }
  claim @ledger.counts(old @ledger, show_id, result?.bytes else 0, @now())

  show = @locate(show_id)
  var bytes = i128(most), at: At = show
  if guarantor == own_guarantee { bytes = min(bytes, @meter(show).guarantee.room(@now())) }
  loop {
    bytes = min(bytes, @meter(at).room(@now()))
    at = @meter(at).parent else break
  }

  charge = if bytes > 0 { @charge(show, Positive(bytes), guarantor) } else { none }
  @refresh_if_waiting(show)
  charge
}

// Keeps what's held renewable, however many other grants come first.
fn Tree.thin_out(edit self, show: At) {
  claim @ledger.counts_the_same(old @ledger) and @now() == (old self).now()

  var at: At = show
  loop {
    @ledger.thin_out(at)
    at = @meter(at).parent else return
  }
}
