// Grants what a show can have right now, to a sender that won't wait. That's called a *take*.
//
// A take is the largest ordinary request that would be the very next to go if it joined the line.
// Its size is worked out first, and it's then granted as any other is. So it can do nothing to
// those who wait that such a request couldn't. Since it can't wait for an earmark to be covered, it
// may also have the turn that a waiting borrower would have had (see `Earmark.admits_take`).

part of tree

// Grants a request that's due, unless it's a borrower whose room a take has a better right to.
// Call this until it returns none, and then make the take.
pub fn Tree.next_grant_before_take(edit self, show: NodeId, most: Positive) -> (Ticket, Charge)? {
  loop {
    if @winner is some(due) and due.guarantor != own_guarantee {
      if @would_crowd_out(due, @locate(show), most) { return none }
    }

    (request, charge) = take @grant_winner() else return none
    if take @deliver(request, charge) is some(granted) { return granted }
  }
}

// Whether granting an offer would leave less room than a take could have ahead of it.
fn Tree.would_crowd_out(self, offer: Offer, show: At, most: Positive) -> Bool {
  bytes = @available(show, most)
  var highest_short: At? = none, at: At = show
  while bytes > 0 and @meter(at).parent is some(branch) {
    if @meter(branch).room(@now()) - offer.bytes < bytes { highest_short = branch }
    at = branch
  }

  highest_short is some(branch) and @is_within(offer.show, branch)
}

// Grants as many as it can of `most` bytes, or returns none if there's nothing to be had. This
// leaves holds aside, and `take_with_hold` adds them.
pub fn Tree.take_available(edit self, show_id: NodeId, most: Positive) -> Charge? {
  claim if result is some(charge) { charge.show == show_id and charge.bytes <= most }
  claim @ledger.counts(old @ledger, show_id, result?.bytes else 0, @now())

  // If nobody is waiting, it gets less than it wants only when a ceiling hasn't another byte.
  claim if (old @nodes).all(node => node.line is none) {
    taken = result?.bytes else 0
    taken == most or not (old @ledger).meters.path_has_room(show_id, taken + 1)
  }

  // Getting nothing costs no tokens, and changes nobody's share.
  claim if result is none {
    @has_same_tokens(old self)
      and @child_shares == old @child_shares
      and @branch_shares == old @branch_shares
  }

  show = @locate(show_id)
  bytes = @available(show, most)
  if bytes < most { @recall_for_take(show, most) }
  if bytes == 0 { return none }
  @grant_at_once(show_id, bytes) else @grant_ahead(show_id, bytes)
}

// Grants a request that goes before all those that are waiting.
fn Tree.grant_ahead(edit self, show: NodeId, bytes: Positive) -> Charge {
  claim result.show == show and result.bytes == bytes
  claim @ledger.counts(old @ledger, show, bytes, @now())

  ticket = @enqueue(show, bytes)
  @admit_take(@locate(show))
  (granted, charge) = take @grant_winner() else panic("a take has room")
  if granted.serial != ticket.serial or charge.show != show or charge.bytes != bytes {
    panic("a take is the next to go")
  }

  charge
}

// The size of a take. Whatever lets a request through lets any smaller one through too, so each
// node just has a limit of its own.
fn Tree.available(self, show: At, most: Positive) -> Int {
  claim result <= most
  claim if @nodes.all(node => node.line is none) {
    result == most or not @ledger.meters.path_has_room(@meter(show).id, result + 1)
  }

  if @nodes[show].line is not none { return 0 }
  guaranteed = @meter(show).guarantee.room(@now())
  var child: At = show, bytes = i128(min(most, @meter(show).room(@now())))

  // The most that any guarantee below the branch can pay for.
  var paid_below = guaranteed
  while bytes > 0 and @meter(child).parent is some(branch) {
    invariant bytes <= most and @ledger.meters.has_reached(@meter(show).id, child)
    invariant if @nodes.all(node => node.line is none) {
      bytes == most or not @ledger.meters.path_has_room(@meter(show).id, bytes + 1)
    }

    room = @meter(branch).room(@now())
    bytes = min(bytes, room)
    paid_below = max(paid_below, @meter(child).guarantee.room(@now()))
    if @nodes[branch].line is some(line) {
      if line.earmark is some(kept) and room < kept.bytes and not kept.admits_take {
        bytes = min(bytes, paid_below)
      }

      bytes = match line.offers.rival_of(child) {
        :nobody => bytes
        :needs_spare => min(bytes, paid_below)
        :paid_below => min(bytes, guaranteed)
        :guaranteed(rival) => @most_ahead_of(rival, child, branch, Int(min(bytes, guaranteed)))
      }
    }

    child = branch
  }

  Int(bytes)
}

fn Tree.most_ahead_of(self, rival: Standing, child: At, branch: At, most: Int) -> Int {
  shares = @branch_shares[@nodes[branch].as_branch else panic("a guaranteed offer has shares")]
  share = if @nodes[child].as_child is some(index) {
    @child_shares[index]
  } else {
    Share.new(@meter(child).guarantee.rate)
  }

  share.most_ahead_of(rival, shares, Positive.of(most) else return 0)
}
