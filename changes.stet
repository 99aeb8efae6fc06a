// Puts a new plan in force while requests wait. A node that hasn't changed is left just as it is,
// so its requests keep their turns, their shares and their earmarks.

part of tree

// Stops lending until the change, and returns the loans that have to be repaid before it.
pub fn Tree.begin_change(edit self) -> List<Loan> {
  @is_changing = true
  @ledger.loans()
}

// Returns the waiting requests that the new plan rules out, which have been taken out of line.
pub fn Tree.change(edit self, revision: Revision) -> List<(Ticket, Refusal)> {
  released = @release_holds(revision)
  var refused = List<(Ticket, Refusal)>()
  for at in 0..@nodes.size {
    if @nodes[at].line is not none { @turn_away(at, revision, edit refused) }
  }

  for id in revision.changed {
    @note_overflow(id, revision)
    @lower_share(id, revision)
  }

  // allow(slow-guard): a change looks at every node anyway.
  @ledger.change(revision)
  @add_nodes()
  for id in revision.changed {
    if @ledger.meters.look_up(id) is some(at) { @refit(at, revision.keeps(id)) }
  }

  // The rest reaches the nodes above, so they all have to have been refitted.
  for id in revision.changed {
    @raise_share(id, revision)
    if @ledger.meters.look_up(id) is some(at) { @share_out(at) }
  }

  for id in revision.changed {
    if @ledger.meters.look_up(id) is some(at) and @nodes[at].line is not none { @refresh(at) }
  }

  @is_changing = false
  @restore_holds(released)
  refused
}

fn Tree.turn_away(edit self, at: At, revision: Revision, edit refused: List<(Ticket, Refusal)>) {
  id = NodeId(@meter(at).id)
  show = Tenant { id, born: revision.before.born(id) }
  edit requests = @nodes[at].busy_line().requests
  first = requests.first()?.serial else return
  for _ in 0..requests.size {
    request = requests.pop_front() else panic("it has been counted")
    if revision.after.refusal(show, request.bytes) is some(refusal) {
      refused.push((request.ticket() else panic("every hold has withdrawn"), refusal))
    } else {
      requests.push_back(request)
    }
  }

  if requests.first()?.serial != first { @start_turn(at) }
}

// Brings what the tree keeps for a node into line with its meter.
fn Tree.refit(edit self, at: At, has_stayed: Bool) {
  (guarantee, burst) = (@meter(at).guarantee.rate, @meter(at).ceiling.burst)
  edit node = @nodes[at]
  if has_stayed {
    if edit node.line is some(line) and edit line.earmark is some(kept) {
      kept.bytes = min(kept.bytes, burst)
    }
  } else {
    if node.as_branch is some(index) { @branch_shares[index] = Shares.new(guarantee) }
    if node.as_child is some(index) { @child_shares[index] = Share.new(guarantee) }
    _ = @shortages.swap_remove(at)
  }
}

// A full publisher is usually noticed at its next grant, but it won't be full then if its burst has
// been raised. Call this while the old plan is in force.
fn Tree.note_overflow(edit self, id: NodeId, revision: Revision) {
  at = @ledger.meters.look_up(id) else return
  burst = @meter(at).ceiling.burst
  is_raised = revision.keeps(id) and revision.after.limits_of(id).burst > burst
  if is_raised and @meter(at).has_room(burst, @now()) { @note_full(at, granted: none) }
}
