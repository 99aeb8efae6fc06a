// Brings the shares into line with a new plan's guarantees.
//
// A raised publisher may go by its old tier for a while. If its children had their raises at once,
// those would come out of their siblings' shares of that tier. So it *withholds* as much of their
// raises as it can't count on yet, and passes that on as its own comes into force.

part of tree

// In bytes a second.
type Withheld { total: Int = 0, by_child: Map<At, Int> = Map() }

// Call this while the old plan is in force.
fn Tree.lower_share(edit self, id: NodeId, revision: Revision) {
  at = @ledger.meters.look_up(id) else return
  guarantee = if revision.keeps(id) { Int(revision.after.limits_of(id).guarantee) } else { 0 }
  given_up = @meter(at).guarantee.rate - guarantee
  if given_up <= 0 or @nodes[at].as_child is none { return }
  parent = @meter(at).parent else panic("only a child has a share")
  withheld = @withheld.get(parent)?.by_child.get(at) else 0
  @withhold(at, parent, -min(withheld, given_up))
  if given_up <= withheld { return }
  @edit_share(at, parent, (edit share, edit shares) => shares.lower(edit share, guarantee))
}

// Call this once the new plan is in force, every share has been lowered that's going to be, and the
// parent has been shared out.
fn Tree.raise_share(edit self, id: NodeId, revision: Revision) {
  was = if revision.keeps(id) { Int(revision.before.limits_of(id).guarantee) } else { 0 }
  gained = revision.after.limits_of(id).guarantee - was
  if gained <= 0 or revision.after.is_vacant(id) { return }
  parent = @ledger.meters.look_up(revision.after.parent(id) else return) else return

  // A new child has to have some guarantee.
  withheld = (-@to_pass_on(parent)).clamp(0, if was == 0 { gained - 1 } else { gained })

  // A child that has no share yet can be left without one, if it has all of its raise at once.
  has_share = @ledger.meters.look_up(id) is some(at) and @nodes[at].as_child is not none
  is_booked = @nodes[parent].as_branch is some(index) and @branch_shares[index].is_booked()
  if not has_share and not is_booked and withheld == 0 { return }
  child = @locate(id)
  if not has_share and was > 0 { _ = @add_share(child, was) }
  @withhold(child, parent, withheld)
  if withheld == gained { return }
  @edit_share(child, parent, (edit share, edit shares) => {
    before = if was == 0 { 0 } else { Int(share.guarantee()) }
    shares.raise(edit share, before, before + (gained - withheld))
  })
}

// Call this when a node can count on more or less of its guarantee than before.
fn Tree.share_out(edit self, from: At) {
  claim @has_same_tokens(old self)

  if @nodes[from].as_branch is none { return }
  var to_visit: List<At> = [from]
  while to_visit.pop() is some(branch) {
    @branch_shares[@nodes[branch].as_branch else continue].set_guarantee(@in_force(branch))
    if @to_pass_on(branch) <= 0 { continue }
    for child in @withheld[branch].by_child.keys().sorted_by(each => @meter(each).id) {
      more = min(@withheld[branch].by_child[child], @to_pass_on(branch))
      if more == 0 { break }
      @withhold(child, branch, -more)
      @edit_share(child, branch, (edit share, edit shares) => {
        before = share.guarantee()
        shares.raise(edit share, before, before + more)
      })

      if @nodes[child].line is not none { @refresh(child) }
      to_visit.push(child)
    }
  }
}

fn Tree.withhold(edit self, child: At, parent: At, more: Int) {
  if more == 0 { return }
  edit withheld = @withheld.get_or_insert(parent, Withheld {})
  withheld.total += more
  withheld.by_child.get_or_insert(child, 0) += more
  if withheld.by_child[child] == 0 { _ = withheld.by_child.swap_remove(child) }
  if withheld.total == 0 { _ = @withheld.swap_remove(parent) }
}

// How much more a branch is withholding than it has to. It's negative if that's less than it can't
// count on, and the next raises are then withheld.
fn Tree.to_pass_on(self, branch: At) -> Int {
  (@withheld.get(branch)?.total else 0) - (@meter(branch).guarantee.rate - @in_force(branch))
}

// How much of its guarantee a node can already count on.
fn Tree.in_force(self, at: At) -> Positive {
  index = @nodes[at].as_child else return @meter(at).guarantee.rate
  @child_shares[index].in_force()
}
