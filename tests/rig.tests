// Drives a bare tree, with no sleepers or threads, so that a test chooses just when time moves and
// when grants are made.

import random { Rng }
import ../ledger { Charge, DeskId, Loan }
import ../plan { NodeId, Plan, Uplink }
import ../revision { Revision }
import ../tree { Ticket, Tree }

pub type Rig {
  pub tree: Tree,
  // The test's own number for whoever made each waiting request.
  askers: Map<Ticket, Size> = Map(),
  loans: Map<DeskId, Loan> = Map(),
  pub readonly loans_made: Int = 0,
}

pub fn Rig.new(uplink: Uplink) -> Rig { Rig { tree: Tree.new(Plan.new(uplink)) } }

pub fn Rig.now(self) -> Int { @tree.now() }

pub fn Rig.find_show(self, path: Str) -> NodeId {
  @tree.plan().find_show(path) else panic("no such show")
}

pub fn Rig.ask(edit self, asker: Size, show: NodeId, bytes: Int) -> Ticket {
  ticket = @tree.enqueue(show, bytes)
  @askers[ticket] = asker
  ticket
}

// It usually asks for all of `largest`.
pub fn Rig.ask_up_to(edit self, edit rng: Rng, asker: Size, show: NodeId, largest: Int) -> Ticket {
  @ask(asker, show, if rng.below(3) == 0 { 1 + rng.below(largest) } else { largest })
}

// Tries for a new loan, whoever is waiting, and uses none, some or all of it.
pub fn Rig.take_loan(edit self, edit rng: Rng, desk: DeskId, show: NodeId, largest: Int) {
  @repay(desk)
  var loan = @tree.lend(desk, show, 1 + rng.below(largest)) else return
  for _ in 0..[0, 3, 512][rng.below(3)] { _ = loan.draw(show, largest, @now()) }
  @loans[desk] = loan
  @loans_made += 1
}

fn Rig.repay(edit self, desk: DeskId) {
  if @loans.swap_remove(desk) is some(loan) { @tree.repay(loan) }
}

// Repays the loans that have been recalled, and then returns the next grant with its asker.
pub fn Rig.next_grant(edit self) -> (Size, Ticket, Charge)? {
  loop {
    recalls = @tree.take_recalls()
    if recalls.is_empty() { break }
    for loan in recalls { @repay(loan.desk) }
  }

  (ticket, charge) = take @tree.next_grant() else return none
  (@askers.swap_remove(ticket) else panic("an unknown ticket was granted"), ticket, charge)
}

// Returns each request that's turned away, with its asker.
pub fn Rig.change(edit self, uplink: Uplink) -> List<(Size, Ticket)> {
  revision = Revision.new(@tree.plan(), uplink)
  for loan in @tree.begin_change() { @repay(loan.desk) }
  @tree.change(revision).map(((ticket, _)) => {
    (@askers.swap_remove(ticket) else panic("an unknown ticket was refused"), ticket)
  })
}

// Moves the time to the tree's next alarm, plus a timer's delay, but not past `end`.
pub fn Rig.sleep(edit self, delay: Int, end: Int) {
  @tree.advance(min((@tree.next_due() else end) + delay, end))
}
