// Drives a bare tree, with no sleepers or threads, so that a test chooses just when time moves and
// when grants are made.

import random { Rng }
import ../ledger { Charge, DeskId, Loan }
import ../plan { NodeId, Plan, Uplink }
import ../revision { Revision }
import ../tree { Ticket, Tree }
import ./traffic { Sender }

pub type Rig {
  pub tree: Tree,
  // The test's own number for whoever made each waiting request.
  askers: Map<Ticket, Size> = Map(),
  loans: Map<DeskId, Loan> = Map(),
  pub readonly loans_made: Int = 0,
}

pub fn Rig.new(uplink: Uplink) -> Rig { Rig { tree: Tree.new(Plan.new(uplink)) } }

pub fn Rig.now(self) -> Int { @tree.now() }

pub fn Rig.find_show(self, path: Str) -> NodeId {
  @tree.plan().find_show(path) else panic("no such show")
}

pub fn Rig.ask(edit self, asker: Size, show: NodeId, bytes: Int) -> Ticket {
  ticket = @tree.enqueue(show, bytes)
  @askers[ticket] = asker
  ticket
}

// It usually asks for all of `largest`.
pub fn Rig.ask_up_to(edit self, edit rng: Rng, asker: Size, show: NodeId, largest: Int) -> Ticket {
  @ask(asker, show, if rng.below(3) == 0 { 1 + rng.below(largest) } else { largest })
}

// Tries for a new loan, whoever is waiting, and uses none, some or all of it.
pub fn Rig.take_loan(edit self, edit rng: Rng, desk: DeskId, show: NodeId, largest: Int) {
  @repay(desk)
  var loan = @tree.lend(desk, show, 1 + rng.below(largest)) else return
  for _ in 0..[0, 3, 512][rng.below(3)] { _ = loan.draw(show, largest, @now()) }
  @loans[desk] = loan
  @loans_made += 1
}

fn Rig.repay(edit self, desk: DeskId) {
  if @loans.swap_remove(desk) is some(loan) { @tree.repay(loan) }
}

// Repays the loans that have been recalled, and then returns the next grant with its asker.
pub fn Rig.next_grant(edit self) -> (Size, Ticket, Charge)? {
  loop {
    recalls = @tree.take_recalls()
    if recalls.is_empty() { break }
    for loan in recalls { @repay(loan.desk) }
  }

  (ticket, charge) = take @tree.next_grant() else return none
  (@askers.swap_remove(ticket) else panic("an unknown ticket was granted"), ticket, charge)
}

// Returns each request that's turned away, with its asker.
pub fn Rig.change(edit self, uplink: Uplink) -> List<(Size, Ticket)> {
  revision = Revision.new(@tree.plan(), uplink)
  for loan in @tree.begin_change() { @repay(loan.desk) }
  @tree.change(revision).map(((ticket, _)) => {
    (@askers.swap_remove(ticket) else panic("an unknown ticket was refused"), ticket)
  })
}

// Moves the time to the tree's next alarm, plus a timer's delay, but not past `end`.
pub fn Rig.sleep(edit self, delay: Int, end: Int) {
  @tree.advance(min((@tree.next_due() else end) + delay, end))
}

// What a show was granted in a run that lasted until `end`.
pub data Served { times: List<Int> = [], bytes: Int = 0, end: Int = 0 }

fn Served.add(edit self, bytes: Int, now: Int) {
  @times.push(now)
  @bytes += bytes
}

// The longest that it went without a grant, counting from the start of the run and to its end.
pub fn Served.longest_wait(self) -> Int {
  var last = 0, longest = 0
  for time in @times { (longest, last) = (max(longest, time - last), time) }
  max(longest, @end - last)
}

// Another plan, which is in force for the first part of each period.
pub data Spells { uplink: Uplink, length: Int, period: Int }

// The rest ask again as soon as they're granted.
fn is_periodic(sender: Sender) -> Bool { sender.clump is not none or not sender.waits }

// Runs until `end`, or until the first sender has had `enough` grants. Every wake is late by all of
// `timer_delay`, and takes start no holds.
pub fn serve(
  uplink: Uplink,
  senders: [Sender],
  timer_delay: Int,
  end: Int,
  enough: Int? = none,
  spells: Spells? = none,
) -> Map<Text, Served> {
  require senders.all(each => each.stop >= end and each.unused == 0)
  require senders.all(each => is_periodic(each) == (each.gap > 0))

  var rig = Rig.new(uplink), served = Map.of(senders, each => (each.path, Served {}))
  ids = senders.map(each => rig.find_show(each.path))
  var next_asks = senders.map(each => each.start)
  var next_change = if spells is none { end } else { 0 }, is_spell = false
  while rig.now() < end and served[senders[0].path].times.size != enough {
    if spells is some(other) and rig.now() >= next_change {
      is_spell = not is_spell
      expect rig.change(if is_spell { other.uplink } else { uplink }).is_empty()
      next_change += if is_spell { other.length } else { other.period - other.length }
    }

    for at, sender in senders {
      if next_asks[at] > rig.now() or not sender.waits { continue }
      next_asks[at] += if is_periodic(sender) { sender.gap } else { end }
      var left = sender.clump else sender.bytes
      while left > 0 {
        _ = rig.ask(at, ids[at], min(left, sender.bytes))
        left -= sender.bytes
      }
    }

    while rig.next_grant() is some((at, _, charge)) {
      served[senders[at].path].add(charge.bytes, rig.now())
      if not is_periodic(senders[at]) { _ = rig.ask(at, ids[at], charge.bytes) }
    }

    // Only takes can still be due. The loop comes round again at the same time, for whatever one
    // has let through.
    if next_asks.find_where(time => time <= rig.now()) is some(at) {
      next_asks[at] += senders[at].gap
      if rig.tree.take_available(ids[at], senders[at].bytes) is some(charge) {
        served[senders[at].path].add(charge.bytes, rig.now())
      }

      continue
    }

    rig.sleep(timer_delay, min(next_change, next_asks.min() else end))
  }

  for _, edit each in served { each.end = rig.now() }
  served
}
