// Keeps a guarantee for a show that takes what's there, and so never waits in line itself.
//
// Once such a show is in arrears, it gets a *hold*, which asks for them as a sender would. Its
// requests are ordinary guaranteed ones, so they can do nothing to other shows that a sleeping
// sender's couldn't. The show's next takes collect what it has been granted. If they stop needing
// that, the hold ends and it's refunded.

import ./arrears { Arrears }
import ./bucket { Positive }
import ./ledger { Charge }
import ./offers { own_guarantee }
import ./plan { NodeId, Refusal }
import ./ranking { Ranking }
import ./revision { Revision }
import ./tree { Ticket, Tree }

// The berth on a hold's tickets, since it has no sleeper.
const no_berth = Size.largest()

type Hold {
  // Its request, if it has one in line.
  ticket: Ticket? = none,
  granted: List<Charge> = [],
  // The bytes of those grants.
  stock: Int = 0,
}

pub type Holds {
  // By show, as far as the last that has ever been left short.
  arrears: List<Arrears> = [],
  by_show: Map<NodeId, Hold> = Map(),
  // When each hold may end. These aren't moved at each take.
  alarms: Ranking<Int>,
  alarm_places: List<u32> = [],
}

pub fn Holds.new() -> Holds { Holds { alarms: Ranking.new() } }

pub inline fn is_for_hold(ticket: Ticket) -> Bool { ticket.berth == no_berth }

pub inline fn Holds.next_due(self) -> Int? { @alarms.least()?.value }

// Ends the holds whose time is up. Call this whenever the tree's time has moved.
pub inline fn Holds.advance(edit self, edit tree: Tree) {
  while @alarms.least() is some(alarm) and alarm.value <= tree.now() {
    (show, ends) = (alarm.id, @arrears[alarm.id].ends)
    if ends <= tree.now() {
      @end(edit tree, show)
    } else {
      @alarms.set(show, ends, edit @alarm_places)
    }
  }
}

// Makes a take, and adds what's held for the show if that leaves it short.
pub fn Holds.take_available(edit self, edit tree: Tree, show: NodeId, most: Positive) -> Charge? {
  claim if result is some(charge) { charge.show == show and charge.bytes <= most }

  if edit @by_show.get(show) is some(hold) {
    if tree.requests_of(show) > Int(hold.ticket is not none) { return none }

    // The hold's request only has to keep its place among other guaranteed ones.
    if hold.ticket is not none and tree.is_uncontested(show) { hold.withdraw(edit tree, show) }
  }

  var taken = tree.take_available(show, most)
  if taken?.bytes != most and (@by_show.has(show) or tree.could_send_more(show)) {
    if edit @by_show.get(show) is some(hold) { taken = hold.top_up(edit tree, show, taken, most) }
    @arrears.grow_to(show + 1, Arrears.new())
    @arrears[show].extend(tree.now())
  }

  if edit @arrears.get(show) is some(own) {
    own.count_take(most, taken?.bytes else 0, tree.plan().limits_of(show).guarantee, tree.now())
    @ask(edit tree, show)
  }

  taken
}

// Refunds a sender's grant. Bytes that weren't sent don't pay off a show's arrears.
pub fn Holds.refund(edit self, edit tree: Tree, take charge: Charge, unused: Positive) {
  if edit @arrears.get(tree.payer(charge)) is some(own) { own.count_refund(unused) }
  tree.refund(charge, unused)
}

// Takes the grant for a hold's request.
pub fn Holds.keep(edit self, edit tree: Tree, take charge: Charge) {
  show = charge.show
  edit hold = @by_show[show]
  hold.ticket = none
  hold.keep(charge)
  @ask(edit tree, show)
}

// Asks for more of a show's arrears, if it has any. A hold never borrows, so it only joins an empty
// line, with a request that its guarantee can pay for.
pub fn Holds.ask(edit self, edit tree: Tree, show: NodeId) {
  own = @arrears.get(show) else return
  if own.ends <= tree.now() or tree.requests_of(show) > 0 { return }
  (plan, stock) = (tree.plan(), @by_show.get(show)?.stock else 0)
  bytes =
    own.next_piece(stock, plan.limits_of(show).guarantee, plan.largest_grant(show)) else return
  if not tree.is_guaranteed(show, bytes) { return }
  if not @by_show.has(show) {
    tree.expects_renewals = true
    @alarm_places.grow_to(show + 1, 0)
    @alarms.set(show, own.ends, edit @alarm_places)
  }

  @by_show.get_or_insert(show, Hold {}).ticket = tree.enqueue(show, bytes, no_berth)
}

// Changes the tree's plan as `Tree.change` does. A branch gets no refunds from before its limits
// changed, so what's held is given back first, and granted again under the new plan.
pub fn Holds.change(edit self, edit tree: Tree, revision: Revision) -> List<(Ticket, Refusal)> {
  for id in revision.changed {
    if id >= @arrears.size or revision.keeps(id) { continue }
    @arrears[id] = Arrears.new()
    @end(edit tree, id)
  }

  // Each is renewed by itself first, so that none can make up a loss from another's bytes.
  for show, edit hold in @by_show {
    hold.withdraw(edit tree, show)
    hold.keep(tree.renew(show, hold.hand_out(hold.stock), own_guarantee))
  }

  var released = List<(NodeId, Int)>()
  for show, edit hold in @by_show {
    released.push((show, tree.release(show, hold.hand_out(hold.stock))))
  }

  refused = tree.change(revision)
  for (show, bytes) in released {
    @by_show[show].keep(tree.regrant(show, bytes, own_guarantee))
    @ask(edit tree, show)
  }

  refused
}

fn Holds.end(edit self, edit tree: Tree, show: NodeId) {
  var hold = @by_show.swap_remove(show) else return
  @alarms.remove(show, edit @alarm_places)
  tree.expects_renewals = not @by_show.is_empty()
  hold.withdraw(edit tree, show)
  while hold.granted.pop() is some(charge) {
    unused = charge.bytes
    tree.refund(charge, unused)
  }
}

// Adds to a take that's short of `most`.
fn Hold.top_up(
  edit self,
  edit tree: Tree,
  show: NodeId,
  take taken: Charge?,
  most: Positive,
) -> Charge? {
  require if taken is some(charge) { charge.show == show and charge.bytes < most }
  claim if result is some(charge) { charge.show == show and charge.bytes <= most }

  if @stock == 0 { return taken }
  guarantor = taken?.guarantor else own_guarantee
  var charges = @hand_out(min(most - (taken?.bytes else 0), @stock))
  if take taken is some(charge) { charges.push(charge) }
  tree.renew(show, charges, guarantor)
}

fn Hold.withdraw(edit self, edit tree: Tree, show: NodeId) {
  if @ticket.take() is some(ticket) { tree.withdraw(show, ticket) }
}

fn Hold.keep(edit self, take granted: Charge?) {
  charge = take granted else return
  @stock += charge.bytes
  @granted.push(charge)
}

// Takes these bytes out of its newest grants, since a refund takes longer for each grant since.
fn Hold.hand_out(edit self, bytes: Int) -> List<Charge> {
  claim result.sum(each => each.bytes) == max(bytes, 0)

  var charges = List<Charge>(), left = bytes
  while left > 0 {
    edit newest = @granted.last() else panic("its grants add up to its stock")
    charge = if newest.bytes > left {
      newest.split_off(left)
    } else {
      @granted.remove(@granted.size - 1)
    }

    left -= charge.bytes
    charges.push(charge)
  }

  @stock -= bytes
  charges
}
