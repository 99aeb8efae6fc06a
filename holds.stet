// Keeps a guarantee for a show that takes what's there, and so never waits in line itself.
//
// Once such a show is in arrears, it gets a *hold*, which asks for them as a sender would. Its
// requests are ordinary guaranteed ones, so they can do nothing to other shows that a sleeping
// sender's couldn't. The show's next takes collect what it has been granted. If they stop needing
// that, the hold ends and it's refunded.

part of tree

type Hold {
  granted: List<Charge> = [],
  // The bytes of those grants.
  stock: Int = 0,
}

type Holds {
  // By show, as far as the last that has ever been left short.
  arrears: List<Arrears> = [],
  by_show: Map<NodeId, Hold> = Map(),
  // When each hold may end. These aren't moved at each take.
  alarms: Ranking<Int>,
  alarm_places: List<u32> = [],
}

fn Holds.new() -> Holds { Holds { alarms: Ranking.new() } }

// Makes a take, and adds what's held for the show if that leaves it short.
pub fn Tree.take_with_hold(edit self, show: NodeId, most: Positive) -> Charge? {
  claim if result is some(charge) { charge.show == show and charge.bytes <= most }

  has_hold = @holds.by_show.has(show)
  if has_hold {
    if @last_asker(show) is some(:sender(_)) { return none }
    @make_way_for_take(show)
  }

  var taken = @take_available(show, most)
  if taken?.bytes != most and (has_hold or @could_send_more(show)) {
    if has_hold { taken = @top_up(show, taken, most) }
    @holds.note_short_take(show, @now())
  }

  @count_take(show, most, taken?.bytes else 0)
  taken
}

// A take gets nothing while its show has a request in line. A hold's only has to keep its place
// among other guaranteed ones, so it's withdrawn if there are none.
inline fn Tree.make_way_for_take(edit self, show: NodeId) {
  if @hold_request(show) is some(request) and @is_uncontested(show) {
    @remove_request(show, request.serial)
  }
}

// Adds what's held to a take that's short of `most`.
fn Tree.top_up(edit self, show: NodeId, take taken: Charge?, most: Positive) -> Charge? {
  require if taken is some(charge) { charge.show == show and charge.bytes < most }
  claim if result is some(charge) { charge.show == show and charge.bytes <= most }

  edit hold = @holds.by_show[show]
  if hold.stock == 0 { return taken }
  guarantor = taken?.guarantor else own_guarantee
  var charges = hold.hand_out(min(most - (taken?.bytes else 0), hold.stock))
  if take taken is some(charge) { charges.push(charge) }
  @renew(show, charges, guarantor)
}

inline fn Holds.note_short_take(edit self, show: NodeId, now: Micros) {
  @arrears.grow_to(show + 1, Arrears.new())
  @arrears[show].extend(now)
}

inline fn Tree.count_take(edit self, show: NodeId, wanted: Positive, taken: Int) {
  if show >= @holds.arrears.size { return }
  (guarantee, now) = (@plan().limits_of(show).guarantee, @now())
  @holds.arrears[show].count_take(wanted, taken, guarantee, now)
  @ask_for_arrears(show)
}

// Bytes that weren't sent don't pay off a show's arrears.
inline fn Holds.count_refund(edit self, show: NodeId, unused: Positive) {
  if edit @arrears.get(show) is some(own) { own.count_refund(unused) }
}

// Asks for more of a show's arrears, if it has any, and starts its hold if need be. A hold never
// borrows, so it only joins an empty line, with a request that its guarantee can pay for.
fn Tree.ask_for_arrears(edit self, show: NodeId) {
  own = @holds.arrears.get(show) else return
  ends = own.ends
  if ends <= @now() or @last_asker(show) is not none { return }
  (plan, stock) = (@plan(), @holds.by_show.get(show)?.stock else 0)
  bytes =
    own.next_piece(stock, plan.limits_of(show).guarantee, plan.largest_grant(show)) else return
  if not @meter(@position(show)).guarantee.has(bytes, @now()) { return }
  if not @holds.by_show.has(show) { @holds.start(show, ends) }
  _ = @add_request(show, bytes, :hold)
}

fn Holds.start(edit self, show: NodeId, ends: Int) {
  @by_show[show] = Hold {}
  @alarm_places.grow_to(show + 1, 0)
  @alarms.set(show, ends, edit @alarm_places)
}

// Takes the grant for a hold's request.
fn Tree.add_to_hold(edit self, take charge: Charge) {
  show = charge.show
  @holds.by_show[show].keep(charge)
  @ask_for_arrears(show)
}

inline fn Tree.end_expired_holds(edit self) {
  while @holds.alarms.least() is some(alarm) and alarm.value <= @now() {
    (show, ends) = (alarm.id, @holds.arrears[alarm.id].ends)
    if ends <= @now() {
      @end_hold(show)
    } else {
      @holds.alarms.set(show, ends, edit @holds.alarm_places)
    }
  }
}

fn Tree.end_hold(edit self, show: NodeId) {
  var hold = @holds.by_show.swap_remove(show) else return
  @holds.alarms.remove(show, edit @holds.alarm_places)
  @withdraw_hold(show)
  while hold.granted.pop() is some(charge) {
    unused = charge.bytes
    @give_back(charge, unused)
  }
}

// Call this just before a change of plan. A branch gets no refunds from before its limits changed,
// so what's held is given back first. Returns the bytes that each show may be granted again.
fn Tree.release_holds(edit self, revision: Revision) -> List<(NodeId, Int)> {
  for id in revision.changed {
    if id >= @holds.arrears.size or revision.keeps(id) { continue }
    @holds.arrears[id] = Arrears.new()
    @end_hold(id)
  }

  // Each is renewed by itself first, so that none can make up a loss from another's bytes.
  shows = @holds.by_show.keys()
  for show in shows {
    @withdraw_hold(show)
    charges = @holds.by_show[show].hand_out_all()
    renewed = @renew(show, charges, own_guarantee)
    @holds.by_show[show].keep(renewed)
  }

  shows.map(show => {
    charges = @holds.by_show[show].hand_out_all()
    (show, @release(show, charges))
  })
}

// Grants those bytes again, under the new plan.
fn Tree.restore_holds(edit self, released: [(NodeId, Int)]) {
  for (show, bytes) in released {
    granted = @regrant(show, bytes, own_guarantee)
    @holds.by_show[show].keep(granted)
    @ask_for_arrears(show)
  }
}

fn Tree.withdraw_hold(edit self, show: NodeId) {
  if @hold_request(show) is some(request) { @remove_request(show, request.serial) }
}

// A hold only joins an empty line, so any request that it has is its show's first.
inline fn Tree.hold_request(self, show: NodeId) -> Request? {
  first = try @nodes[@position(show)].line?.requests.first()
  if first.asker is :hold { first } else { none }
}

// Who made the newest of a show's waiting requests. If any sender is waiting, it's a sender.
inline fn Tree.last_asker(self, show: NodeId) -> Asker? {
  @nodes[@position(show)].line?.requests.last()?.asker
}

// Whether only the branches above a show keep it from having more.
fn Tree.could_send_more(self, show: NodeId) -> Bool {
  @last_asker(show) is none and @meter(@position(show)).has_room(1, @now())
}

// Whether each branch above a show has some room, and no other guaranteed request on offer.
fn Tree.is_uncontested(self, show: NodeId) -> Bool {
  var child = @position(show)
  while @meter(child).parent is some(branch) {
    if @nodes[branch].line?.offers.rival_of(child) is some(:guaranteed(_)) { return false }
    if not @meter(branch).has_room(1, @now()) { return false }
    child = branch
  }

  true
}

inline fn Tree.position(self, show: NodeId) -> At {
  @ledger.meters.look_up(show) else panic("a show that has made a take has a meter")
}

fn Hold.keep(edit self, take granted: Charge?) {
  charge = take granted else return
  @stock += charge.bytes
  @granted.push(charge)
}

// Takes these bytes out of its newest grants, since a refund takes longer for each grant since.
fn Hold.hand_out(edit self, bytes: Int) -> List<Charge> {
  claim result.sum(each => each.bytes) == max(bytes, 0)

  var charges = List<Charge>(), left = bytes
  while left > 0 {
    edit newest = @granted.last() else panic("its grants add up to its stock")
    charge = if newest.bytes > left {
      newest.split_off(left)
    } else {
      @granted.remove(@granted.size - 1)
    }

    left -= charge.bytes
    charges.push(charge)
  }

  @stock -= bytes
  charges
}

inline fn Hold.hand_out_all(edit self) -> List<Charge> { @hand_out(@stock) }
