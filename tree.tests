import ./meters { idle_time }
import ./plan { Branch, Uplink }

const second = 1_000_000

fn branch(name: Str, guarantee: Int, ceiling: Int, take children: List<Branch> = []) -> Branch {
  Branch { name, guarantee, ceiling, burst: 100, children }
}

// A tree whose senders each ask again as soon as they're granted.
type Busy { plan: Frozen<Plan>, tree: Tree, sent: Map<NodeId, Int> = Map() }

fn Busy.new(rate: Int, take children: List<Branch>) -> Busy {
  plan = Plan.new(Uplink { rate, burst: 100, children })
  Busy { tree: Tree.new(plan), plan }
}

fn Busy.id(self, path: Str) -> NodeId { @plan.find_show(path) else panic("no such show") }

fn Busy.ask(edit self, path: Str, bytes: Positive) -> Ticket { @tree.enqueue(@id(path), bytes) }

fn Busy.add_senders(edit self, path: Str, count: Int, bytes: Positive) {
  for _ in 0..count { _ = @ask(path, bytes) }
}

// Runs for some seconds, or until `awaited` is granted, and returns the time.
fn Busy.run(edit self, seconds: Int, awaited: Ticket? = none) -> Int {
  @run_until(@tree.now() + seconds * second, awaited)
}

fn Busy.run_until(edit self, end: Int, awaited: Ticket? = none) -> Int {
  loop {
    while @tree.next_grant() is some((ticket, charge)) {
      if ticket == awaited { return @tree.now() }
      @sent.get_or_insert(charge.show, 0) += charge.bytes
      _ = @tree.enqueue(charge.show, charge.bytes)
    }

    if @tree.now() == end { return end }
    @tree.advance(min(@tree.next_due() else end, end))
  }
}

// Each show's bytes a second, once the bursts that it starts with are spent.
fn Busy.rates(edit self, paths: [Str]) -> List<Int> {
  _ = @run(10)
  @sent.clear()
  _ = @run(100)
  paths.map(path => ((@sent.get(@id(path)) else 0) + 50) / 100)
}

test "a show that's alone borrows up to the lowest ceiling above it" {
  (show, publisher, rate) = each((70, 90, 70), (90, 60, 60), (500, 500, 100))
  var busy = Busy.new(100, [branch("acme", 20, publisher, [branch("hit", 10, show)])])
  busy.add_senders("acme/hit", 3, 10)
  expect busy.rates(["acme/hit"]) == [rate]
}

test "a hit with many senders leaves another show its guarantee" {
  var busy = Busy.new(100, [branch("hit", 20, 100), branch("quiet", 70, 100)])
  busy.add_senders("hit", 300, 10)
  busy.add_senders("quiet", 1, 10)
  expect busy.rates(["hit", "quiet"]) == [30, 70]
}

test "a publisher's unused guarantee goes to its own shows first" {
  var busy = Busy.new(100, [
    branch("acme", 80, 100, [branch("daily", 1, 100), branch("idle", 79, 100)]),
    branch("indie", 20, 100, [branch("hit", 1, 100)]),
  ])

  busy.add_senders("acme/daily", 1, 10)
  busy.add_senders("indie/hit", 300, 10)
  expect busy.rates(["acme/daily", "indie/hit"]) == [80, 20]
}

test "shows take turns at their publishers' savings, though one publisher has a deeper tree" {
  acme = Branch { ..branch("acme", 50, 100, [branch("daily", 1, 100)]), burst: 10_000 }
  archive = branch("archive", 1, 100, [branch("idle", 1, 100)])
  var busy =
    Busy.new(100, [acme, Branch { ..acme, name: "indie", children: acme.children + [archive] }])
  for path in ["acme/daily", "indie/daily"] { busy.add_senders(path, 1, 10) }
  expect busy.rates(["acme/daily", "indie/daily"]) == [50, 50]
}

test "shows take turns at the spare allowance, however many senders they have" {
  var busy = Busy.new(100, [branch("hit", 1, 100), branch("quiet", 1, 100)])
  busy.add_senders("hit", 300, 10)
  busy.add_senders("quiet", 1, 10)
  expect busy.rates(["hit", "quiet"]) == [50, 50]
}

test "a show at its ceiling doesn't hold up the others" {
  var busy = Busy.new(100, [branch("capped", 5, 5), branch("free", 1, 100)])
  busy.add_senders("capped", 3, 50)
  busy.add_senders("free", 1, 5)
  expect busy.rates(["capped", "free"]) == [5, 95]
}

test "a request within a guarantee goes before an older one that borrows" {
  var busy = Busy.new(100, [branch("hit", 1, 100), branch("quiet", 1, 100)])
  busy.add_senders("hit", 5, 100)
  _ = busy.run(0)
  expect busy.run(10, busy.ask("quiet", 100)) == second
  expect busy.sent[busy.id("hit")] == 100
}

test "a large request isn't starved by small ones, in its own show or any other" {
  var busy = Busy.new(100, [
    branch("acme", 2, 100, [branch("archive", 1, 100), branch("daily", 1, 100)]),
    branch("other", 1, 100),
  ])

  // This spends the show's guarantee, which then needs 100 s to pay for another.
  expect busy.run(1, busy.ask("acme/archive", 100)) == 0
  busy.add_senders(each("acme/archive", "acme/daily", "other"), 20, 1)
  start = busy.run(5)
  expect busy.run(100, busy.ask("acme/archive", 100)) - start < 2 * second
}

test "if small guaranteed requests fill the uplink, a large one goes on its own guarantee" {
  var busy = Busy.new(100, [branch("archive", 1, 100), branch("daily", 99, 100)])
  expect busy.run(1, busy.ask("archive", 100)) == 0
  busy.add_senders("daily", 20, 1)
  expect busy.run(1000, busy.ask("archive", 100)) <= 101 * second
}

fn Busy.granted(edit self) -> Charge {
  (_, charge) = @tree.next_grant() else panic("nothing was granted")
  charge
}

test "withdrawing a large request lets the ones behind it go" {
  var busy = Busy.new(100, [branch("solo", 100, 100)])
  busy.add_senders("solo", 1, 90)
  _ = busy.granted()
  large = busy.ask("solo", 100)
  middle = busy.ask("solo", 50)
  small = busy.ask("solo", 10)
  busy.tree.withdraw(busy.id("solo"), middle)
  expect busy.tree.next_grant() is none
  busy.tree.withdraw(busy.id("solo"), large)
  expect busy.tree.next_grant() is some((ticket, _)) and ticket == small
  expect busy.tree.next_due() is none
}

test "a refund brings another show's turn forward" {
  var busy = Busy.new(100, [branch("a", 50, 100), branch("b", 50, 100)])
  busy.add_senders("a", 1, 100)
  charge = busy.granted()
  busy.add_senders("b", 1, 50)
  expect busy.tree.next_due() == second / 2
  busy.tree.refund(charge, 30)
  expect busy.tree.next_due() == second / 5
}

test "refunding borrowed bytes doesn't add to the show's own guarantee" {
  var busy = Busy.new(100, [branch("solo", 1, 100)])
  busy.add_senders("solo", 2, 100)
  expect busy.granted().guarantor == 0
  busy.tree.advance(second)
  borrowed = busy.granted()
  expect borrowed.guarantor == root_height
  busy.tree.refund(borrowed, 100)
  busy.add_senders("solo", 1, 2)
  expect busy.granted().guarantor == root_height
}

test "a request skips the line only if nobody is in its way" {
  var busy = Busy.new(100, [branch("capped", 1, 1), branch("a", 1, 100), branch("b", 1, 100)])
  busy.add_senders("capped", 2, 60)
  _ = busy.granted()
  expect busy.tree.grant_at_once(busy.id("capped"), 1) is none
  expect busy.tree.grant_at_once(busy.id("a"), 41) is none
  expect busy.tree.grant_at_once(busy.id("a"), 10) is not none
  busy.add_senders("b", 1, 50)
  expect busy.tree.grant_at_once(busy.id("a"), 10) is none
}

test "a long line can be withdrawn from the back" {
  var busy = Busy.new(100, [branch("solo", 100, 100)])
  tickets = List.filled_by(100_000, _ => busy.ask("solo", 100))
  show = busy.id("solo")
  for ticket in reverse tickets { busy.tree.withdraw(show, ticket) }
  expect busy.tree.next_grant() is none and busy.tree.next_due() is none
}

test "the largest rates, bursts and requests don't overflow a pace" {
  most = Int.max_value()
  slow = Branch { name: "slow", guarantee: 1, ceiling: most, burst: most }
  fast = Branch { ..slow, name: "fast", guarantee: most - 1 }
  var tree = Tree.new(Plan.new(Uplink { rate: most, burst: most, children: [slow, fast] }))
  for _ in 0..1000 {
    for show in 1..=2 { _ = tree.enqueue(show, 1 << 56) }
    for _ in 1..=2 {
      (_, charge) = tree.next_grant() else panic("nothing was granted")
      tree.refund(charge, 1 << 56)
    }
  }

  expect tree.next_due() is none
}

test "an idle show is put away while others send, and its old grant still comes back in full" {
  var busy = Busy.new(100, [branch("idle", 1, 1), branch("other", 1, 100)])
  idle = busy.id("idle")
  _ = busy.tree.grant_at_once(idle, 20)
  charge = busy.tree.grant_at_once(idle, 20) else panic("it had to wait")
  _ = busy.tree.grant_at_once(idle, 20)
  busy.tree.advance(idle_time)
  _ = busy.tree.grant_at_once(busy.id("other"), 1)
  at = busy.tree.locate(idle)
  expect busy.tree.meter(at).shelves is not none and busy.tree.meter(0).shelves is none
  busy.tree.refund(charge, 20)
  expect busy.tree.meter(at).ceiling.room(idle_time) == 60
}

test "a show that has been put away doesn't get back a grant that has since refilled" {
  var busy = Busy.new(100, [branch("idle", 1, 100), branch("other", 1, 100)])
  idle = busy.id("idle")
  charge = busy.tree.grant_at_once(idle, 20) else panic("it had to wait")
  busy.tree.advance(second)
  _ = busy.tree.grant_at_once(idle, 50)
  busy.tree.advance(second + idle_time)
  for _ in 0..20 { _ = busy.tree.grant_at_once(busy.id("other"), 1) }
  at = busy.tree.locate(idle)
  expect busy.tree.meter(at).shelves is not none
  busy.tree.refund(charge, 20)
  expect busy.tree.meter(at).ceiling.room(second + idle_time) == 50
}

test "what's earmarked for a request that's held up can't be borrowed, but the rest can" {
  var busy = Busy.new(100, [
    branch("acme", 51, 51, [branch("archive", 1, 100), branch("daily", 50, 100)]),
    branch("hit", 1, 100),
  ])

  // The archive has spent its guarantee. Its next request passes its publisher, but not the uplink.
  expect busy.run(1, busy.ask("acme/archive", 100)) == 0
  busy.add_senders("hit", 1, 5)
  _ = busy.run(2)
  large = busy.ask("acme/archive", 100)
  _ = busy.run(0)

  // From now on its sibling keeps the publisher short.
  busy.add_senders("acme/daily", 1, 10)
  _ = busy.run(10)
  busy.sent.clear()
  _ = busy.run(20)
  expect busy.sent[busy.id("hit")] + busy.sent[busy.id("acme/daily")] >= 20 * 100 - 10
  expect busy.tree.meter(0).ceiling.room(busy.tree.now()) >= 100 - 5 - 10

  // Once it has given up, that can be borrowed too.
  busy.tree.withdraw(busy.id("acme/archive"), large)
  _ = busy.run(0)
  expect busy.tree.meter(0).ceiling.room(busy.tree.now()) < 5
}

test "a publisher with very many waiting shows isn't searched at each late wake" {
  shows = List.filled_by(20_000, n => branch("{n}", 1, 100))
  acme = Branch { ..branch("acme", 20_000, 100_000, shows), burst: 200 }
  plan = Plan.new(Uplink { rate: 1_000_000, burst: 10_000, children: [acme] })
  var tree = Tree.new(plan), grants = 0
  for id in 2..plan.size() { _ = tree.enqueue(id, 100) }

  // Each wake finds the publisher full. A search at each would look at 100 million offers.
  var searches = Set<Int>()
  publisher = tree.ledger.meters.nodes.find_where(meter => meter.id == 1) else panic("no acme")
  loop {
    while tree.next_grant() is not none { grants += 1 }
    tree.advance((tree.next_due() else break) + 5000)
    searches.add(tree.shortages[publisher].next_search)
  }

  expect grants == 20_000 and 2 <= searches.size <= 5
}

fn Busy.change(edit self, rate: Int, take children: List<Branch>) -> List<(Ticket, Refusal)> {
  @change_to(Uplink { rate, burst: 100, children })
}

fn Busy.change_to(edit self, uplink: Uplink) -> List<(Ticket, Refusal)> {
  revision = Revision.new(@plan, uplink)
  @plan = revision.after
  @tree.change(revision)
}

test "a change turns away the requests that it rules out, and the rest keep their order" {
  var busy = Busy.new(100, [branch("acme", 50, 100, [branch("a", 10, 100)]), branch("b", 1, 1)])
  for path in ["acme/a", "b"] { _ = busy.tree.grant_at_once(busy.id(path), 50) }
  tickets = [40, 10, 30, 20].map(bytes => busy.ask("acme/a", bytes))
  removed = busy.ask("b", 1)
  acme = Branch { ..branch("acme", 50, 100, [branch("a", 10, 100)]), burst: 40 }
  expect busy.change(100, [acme])
    == [(tickets[0], :too_large(20)), (tickets[2], :too_large(20)), (removed, :removed)]
  expect busy.run(1, tickets[1]) == second / 10 and busy.run(1, tickets[3]) == 3 * second / 10
  expect busy.tree.next_due() is none
}

test "a show whose tiny guarantee is raised isn't held back by what it sent under that" {
  var busy = Busy.new(100, [branch("daily", 1, 100), branch("hit", 99, 100)])
  busy.add_senders("daily", 2, 50)
  busy.add_senders("hit", 2, 10)
  _ = busy.run(10)
  _ = busy.change(100, [branch("daily", 70, 100), branch("hit", 1, 100)])
  busy.sent.clear()
  _ = busy.run(10)
  expect busy.sent[busy.id("daily")] >= 650
}

test "nothing is lent between the start of a change and its end" {
  uplink = Uplink {
    rate: 100,
    burst: 100,
    children: [branch("a", 1, 100)],
    allows_late_turns: true,
  }

  var tree = Tree.new(Plan.new(uplink))
  loan = tree.lend(0, 1, 1) else panic("there was no loan")
  expect tree.begin_change() == [loan]
  tree.repay(loan)
  expect tree.lend(0, 1, 1) is none
  _ = tree.change(Revision.new(tree.plan(), Uplink { ..uplink, rate: 200 }))
  expect tree.lend(0, 1, 1) is not none
}

// The first crowd has each had a request granted ahead of its share, and the second has not. If the
// shows that replace the first began afresh, the second would all fall due at once.
test "replacing a crowd of shows that are ahead costs a steady show nothing" {
  steady = Branch { name: "steady", guarantee: 500_000, ceiling: 500_000, burst: 1000 }
  small = Branch { name: "", guarantee: 2500, ceiling: 2500, burst: 100 }
  crowds =
    ["a", "b", "c"].map(crowd => List.filled_by(100, n => Branch { ..small, name: "{crowd}{n}" }))
  first = Uplink { rate: second, burst: 500, children: [steady] + crowds[0] + crowds[1] }
  plan = Plan.new(first)
  var busy = Busy { tree: Tree.new(plan), plan }, behind = 0
  busy.add_senders("steady", 2, 10)
  for show in crowds[0] + crowds[1] { busy.add_senders(show.name, 1, 100) }
  has_gap = each(false, true)
  for step in 0..600 {
    if step == 200 {
      if has_gap {
        _ = busy.change_to(Uplink { ..first, children: [steady] + crowds[1] })
      }

      _ = busy.change_to(Uplink { ..first, children: [steady] + crowds[1] + crowds[2] })
      for show in crowds[2] { busy.add_senders(show.name, 1, 1) }
    }

    busy.sent.clear()
    _ = busy.run_until(busy.tree.now() + 100)
    behind = max(behind + 50 - (busy.sent.get(1) else 0), 0)

    // This is its margin, as docs/guarantees.md gives it.
    expect behind <= 3 * 10 + 1 + (4 * 100 + 2) / 2
  }
}

// The other shows share what hit isn't guaranteed of 10 MB/s.
fn beside_others(guarantee: Int, others: Size, burst: Int) -> Uplink {
  rate = 10_000_000
  hit = Branch { name: "hit", guarantee, ceiling: rate, burst: 1_000_000 }
  other = Branch { ..hit, guarantee: (rate - guarantee) / others, burst }
  children = [hit] + List.filled_by(others, n => Branch { ..other, name: "{n}" })
  Uplink { rate, burst: 1_000_000, children }
}

// From 2 s to `end`, the plans take turns. Returns the longest that hit then went without a grant.
fn Busy.alternate(edit self, plans: [Uplink], period: Int, end: Int) -> Int {
  for show in plans[0].children {
    @add_senders(show.name, if show.name == "hit" { 4 } else { 1 }, 16_000)
  }

  (hit, start) = (@id("hit"), @run(2))
  @sent.clear()
  var last_grant = start, longest = 0
  for time in start..end by 1000 {
    if time % period == 0 { _ = @change_to(plans[(time / period + 1) % 2]) }
    before = @sent.get(hit)
    longest = max(longest, @run_until(time + 1000) - last_grant)
    if @sent.get(hit) != before { last_grant = time }
  }

  longest
}

test "a show that's raised and put back each second keeps its guarantee beside 10,000 others" {
  set_time_limit(120s)
  plans = [1_000_000, 2_000_000].map(guarantee => beside_others(guarantee, 10_000, 200_000))
  plan = Plan.new(plans[0])
  var busy = Busy { tree: Tree.new(plan), plan }
  expect busy.alternate(plans, second, 60 * second) < second / 4
  expect busy.sent[busy.id("hit")] >= 57_000_000
}

test "every show keeps its guarantee while one is raised and put back each millisecond" {
  set_time_limit(120s)
  plans = [1_000_000, 5_000_000].map(guarantee => beside_others(guarantee, 10, 20_000_000))
  plan = Plan.new(plans[0])
  var busy = Busy { tree: Tree.new(plan), plan }
  _ = busy.alternate(plans, 1000, 7 * second)
  expect (busy.sent.get(busy.id("hit")) else 0) >= 4_500_000
  for n in 0..10 { expect busy.sent[busy.id("{n}")] >= 2_000_000 }
}

test "a show keeps its guarantee while its publisher is raised and put back for a sibling" {
  set_time_limit(120s)
  (low, period) = (each(1, 1_000_000), each(second / 10, 5 * second))
  plans = [low, 5_000_000].map(guarantee => {
    var uplink = beside_others(guarantee + 1_000_000, 2000, 200_000)
    edit acme = uplink.children[0]
    acme.children = [
      Branch { ..acme, guarantee },
      Branch { ..acme, name: "daily", guarantee: 1_000_000 },
    ]
    acme.name = "acme"
    uplink
  })

  plan = Plan.new(plans[0])
  var busy = Busy { tree: Tree.new(plan), plan }
  for n in 0..2000 { busy.add_senders("{n}", 1, 16_000) }
  for path in ["acme/hit", "acme/daily"] { busy.add_senders(path, 4, 16_000) }
  for turn in 1..=20 * second / period {
    _ = busy.run_until(turn * period)
    _ = busy.change_to(plans[turn % 2])

    // This is its margin, as docs/guarantees.md gives it.
    expect busy.sent[busy.id("acme/daily")] >= turn * period - 183_000
  }
}

test "a renewed grant passes the line, but never with what would have overflowed" {
  var busy = Busy.new(100, [branch("a", 50, 100), branch("b", 25, 100), branch("c", 25, 100)])
  a = busy.id("a")
  unsent = busy.tree.grant_at_once(a, 40) else panic("it had to wait")

  // The uplink is emptied now or when it has gained 30 bytes, and then saves up 10 for c.
  (time, there, renewed) = each((0, 60, 40), (300_000, 90, 10))
  busy.tree.advance(time)
  expect busy.tree.grant_at_once(busy.id("b"), there) is not none
  waiting = busy.ask("c", 50)
  busy.tree.advance(time + 100_000)
  expect busy.tree.renew(a, [unsent], own_guarantee)?.bytes == renewed
  expect busy.run(1, waiting) == time + 500_000
}
