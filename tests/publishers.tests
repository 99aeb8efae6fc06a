// A publisher whose shows have to borrow most of its guarantee, beside crowds that save up and
// spend again and again. It and the branches above it have the least bursts that docs/guarantees.md
// allows.

import random { Rng }
import ../ledger { loan_time }
import ../plan { Branch, NodeId, Uplink }
import ./rig { Rig }
import ./sketches { Margin, Sketch, second }

const rate = 1_000_000
const largest = 20

fn show(edit rng: Rng, name: Str, guarantee: Int, savings: Int) -> Branch {
  Branch { name, guarantee, ceiling: rate, burst: largest * (1 + rng.below(savings)) }
}

// These are promised all of `guarantee`. Either they're shows, or they're another publisher and its
// shows, which borrow from it.
fn outsiders(edit rng: Rng, guarantee: Int) -> List<Branch> {
  count = 1 + rng.below(20)
  if rng.below(3) > 0 {
    return List.filled_by(count, n => show(edit rng, "{n}", guarantee / count, 10))
  }

  children = List.filled_by(count, n => show(edit rng, "{n}", guarantee / count / 10, 3))
  [Branch { ..show(edit rng, "rival", guarantee, 100), children }]
}

fn uplink_margin(lateness: Int) -> Margin { Margin.of_uplink(rate, largest, lateness) }

fn savings(branches: [Branch]) -> Int { branches.sum(each => each.burst + savings(each.children)) }

// The publisher that's being watched, with any that are above it.
data Family { top: Branch, path: Text, watched: Branch }

// `outside` is what the branches outside this one can save up.
fn family(edit rng: Rng, guarantee: Int, above: Margin, outside: Int, depth: Int) -> Family {
  margin = above.of_child(Sketch { guarantee, largest, children: [Sketch { guarantee, largest }] })
  var top = Branch {
    name: "acme",
    guarantee,
    ceiling: guarantee * [1, 1, 2, 1000][rng.below(4)],
    burst: margin.bytes + outside,
  }

  // Its own shows have the least ceilings that are allowed, and some have savings to spend.
  if depth == 0 {
    for n in 0..1 + rng.below(3) {
      top.children.push(Branch {
        name: "{n}",
        guarantee: guarantee / [3, 10, 1000][rng.below(3)],
        ceiling: rate,
        burst: uplink_margin(above.lateness).bytes + [0, 0, 2000][rng.below(3)],
      })
    }

    return Family { top, path: "acme", watched: top }
  }

  part = guarantee * (3 + rng.below(6)) / 10
  others = outsiders(edit rng, guarantee - part)
  inner = family(edit rng, part, margin, outside + savings(others), depth - 1)
  top.children = [inner.top] + others
  Family { top, path: "acme/{inner.path}", watched: inner.watched }
}

type Run {
  rng: Rng,
  rig: Rig,
  own: List<NodeId>,
  others: List<NodeId>,
  is_crowd_on: Bool = false,
  lends: Bool,
  guarantee: Int,
  // The publisher's shortfall over the worst stretch that ends now, in millionths of a byte.
  behind: Int = 0,
  worst: Int = 0,
}

fn Run.ask(edit self, id: NodeId) { _ = @rig.ask_up_to(edit @rng, id, id, largest) }

fn Run.go_on(edit self, time: Int, timer_delay: Int) {
  end = @rig.now() + time
  while @rig.now() < end {
    if @lends {
      desk = @rng.below(@others.size)
      @rig.take_loan(edit @rng, desk, @others[desk], 3)
    }

    while @rig.next_grant() is some((id, _, charge)) {
      if @own.has(id) { @behind = max(@behind - charge.bytes * second, 0) }
      if @own.has(id) or @is_crowd_on { @ask(id) }
    }

    before = @rig.now()
    @rig.sleep(@rng.below(timer_delay + 1), end)
    @behind += @guarantee * (@rig.now() - before)
    @worst = max(@worst, @behind)
  }
}

// Returns how many loans were made.
fn check_random_network(seed: u32, lends: Bool) -> Int {
  var rng = random.new(seed)
  timer_delay = [0, 5, 100][rng.below(3)]
  margin = uplink_margin(timer_delay + 2 + if lends { loan_time } else { 0 })
  part = rate * (3 + rng.below(6)) / 10
  others = outsiders(edit rng, rate - part)
  Family { top, path, watched } = family(edit rng, part, margin, savings(others), rng.below(2))
  burst = margin.bytes * [1, 1, 20][rng.below(3)]
  rig = Rig.new(Uplink { rate, burst, children: [top] + others, allows_late_turns: lends })
  own = watched.children.map(each => rig.find_show("{path}/{each.name}"))
  plan = rig.tree.plan()
  shows = List.filled_by(plan.size(), id => NodeId(id)).filter(id => plan.height(id) == 0)
  var run = Run {
    rng,
    rig,
    own,
    others: shows.filter(id => not own.has(id)),
    lends,
    guarantee: watched.guarantee,
  }

  for id in own {
    for _ in 0..2 { run.ask(id) }
  }

  // What the publisher sends while the crowd rests does it no good later, so each round is another
  // chance to fall further behind.
  for _ in 0..6 {
    run.is_crowd_on = true
    for id in copy run.others { run.ask(id) }
    run.go_on(run.rng.below(20_000), timer_delay)
    run.is_crowd_on = false
    run.go_on(run.rng.below(20_000), timer_delay)
  }

  expect run.worst.ceil_div(second) <= watched.burst + savings(watched.children)
  run.rig.loans_made
}

test "a publisher with a safe burst is short by at most that and its own shows' bursts" (
  seed: u32,
) {
  set_time_limit(120s)
  _ = check_random_network(seed, lends: false)
}

test "a publisher with a safe burst keeps its guarantee while other shows take loans" (seed: u32) {
  set_time_limit(120s)
  _ = check_random_network(seed, lends: true)
}

test "some of the random networks that test a publisher's guarantee make many loans" {
  set_time_limit(120s)
  made = List.filled_by(20, seed => check_random_network(u32(seed), lends: true))
  expect made.count(loans => loans >= 50) >= 2
}
