// Whatever the other shows do, a busy one is never further behind its guarantee than its margin, as
// README.md gives it. This draws crowded trees in which the busy shows have the least bursts that
// the README allows, and measures every stretch of time.

import random { Rng }
import ../plan { Branch, NodeId, Plan, Uplink }
import ../tree { Charge, Ticket, Tree }

const second = 1_000_000

// A busy show always has a request waiting, once it has started. The rest come and go in crowds.
type Habit = busy | crowd | impatient | refunding

// A branch before it has a burst. `largest` is the largest request that's made in it.
data Sketch { guarantee: Int, largest: Int, habit: Habit = :crowd, children: List<Sketch> = [] }

fn largest_of(sketches: [Sketch]) -> Int {
  sketches.map(each => each.largest).max() else panic("there are none")
}

// A few large branches and a crowd of small shows, which are usually promised all of `rate`.
fn random_sketches(edit rng: Rng, rate: Int, depth: Int) -> List<Sketch> {
  large = 1 + rng.below(2)
  small = rng.below(50)
  for_large = rate * (1 + rng.below(9)) / 10
  var sketches = List<Sketch>()
  for _ in 0..large {
    guarantee = for_large / large
    if depth > 1 and rng.below(2) == 0 {
      children = random_sketches(edit rng, guarantee, depth - 1)
      sketches.push(Sketch { guarantee, largest: largest_of(children), children })
    } else {
      sketches.push(Sketch { guarantee, largest: 5 + rng.below(20), habit: :busy })
    }
  }

  size = 5 + rng.below(60)
  usual = Habit.all[rng.below(4)]
  for _ in 0..small {
    sketches.push(Sketch {
      guarantee: (rate - for_large) / small / if rng.below(20) == 0 { 2 } else { 1 },
      largest: if rng.below(4) == 0 { 1 + rng.below(size) } else { size },
      habit: if rng.below(4) == 0 { Habit.all[rng.below(4)] } else { usual },
    })
  }

  sketches
}

// The README's formula. `lateness` is in microseconds.
data Margin { bytes: Int, guarantee: Int, lateness: Int }

fn Margin.of_uplink(rate: Int, largest: Int, lateness: Int) -> Margin {
  Margin { bytes: 4 * largest + (rate * lateness).ceil_div(second), guarantee: rate, lateness }
}

fn Margin.of_child(self, child: Sketch) -> Margin {
  bytes = (if child.children.is_empty() { 3 } else { 8 }) * child.largest
    + (child.guarantee * @lateness).ceil_div(second)
    + (@bytes * child.guarantee).ceil_div(@guarantee)
  Margin { ..self, bytes, guarantee: child.guarantee }
}

type Show {
  path: Text,
  sketch: Sketch,
  margin: Int,
  id: NodeId = 0,
  // The phase in which a busy show starts, or the bit of each phase's draw that wakes another.
  cue: Int,
  // Whether it often sends only part of a grant.
  is_wasteful: Bool,
  is_on: Bool = false,
  tickets: Deque<Ticket> = Deque(),
  held: List<Charge> = [],
  // Its shortfall over the worst stretch that ends at `measured`, in millionths of a byte.
  behind: Int = 0,
  measured: Int = 0,
}

// Other shows get any burst, from just one request to long savings.
fn branches(
  edit rng: Rng,
  sketches: [Sketch],
  above: Margin,
  folder: Str,
  edit shows: List<Show>,
) -> List<Branch> {
  var found = List<Branch>()
  savings = [1, 2, 10, 100][rng.below(4)]
  for n, sketch in sketches {
    margin = above.of_child(sketch)
    is_show = sketch.children.is_empty()
    found.push(Branch {
      name: "{n}",
      guarantee: sketch.guarantee,
      ceiling: sketch.guarantee * [1, 1, 2, 1000][rng.below(4)],
      burst: if is_show and sketch.habit is not :busy {
        savings * sketch.largest
      } else {
        margin.bytes
      },
      children: branches(edit rng, sketch.children, margin, "{folder}{n}/", edit shows),
    })

    if is_show {
      shows.push(Show {
        path: "{folder}{n}",
        sketch,
        margin: margin.bytes,
        cue: rng.below(3),
        is_wasteful: rng.below(4) == 0,
      })
    }
  }

  found
}

type Run { rng: Rng, tree: Tree, shows: List<Show>, askers: Map<Ticket, Size> = Map() }

fn Run.ask(edit self, at: Size) {
  edit show = @shows[at]
  largest = show.sketch.largest
  bytes = if @rng.below(3) == 0 { 1 + @rng.below(largest) } else { largest }
  ticket = @tree.enqueue(show.id, bytes)
  show.tickets.push_back(ticket)
  @askers[ticket] = at
}

// Starts and stops whole crowds at once, and has them give up or refund at once too.
fn Run.begin_phase(edit self, phase: Int) {
  draw = @rng.below(8)
  for at in 0..@shows.size {
    edit show = @shows[at]
    if not show.is_on { show.measured = @tree.now }
    show.is_on = if show.sketch.habit is :busy {
      phase >= show.cue
    } else {
      (draw >> show.cue) % 2 == 1
    }

    while show.held.pop() is some(charge) {
      unused = 1 + @rng.below(charge.bytes)
      @tree.refund(charge, unused)
    }

    if show.sketch.habit is :impatient and show.tickets.pop_front() is some(ticket) {
      @tree.withdraw(show.id, ticket)
    }

    while @shows[at].is_on and @shows[at].tickets.size < 2 { @ask(at) }
  }
}

fn Run.grant_all(edit self) {
  while take @tree.next_grant() is some((ticket, charge)) {
    at = @askers.swap_remove(ticket) else panic("an unknown ticket was granted")
    edit show = @shows[at]
    expect show.tickets.pop_front() == ticket
    show.measure(@tree.now)

    // What's refunded at once doesn't count as sent.
    is_refunding = show.sketch.habit is :refunding
    unused = if is_refunding or show.is_wasteful { @rng.below(charge.bytes + 1) } else { 0 }
    show.behind = max(show.behind - (charge.bytes - unused) * second, 0)
    if is_refunding and @rng.below(2) == 0 {
      show.held.push(charge)
    } else if unused > 0 {
      @tree.refund(charge, unused)
    }

    if show.is_on { @ask(at) }
  }
}

fn Show.measure(edit self, now: Int) {
  if @sketch.habit is not :busy or not @is_on { return }
  @behind += @sketch.guarantee * (now - @measured)
  @measured = now
  expect @behind.ceil_div(second) <= @margin
}

test "over any stretch, a busy show is short of its guarantee by at most its margin" (seed: u32) {
  set_time_limit(120s)
  var rng = random.new(seed), shows = List<Show>()
  rate = 500_000 + rng.below(1_000_000)
  timer_delay = [0, 0, 5, 100][rng.below(4)]
  sketches = random_sketches(edit rng, rate, 3)
  margin = Margin.of_uplink(rate, largest_of(sketches), timer_delay + 2)
  children = branches(edit rng, sketches, margin, "", edit shows)
  plan = Plan.new(Uplink { rate, burst: margin.bytes * [1, 1, 20][rng.below(3)], children })
  for edit show in shows {
    show.id = plan.find_show(show.path) else panic("no such show")
  }

  var run = Run { rng, tree: Tree.new(plan), shows }
  for phase in 0..30 {
    run.begin_phase(phase)
    end = run.tree.now + run.rng.below([500, 5000, 20_000][run.rng.below(3)])
    while run.tree.now < end {
      run.grant_all()
      run.tree.advance(min((run.tree.next_due() else end) + run.rng.below(timer_delay + 1), end))
    }
  }

  for edit show in run.shows { show.measure(run.tree.now) }
}
