// Whatever the other shows do, a busy one is never further behind its guarantee than its margin, as
// docs/guarantees.md gives it. This draws crowded trees in which the busy shows have the least
// bursts that docs/guarantees.md allows, and measures every stretch of time.

import random { Rng }
import ../ledger { Charge, loan_time }
import ../plan { NodeId, Uplink }
import ../tree { Ticket }
import ./rig { Rig }
import ./sketches { Network, Sketch, lowest_of, random_network, second }

type Show {
  sketch: Sketch,
  margin: Int,
  id: NodeId,
  // The phase in which a busy show starts, or the bit of each phase's draw that wakes another.
  cue: Int,
  // Whether it often sends only part of a grant.
  is_wasteful: Bool,
  is_on: Bool = false,
  tickets: Deque<Ticket> = Deque(),
  held: List<Charge> = [],
  // Its shortfall over the worst stretch that ends at `measured`, in millionths of a byte.
  behind: Int = 0,
  measured: Int = 0,
}

type Run { rng: Rng, rig: Rig, shows: List<Show> }

fn Run.ask(edit self, at: Size) {
  edit show = @shows[at]
  show.tickets.push_back(@rig.ask_up_to(edit @rng, at, show.id, show.sketch.largest))
}

// Starts and stops whole crowds at once, and has them give up or refund at once too.
fn Run.begin_phase(edit self, phase: Int) {
  draw = @rng.below(8)
  for at in 0..@shows.size {
    edit show = @shows[at]
    if not show.is_on { show.measured = @rig.now() }
    show.is_on = if show.sketch.habit is :busy {
      phase >= show.cue
    } else {
      (draw >> show.cue) % 2 == 1
    }

    while show.held.pop() is some(charge) {
      unused = 1 + @rng.below(charge.bytes)
      @rig.tree.refund(charge, unused)
    }

    if show.sketch.habit is :impatient and show.tickets.pop_front() is some(ticket) {
      @rig.tree.withdraw(show.id, ticket)
    }

    while @shows[at].is_on and @shows[at].tickets.size < 2 { @ask(at) }
  }
}

// A show that isn't busy tries for a new loan.
fn Run.try_for_loan(edit self) {
  at = @rng.below(@shows.size)
  show = @shows[at]
  if show.sketch.habit is not :busy { @rig.take_loan(edit @rng, at, show.id, show.sketch.largest) }
}

// Shows that aren't busy take what's there, whoever is waiting.
fn Run.make_takes(edit self) {
  for _ in 0..[1, 1, 3, 30][@rng.below(4)] {
    show = @shows[@rng.below(@shows.size)]
    if show.sketch.habit is :busy { continue }
    _ = @rig.tree.take_available(show.id, show.sketch.largest)
    @grant_all()
  }
}

fn Run.grant_all(edit self) {
  while take @rig.next_grant() is some((at, ticket, charge)) {
    edit show = @shows[at]
    expect show.tickets.pop_front() == ticket
    show.measure(@rig.now())

    // What's refunded at once doesn't count as sent.
    is_refunding = show.sketch.habit is :refunding
    unused = if is_refunding or show.is_wasteful { @rng.below(charge.bytes + 1) } else { 0 }
    show.behind = max(show.behind - (charge.bytes - unused) * second, 0)
    if is_refunding and @rng.below(2) == 0 {
      show.held.push(charge)
    } else if unused > 0 {
      @rig.tree.refund(charge, unused)
    }

    if show.is_on { @ask(at) }
  }
}

fn Show.measure(edit self, now: Int) {
  if @sketch.habit is not :busy or not @is_on { return }
  @behind += @sketch.guarantee * (now - @measured)
  @measured = now
  expect @behind.ceil_div(second) <= @margin
}

// Shows that were replaced ask again, and may still refund what they were granted before.
fn Run.change(edit self, network: Network, lends: Bool) {
  for at in @give_plan(network.uplink, lends) { expect @shows[at].sketch.habit is not :busy }
  for at, drawn in network.shows {
    @shows[at].id = @rig.find_show(drawn.path)
    while @shows[at].is_on and @shows[at].tickets.size < 2 { @ask(at) }
  }
}

// Returns the show of each request that's turned away.
fn Run.give_plan(edit self, uplink: Uplink, lends: Bool) -> List<Size> {
  @rig.change(Uplink { ..uplink, allows_late_turns: lends }).map(((at, ticket)) => {
    expect @shows[at].tickets.pop_front() == ticket
    at
  })
}

// Measures each busy show from now on, against its new guarantee.
fn Run.start_again(edit self, network: Network) {
  for at, edit show in @shows {
    show.measure(@rig.now())
    drawn = network.shows[at]
    (show.sketch, show.behind) = (drawn.sketch, 0)
    show.margin = drawn.margin + network.extra_margin(drawn.path)
  }
}

// Returns this plan and a few others for the same shows, with bursts that are safe in all of them.
fn with_alternatives(edit rng: Rng, first: Network, lateness: Int) -> List<Network> {
  var plans = [first] + List.filled_by(1 + rng.below(3), _ => first.redrawn(edit rng, lateness))
  for other in plans.map(each => each.uplink) {
    for edit each in plans { each.match_bursts(other) }
  }

  plans
}

// Measures each busy show against its lowest guarantee, with one margin for the whole run.
fn Run.expect_lowest(edit self, plans: [Network], lateness: Int) {
  lowest = lowest_of(edit @rng, plans, lateness)
  for at, edit show in @shows {
    (show.sketch, show.margin) = (lowest.shows[at].sketch, lowest.shows[at].margin)
  }
}

type Changes = nowhere | elsewhere | everywhere | back_and_forth

// Returns how many loans were made.
fn check_random_network(
  seed: u32,
  lends: Bool,
  changes: Changes = :nowhere,
  has_takes: Bool = false,
) -> Int {
  var rng = random.new(seed), shows = List<Show>()
  timer_delay = [0, 0, 5, 100][rng.below(4)]
  lateness = timer_delay + 2 + if lends { loan_time } else { 0 }
  var network = random_network(edit rng, lateness)
  if lends { network.make_room_for_loans() }
  plans: List<Network> = if changes is :back_and_forth {
    with_alternatives(edit rng, network, lateness)
  } else {
    [network]
  }

  rig = Rig.new(Uplink { ..plans[0].uplink, allows_late_turns: lends })
  for drawn in network.shows {
    shows.push(Show {
      sketch: drawn.sketch,
      margin: drawn.margin,
      id: rig.find_show(drawn.path),
      cue: rng.below(3),
      is_wasteful: rng.below(4) == 0,
    })
  }

  var run = Run { rng, rig, shows }
  if changes is :back_and_forth { run.expect_lowest(plans, lateness) }
  for phase in 0..30 {
    if changes is :everywhere and run.rng.below(4) == 0 {
      network = network.redrawn(edit run.rng, lateness)
      run.start_again(network)

      // A branch that's removed first comes back as a new one.
      if run.rng.below(2) == 0 {
        var without = copy network.uplink
        _ = without.children.remove(run.rng.below(without.children.size))
        _ = run.give_plan(without, lends)
      }

      run.change(network, lends)
    }

    run.begin_phase(phase)
    end = run.rig.now() + run.rng.below([500, 5000, 20_000][run.rng.below(3)])
    while run.rig.now() < end {
      run.grant_all()
      if changes is :elsewhere and run.rng.below([10, 100, 1000][phase % 3]) == 0 {
        network.stir(edit run.rng)
        run.change(network, lends)
        run.grant_all()
      }

      if changes is :back_and_forth and run.rng.below([10, 100, 1000][phase % 3]) == 0 {
        run.change(plans[run.rng.below(plans.size)], lends)
        run.grant_all()
      }

      if lends {
        run.try_for_loan()
        run.grant_all()
      }

      if has_takes { run.make_takes() }
      run.rig.sleep(run.rng.below(timer_delay + 1), end)
    }
  }

  for edit show in run.shows { show.measure(run.rig.now()) }
  run.rig.loans_made
}

test "over any stretch, a busy show is short of its guarantee by at most its margin" (seed: u32) {
  set_time_limit(120s)
  _ = check_random_network(seed, lends: false)
}

test "a busy show keeps within its margin while other shows take loans" (seed: u32) {
  set_time_limit(120s)
  _ = check_random_network(seed, lends: true)
}

test "a busy show keeps within its margin while other shows take what's there" (
  seed: u32,
  lends: Bool,
) {
  set_time_limit(120s)
  _ = check_random_network(seed, lends, has_takes: true)
}

test "a busy show keeps within its margin however often the other shows change" (
  seed: u32,
  lends: Bool,
) {
  set_time_limit(120s)
  _ = check_random_network(seed, lends, :elsewhere)
}

test "a busy show keeps within the larger margin from when it's added or its limits change" (
  seed: u32,
  lends: Bool,
) {
  set_time_limit(120s)
  _ = check_random_network(seed, lends, :everywhere)
}

test "a busy show keeps within one margin of its lowest guarantee, however often that changes" (
  seed: u32,
  lends: Bool,
) {
  set_time_limit(120s)
  _ = check_random_network(seed, lends, :back_and_forth)
}

test "some of the random networks that test a show's margin make many loans" {
  set_time_limit(120s)
  made = List.filled_by(10, seed => check_random_network(u32(seed), lends: true))
  expect made.count(loans => loans >= 50) >= 2
}
