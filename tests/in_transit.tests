// The ceiling's proof stops where threads carry loans and refunds between a desk and the scheduler.
// Here each of those trips takes any time, and they arrive in any order.

import random { Rng }
import ../desk { Desk, Visit }
import ../ledger { Charge, Loan }
import ../plan { Branch, NodeId, Plan, Uplink }
import ../tree { Tree }
import ./traffic { Sent, check_ceilings }

const paths: List<Text> = ["acme/a", "acme/b", "solo"]
const desk_count = 3

data Asker { desk: Size, show: Size, bytes: Int }

// `at` is the grant's position in `sent`.
type Held { desk: Size, at: Size, charge: Charge }

type Trip = ask(Asker, Visit) | accept(Loan) | hand_in(Loan) | repay(Loan) | refund(Charge, Int)

type World {
  rng: Rng,
  tree: Tree,
  ids: List<NodeId>,
  desks: List<Desk>,
  trips: List<Trip> = [],
  held: List<Held> = [],
  sent: List<Sent> = [],
  now: Int = 0,
  draws: Int = 0,
}

fn World.record(edit self, asker: Asker, take charge: Charge) {
  expect charge.bytes == asker.bytes
  @held.push(Held { desk: asker.desk, at: @sent.size, charge })
  @sent.push(Sent { path: paths[asker.show], bytes: asker.bytes, asked: @now, granted: @now })
}

fn World.ask(edit self, asker: Asker) {
  if @desks[asker.desk].draw(@ids[asker.show], asker.bytes, @now) is some(charge) {
    @draws += 1
    @record(asker, charge)
  } else {
    @trips.push(:ask(asker, @desks[asker.desk].start_visit(@ids[asker.show], @now)))
  }
}

fn World.refund(edit self) {
  if @held.is_empty() { return }
  Held { desk, at, charge } = take @held.remove(max(@held.size - 1 - @rng.below(40), 0))
  unused = 1 + @rng.below(charge.bytes)
  @sent[at].bytes -= unused
  passed_on = if charge.is_from_loan { @desks[desk].refund(charge, unused) } else { some(charge) }
  if take passed_on is some(rest) { @trips.push(:refund(rest, unused)) }
}

fn World.arrive(edit self) {
  if @trips.is_empty() { return }
  trip = @trips.swap_remove(@rng.below(@trips.size))
  if trip is not :accept(_) | :hand_in(_) { @tree.advance(@now) }
  match take trip {
    :ask(asker, visit) => @serve(asker, visit)
    :accept(loan) => @desks[loan.desk].accept(loan)
    :hand_in(loan) => @trips.push(:repay(@desks[loan.desk].hand_in(loan)))
    :repay(loan) => @tree.repay(loan)
    :refund(charge, unused) => @tree.refund(charge, unused)
  }

  // A thread that's stopped partway does its recalls again.
  for loan in @tree.take_recalls() {
    for _ in 0..=@rng.below(2) { @trips.push(:hand_in(loan)) }
  }
}

// A request that has to wait recalls the loans in its way, and then gives up.
fn World.serve(edit self, asker: Asker, visit: Visit) {
  show = @ids[asker.show]
  if visit.repays is some(loan) { @tree.repay(loan) }
  if @tree.grant_at_once(show, asker.bytes) is some(charge) {
    @record(asker, charge)
    if @tree.lend(asker.desk, show, asker.bytes) is some(loan) { @trips.push(:accept(loan)) }
  } else {
    @tree.withdraw(show, @tree.enqueue(show, asker.bytes))
  }
}

fn branch(edit rng: Rng, name: Str, take children: List<Branch> = []) -> Branch {
  ceiling = [1000, 100_000, 1_000_000][rng.below(3)]
  Branch { name, guarantee: 1 + 10 * children.size, ceiling, burst: 60 + rng.below(300), children }
}

test "however late loans and refunds arrive, no ceiling is passed and no byte stays lent" (
  seed: u32,
) {
  set_time_limit(120s)
  var rng = random.new(seed)
  shows = ["a", "b"].map(name => branch(edit rng, name))
  children: List<Branch> = [branch(edit rng, "acme", shows), branch(edit rng, "solo")]
  uplink = Uplink { rate: 500_000, burst: 100 + rng.below(400), children, allows_late_turns: true }
  plan = Plan.new(uplink)
  ids = paths.map(path => plan.find_show(path) else panic("no such show"))
  var world = World { rng, tree: Tree.new(plan), ids, desks: List.filled(desk_count, Desk.new()) }

  // The first loan is drawn on at once.
  world.ask(Asker { desk: 0, show: 0, bytes: 1 })
  for _ in 0..2 { world.arrive() }
  world.ask(Asker { desk: 0, show: 0, bytes: 1 })
  expect world.draws == 1
  for _ in 0..1000 {
    desk = world.rng.below(desk_count)
    largest = plan.largest_grant(ids[desk])
    match world.rng.below(40) {
      0 => world.ask(Asker { desk, show: desk, bytes: 1 + world.rng.below(largest) })
      1 => world.ask(Asker { desk, show: world.rng.below(paths.size), bytes: 1 })
      2..=4 => world.refund()
      // The longest of these lets nodes be put away.
      5..=8 => world.now += world.rng.below([5, 30, 150, 8000][world.rng.below(4)])
      9..=26 => world.arrive()
      else => world.ask(Asker { desk, show: desk, bytes: 1 + world.rng.below(6) })
    }
  }

  while not world.trips.is_empty() { world.arrive() }
  check_ceilings(uplink, world.sent)

  // Once the desks have handed in what they have, each can have a loan again.
  for desk in 0..desk_count {
    if world.desks[desk].start_visit(ids[desk], world.now).repays is some(loan) {
      world.trips.push(:repay(loan))
      world.arrive()
    }
  }

  for desk in 0..desk_count {
    // A day is enough to refill even the guarantees.
    world.tree.advance(world.tree.now() + 24h.micros())
    expect world.tree.lend(desk, ids[desk], 1) is not none
  }
}
