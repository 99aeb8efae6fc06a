// The margin as a caller sees it. A sender can't ask again until its grant has reached it, so a
// show needs as many senders as docs/guarantees.md says.

import bandwidth { Branch, Uplink }
import random { Rng }
import ./sketches { Drawn, Margin, Sketch, random_network, second }
import ./traffic { Sender, most_behind, run, under }

// What docs/guarantees.md adds to the delay.
fn fixed_delay(allows_late_turns: Bool) -> Int {
  if allows_late_turns { 102 } else { 2 }
}

// The formula in docs/guarantees.md. A show's senders have to ask for this much between them, and
// it's then short by no more than this.
fn window(margin: Int, guarantee: Int, gap: Int) -> Int {
  margin + (guarantee * gap).ceil_div(second)
}

// The rest come and go in crowds, and some of them are in a hurry for a few bytes at a time.
fn other_senders(edit rng: Rng, show: Drawn, phases: [Int]) -> List<Sender> {
  is_hurried = rng.below(4) == 0
  bytes = if is_hurried { min(1 + rng.below(3), show.sketch.largest) } else { show.sketch.largest }
  gap = if is_hurried { 5 + rng.below(15) } else { rng.below(3) * rng.below(100) }
  unused = if show.sketch.habit is :refunding { rng.below(bytes) } else { 0 }
  var senders = List<Sender>()
  for phase in 1..phases.size {
    (start, stop) = (phases[phase - 1], phases[phase])
    if phase % 2 == 0 and not is_hurried {
      senders.push(Sender { path: show.path, bytes, gap, start, stop, unused })
    } else if is_hurried and rng.below(2) == 0 {
      from = start + rng.below(stop - start)
      senders.push(Sender { path: show.path, bytes, gap, start: from, stop: from + 100, unused })
    }
  }

  senders
}

data Busy { show: Drawn, start: Int, window: Int }

// Returns how many loans were made.
fn check_random_network(seed: u32, allows_late_turns: Bool) -> Int {
  var rng = random.new(seed), senders = List<Sender>(), busy = List<Busy>(), phases: List<Int> = [0]
  timer_delay = [0, 5, 100, 400][rng.below(4)]
  var network = random_network(edit rng, timer_delay + fixed_delay(allows_late_turns))
  network.uplink.allows_late_turns = allows_late_turns
  if rng.below(2) == 0 { network.make_room_for_loans() }
  for _ in 0..5 { phases.push(phases[phases.size - 1] + 200 + rng.below(6000)) }
  end = phases[phases.size - 1]
  for show in network.shows {
    if show.sketch.habit is not :busy {
      senders.append(other_senders(edit rng, show, phases))
      continue
    }

    Sketch { guarantee, largest, .. } = show.sketch
    (start, gap) = (phases[rng.below(3)], [0, 1, 15, 300, 1000][rng.below(5)])
    unused = if rng.below(4) == 0 { rng.below(largest.ceil_div(2)) } else { 0 }
    needed = window(show.margin, guarantee, gap)
    sender = Sender { path: show.path, bytes: largest, gap, start, stop: end, unused }
    senders.grow_by(needed.ceil_div(largest - unused), sender)
    busy.push(Busy { show, start, window: needed })
  }

  outcome = run(network.uplink, senders, timer_delay, end)
  for each in busy {
    sent = under(each.show.path, outcome.sent)
    expect most_behind(sent, each.show.sketch.guarantee, each.start, end) <= each.window
  }

  outcome.loans
}

test "a show with just enough senders is never short by more than its window" (seed: u32) {
  set_time_limit(120s)
  _ = check_random_network(seed, each(false, true))
}

test "some of the random networks that test a show's window make loans" {
  set_time_limit(120s)
  expect List
      .filled_by(8, seed => check_random_network(u32(seed), allows_late_turns: true))
      .count(loans => loans > 0)
    >= 3
}

// One show is guaranteed half of 1,200 MB/s, and 200 small busy ones the rest. Returns how far it
// falls short in 20 ms, which is 12 MB of its guarantee.
fn shortfall_of(count: Size, bytes: Size, delay: Int, gap: Int) -> Int {
  allows_late_turns = each(false, true)
  timer_delay = delay - fixed_delay(allows_late_turns)
  (mb, end) = (1_000_000, 20_000)
  large = Branch { name: "large", guarantee: 600 * mb, ceiling: 600 * mb, burst: 6 * mb }
  small = List.filled_by(200, n => Branch {
    name: "{n}",
    guarantee: 3 * mb,
    ceiling: 120 * mb,
    burst: 1_200_000,
  })

  uplink = Uplink { rate: 1200 * mb, burst: 12 * mb, children: [large] + small, allows_late_turns }
  senders = List.filled(count, Sender { path: "large", bytes, gap, stop: end })
    + small.map(show => Sender { path: show.name, bytes: 16_000, gap: 0, stop: end })
  most_behind(under("large", run(uplink, senders, timer_delay, end).sent), 600 * mb, 0, end)
}

test "with 300 µs of delay, a show that's guaranteed 600 MB/s needs more than 8 small requests" {
  set_time_limit(120s)
  (delay, gap, guarantee) = (300, 600, 600_000_000)
  margin =
    Margin.of_uplink(2 * guarantee, 16_000, delay).of_child(Sketch { guarantee, largest: 16_000 })
  expect window(margin.bytes, guarantee, gap) == 50 * 16_000
  expect shortfall_of(50, 16_000, delay, gap) <= 50 * 16_000

  // No scheduler could do better, since each sender gets at most one grant in each gap.
  expect shortfall_of(8, 16_000, delay, gap) > 7_000_000
}
