// On a full uplink, allowance is held for a show that only takes, so that it gets its guarantee.

import bandwidth { Branch, Limiter, ManualClock, Uplink }
import random { Rng }
import tasks
import ./by_hand { expect_turn, set_clock, wants }
import ./sketches { Drawn, random_network }
import ./stage { play }
import ./traffic { Change, Sender, Sent, most_behind, run, under }

const mb = 1_000_000
const second = 1_000_000

const hit = Branch { name: "hit", guarantee: 10 * mb, ceiling: 100 * mb, burst: mb }
const daily = Branch { ..hit, name: "daily", guarantee: 50 * mb }
const uplink = Uplink { rate: 100 * mb, burst: mb, children: [hit, daily] }

fn sent_between(path: Str, sent: [Sent], start: Int, end: Int) -> Int {
  under(path, sent).filter(each => start <= each.granted < end).sum(each => each.bytes)
}

fn expect_guarantees(of_hit: Int, of_daily: Int) {
  expect of_daily >= 98 * mb
  expect of_hit >= 19 * mb
  expect of_hit + of_daily >= 196 * mb
}

test "a show that only takes gets its guarantee though it's last in its loop"
    with bandwidth, Limiter = bandwidth.new(uplink) {
  set_time_limit(120s)
  shows = ["hit", "daily"].map(name => bandwidth.find_show(name))
  var sent = [0, 0]
  for ms in 0..3000 {
    for at, show in shows {
      bytes = List.filled_by(8, _ => show.take_available(16_000).bytes).sum()
      if ms >= 1000 { sent[at] += bytes }
    }

    ManualClock.advance(1ms)
  }

  expect_guarantees(sent[0], sent[1])
}

const sleeper = Sender { path: "hit", bytes: 16_000, gap: 0, stop: 5 * second }
const taker = Sender { path: "daily", bytes: 16_000, gap: 1000, stop: 3 * second, waits: false }

test "a taker gets its guarantee beside sleeping borrowers, who have it all back once it stops" {
  set_time_limit(120s)
  sent = run(uplink, List.filled(8, sleeper) + List.filled(8, taker), 0, 5 * second).sent
  expect_guarantees(
    sent_between("hit", sent, second, 3 * second),
    sent_between("daily", sent, second, 3 * second),
  )

  expect sent_between("hit", sent, 4 * second, 5 * second) >= 99 * mb
}

// Each millisecond, hit takes all that it can, and then daily has its turn. Returns what daily sent
// in the last 100 ms, once it has checked that the uplink was full.
fn after_hit(turn: fn() -> Int) -> Int {
  var sent = 0, total = 0
  for ms in 0..200 {
    (of_hit, of_daily) = (wants("hit", mb), turn())
    if ms >= 100 { (sent, total) = (sent + of_daily, total + of_hit + of_daily) }
    ManualClock.advance(1ms)
  }

  expect total == 10 * mb
  sent
}

test "one take a millisecond gets a show its guarantee, and no more is held than it wants"
    with bandwidth {
  (most, expected) = each((16_000, 1_600_000), (50_000, 5 * mb), (1 << 56, 5 * mb))

  // With the largest burst, hit never has to borrow.
  rival = Branch { ..hit, burst: each(mb, Int.max_value()) }
  allows_late_turns = each(false, true)
  with Limiter = bandwidth.new(Uplink { ..uplink, children: [rival, daily], allows_late_turns }) {
    expect after_hit(() => wants("daily", most)) == expected
  }
}

test "a show that has come to want little has nothing more held for it" with bandwidth {
  saver = Branch { ..daily, burst: Int.max_value() }
  with Limiter = bandwidth.new(Uplink { ..uplink, children: [hit, saver] }) {
    expect after_hit(() => List.filled_by(20, _ => wants("daily", 10_000)).sum()) == 5 * mb
    expect after_hit(() => send_half("daily", 10_000)) == 500_000
  }
}

fn send_half(path: Str, most: Size) -> Int {
  grant = bandwidth.find_show(path).take_available(most)
  (unused, sent) = (grant.bytes / 2, grant.bytes.ceil_div(2))
  grant.refund(unused)
  sent
}

test "bytes that are refunded at once don't count toward a taker's guarantee"
    with bandwidth, Limiter = bandwidth.new(uplink) {
  sent = after_hit(() => List.filled_by(20, _ => send_half("daily", 10_000)).sum())

  // A hold only asks for whole takes, so it can leave the show short by part of one.
  expect 5 * mb - 10_000 < sent <= 5 * mb
}

// Leaves 10,000 bytes held for each of daily's takes at 1 ms, and then empties the uplink at 2 ms.
fn leave_daily_short(takes: Int) {
  for (of_hit, count) in [(mb, 1), (100_000, takes)] {
    expect wants("hit", mb) == of_hit
    for _ in 0..count { expect wants("daily", 10_000) == 0 }
    ManualClock.advance(1ms)
  }

  expect wants("hit", mb) == 100_000 - takes * 10_000
}

test "what's held survives a cut in the uplink's rate, and can be taken in parts"
    with bandwidth, Limiter = bandwidth.new(uplink) {
  leave_daily_short(takes: 1)
  bandwidth.change_plan(Uplink { ..uplink, rate: 80 * mb })
  expect wants("hit", mb) == 0
  expect wants("daily", 4000) == 4000 and wants("daily", 10_000) == 6000
}

test "a take that needed what was held keeps the rest held for another 10 ms"
    with bandwidth, Limiter = bandwidth.new(uplink) {
  leave_daily_short(takes: 1)
  expect wants("daily", 4000) == 4000
  for (time, expected) in [(11ms, 900_000), (11_999us, 99_900), (12ms, 6100)] {
    set_clock(time)
    expect wants("hit", mb) == expected
  }
}

test "what's held goes back 10 ms after the last take that needed it, and wakes a sleeper"
    with bandwidth, Limiter = bandwidth.new(uplink) {
  leave_daily_short(takes: 2)
  expect_turn("hit", 920_000, 11ms, () => {})
}

test "what's held goes back at once if its show is removed, and not to a later show at its path"
    with bandwidth, Limiter = bandwidth.new(uplink) {
  leave_daily_short(takes: 2)
  bandwidth.change_plan(Uplink { ..uplink, children: [hit] })
  bandwidth.change_plan(uplink)
  expect wants("daily", mb) == 0 and wants("hit", mb) == 20_000
}

test "a take doesn't get what's held while its own show has a request waiting"
    with bandwidth, Limiter = bandwidth.new(uplink) {
  leave_daily_short(takes: 2)
  _ = tasks.all(
    () => {
      expect tasks.limit_waits(
        2h,
        () => bandwidth.find_show("daily").acquire(1).bytes,
      ) fails :timed_out
    },
    () => {
      _ = tasks.sleep(1h)
      expect wants("daily", mb) == 0
    },
  )

  expect wants("daily", mb) == 20_000
}

test "a large borrower gets its turns beside shows that have bytes held for them" {
  set_time_limit(120s)
  archive = Branch { ..hit, name: "archive", guarantee: 1 }
  large = Sender { ..sleeper, path: "archive", bytes: mb / 2 }
  takers = List.filled(8, Sender { ..taker, path: "hit" }) + List.filled(8, taker)
  sent = play(Uplink { ..uplink, children: [hit, daily, archive] }, [large] + takers, 0, second)

  // What the others' guarantees leave over pays for a request every 12.5 ms.
  expect most_behind(under("archive", sent), 40 * mb, second / 10, second) <= mb
  expect sent_between("daily", sent, 0, second) >= 49 * mb
}

// What docs/guarantees.md adds to the delay for a show that only takes.
const takers_delay = 10_000

// Between them, these want just twice the show's guarantee.
fn steady_takers(edit rng: Rng, show: Drawn, start: Int, stop: Int) -> List<Sender> {
  gap = [300, 1000, 1000, 4000][rng.below(4)]
  wanted = (2 * show.sketch.guarantee * gap).ceil_div(second)
  count = wanted.ceil_div(show.sketch.largest)
  bytes = wanted.ceil_div(count)
  List.filled(count, Sender { path: show.path, bytes, gap, start, stop, waits: false })
}

// These come and go in crowds, and spend what they've saved by either call.
fn rivals(edit rng: Rng, show: Drawn, phases: [Int]) -> List<Sender> {
  (bytes, waits) = (show.sketch.largest, rng.below(2) == 0)
  gap = if waits { 0 } else { [50, 1000, 9000][rng.below(3)] }
  unused = if show.sketch.habit is :refunding { rng.below(bytes) } else { 0 }
  phases.chunks(2)
    .map(on => Sender { path: show.path, bytes, gap, start: on[0], stop: on[1], unused, waits })
}

// The busy shows take if `are_takers`, and otherwise sleep, with bursts that allow for no takes.
fn check_random_network(seed: u32, are_takers: Bool) {
  var rng = random.new(seed), senders = List<Sender>(), phases: List<Int> = [0]
  timer_delay = [0, 5, 100, 400][rng.below(4)]
  network = random_network(edit rng, timer_delay + 2 + if are_takers { takers_delay } else { 0 })
  for _ in 0..7 {
    phases.push(phases[phases.size - 1] + 200 + rng.below(20_000))
  }

  (start, end) = (phases[rng.below(3)], phases[7])
  for show in network.shows {
    bytes = show.sketch.largest
    if show.sketch.habit is not :busy {
      senders.append(rivals(edit rng, show, phases))
    } else if are_takers {
      senders.append(steady_takers(edit rng, show, start, end))
    } else {
      sender = Sender { path: show.path, bytes, gap: 0, start, stop: end }
      senders.grow_by(show.margin.ceil_div(bytes), sender)
    }
  }

  // A branch whose limits change gets nothing back from earlier grants.
  changes = List.filled_by(rng.below(2) * (end / 1500 - 1), n => Change {
    at: (n + 1) * 1500,
    uplink: Uplink { ..network.uplink, burst: network.uplink.burst + n + 1 },
  })

  sent = play(network.uplink, senders, timer_delay, end, changes)
  for show in network.shows.filter(each => each.sketch.habit is :busy) {
    expect most_behind(under(show.path, sent), show.sketch.guarantee, start, end) <= show.margin
  }
}

test "a show that keeps taking is never short of its guarantee by more than its margin" (
  seed: u32,
) {
  set_time_limit(120s)
  check_random_network(seed, are_takers: true)
}

test "a show that sleeps loses nothing to takes, and needs no more burst for them" (seed: u32) {
  set_time_limit(120s)
  check_random_network(seed, are_takers: false)
}

test "what's held isn't lost, however many grants come before it's collected" {
  set_time_limit(120s)
  saver = Branch { ..hit, burst: 100 * mb }
  senders = [Sender { ..sleeper, bytes: 20 }] + List.filled(8, Sender { ..taker, gap: 2000 })
  end = second / 10
  sent = play(Uplink { ..uplink, children: [saver, daily] }, senders, 400, end)

  // This is its margin, as docs/guarantees.md gives it.
  expect sent_between("daily", sent, 0, end) >= 5 * mb - 1_120_200
  expect sent.sum(each => each.bytes) >= 10 * mb
}

test "what's held isn't lost behind many small grants in a crowded random tree" {
  check_random_network(1_550_081_108, are_takers: true)
}
