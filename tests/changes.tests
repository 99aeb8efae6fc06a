// Changes of plan through the public calls, on a clock that's moved by hand.

import bandwidth { BadPlan, Branch, Limiter, ManualClock, NoSuchShow, Show, TooLarge, Uplink }
import sim
import tasks
import ./by_hand { creep_to, earn_loan, expect_turn, move_to, set_clock, turn, wants }
import ./traffic { Change, Sender, Sent, run, under }

fn show_named(name: Str) -> Branch { Branch { name, guarantee: 1000, ceiling: 1000, burst: 1000 } }

fn uplink_of(take children: List<Branch>) -> Uplink {
  Uplink { rate: 10_000, burst: 10_000, children }
}

// The usual plan, but for a.
fn with_a(take a: Branch = show_named("a")) -> Uplink { uplink_of([a, show_named("b")]) }

fn only_a(ceiling: Int = 1000) -> Uplink { uplink_of([Branch { ..show_named("a"), ceiling }]) }

fn with_burst(burst: Int) -> Uplink { with_a(Branch { ..show_named("a"), burst }) }

fn faster_a() -> Uplink { with_a(Branch { ..show_named("a"), ceiling: 4000 }) }

test "a waiting request gets its exact turn under the new limits, sooner or later"
    with bandwidth, Limiter = bandwidth.new(with_a()) {
  slower = with_a(Branch { ..show_named("a"), guarantee: 250, ceiling: 250 })
  (next, expected) = each((faster_a(), 625ms), (slower, 2500ms))
  expect turn(bandwidth.find_show("a"), 1000) == 0s
  expect_turn("a", 1000, expected, () => {
    move_to(500ms)
    bandwidth.change_plan(next)
  })
}

test "an unchanged plan changes nobody's turn" with bandwidth, Limiter = bandwidth.new(with_a()) {
  expect turn(bandwidth.find_show("a"), 1000) == 0s
  expect_turn(
    "a",
    1000,
    1s,
    () => for n in 1..10 {
      move_to(n * 100ms)
      bandwidth.change_plan(with_a())
    },
  )
}

test "a bad plan, or the other choice of late turns, changes nothing"
    with bandwidth, Limiter = bandwidth.new(with_a()) {
  var greedy = faster_a()
  greedy.children[1] = Branch { ..show_named("b"), guarantee: 9500, ceiling: 9500 }
  expect turn(bandwidth.find_show("a"), 1000) == 0s
  expect_turn("a", 1000, 1s, () => {
    move_to(500ms)
    expect bandwidth.change_plan(greedy) fails BadPlan { path: "", problem: :promises_too_much }
    expect bandwidth.change_plan(Uplink { ..faster_a(), allows_late_turns: true }) fails BadPlan {
      path: "",
      problem: :other_turns,
    }
  })
}

test "a larger burst adds no tokens, and a show that was found earlier can use it"
    with bandwidth, Limiter = bandwidth.new(with_a()) {
  early = bandwidth.find_show("a")
  move_to(1s)
  bandwidth.change_plan(with_burst(5000))
  a = if each(false, true) { early } else { bandwidth.find_show("a") }
  expect a.current_largest_grant() == 5000
  expect a.acquire(5001) fails TooLarge { bytes: 5001, largest_grant: 5000 }
  expect tasks.all(() => turn(a, 3000), () => creep_to(3s)).0 == 3s
}

test "tokens that a smaller burst cut off don't come back"
    with bandwidth, Limiter = bandwidth.new(with_a()) {
  a = bandwidth.find_show("a")
  move_to(1s)
  bandwidth.change_plan(with_burst(400))
  expect a.acquire(401) fails TooLarge { bytes: 401, largest_grant: 400 }
  move_to(1100ms)
  bandwidth.change_plan(with_a())
  expect tasks.all(() => turn(a, 1000), () => creep_to(1700ms)).0 == 1700ms
}

test "a waiting request that's now too large fails at once, and isn't charged"
    with bandwidth, Limiter = bandwidth.new(with_a()) {
  a = bandwidth.find_show("a")
  expect turn(a, 1000) == 0s
  (failed, granted, _) = tasks.all(
    () => {
      expect turn(a, 800) fails TooLarge { bytes: 800, largest_grant: 500 }
      ManualClock.elapsed()
    },
    () => {
      _ = tasks.sleep(1m)
      turn(a, 300)
    },
    () => {
      move_to(200ms)
      bandwidth.change_plan(with_burst(500))
      creep_to(300ms)
    },
  )

  expect (failed, granted) == (200ms, 300ms)
}

test "a removed show's requests fail, and if it comes back it starts empty"
    with bandwidth, Limiter = bandwidth.new(with_a()) {
  (a, b) = (bandwidth.find_show("a"), bandwidth.find_show("b"))
  times = tasks.all(
    () => {
      _ = tasks.sleep(1m)
      expect turn(a, 1000) fails NoSuchShow { path: "a" }
      ManualClock.elapsed()
    },
    () => {
      _ = ManualClock.moved().wait_until(() => ManualClock.elapsed() >= 100ms)
      expect turn(b, 1000) == 100ms
      turn(b, 1000)
    },
    () => {
      grant = a.acquire(1000)
      for time in [100ms, 500ms] { move_to(time) }
      bandwidth.change_plan(uplink_of([show_named("b")]))
      expect bandwidth.find_show("a") fails NoSuchShow { path: "a" }
      move_to(600ms)
      bandwidth.change_plan(with_a())
      move_to(700ms)
      grant.refund(1000)
      expect a.acquire(each(0, 1, 5000)) fails NoSuchShow { path: "a" }
      expect a.current_largest_grant() fails NoSuchShow { path: "a" }
      move_to(800ms)
      tasks.all(
        () => turn(bandwidth.find_show("a"), 1000),
        () => for time in [1100ms, 1600ms] { creep_to(time) },
      ).0
    },
  )

  expect times == (500ms, 1100ms, 1600ms)
}

test "a show that hasn't changed gets its refund in full"
    with bandwidth, Limiter = bandwidth.new(with_a()) {
  a = bandwidth.find_show("a")
  grant = a.acquire(1000)
  move_to(100ms)
  bandwidth.change_plan(uplink_of([show_named("a"), Branch { ..show_named("b"), ceiling: 4000 }]))
  move_to(200ms)
  grant.refund(600)
  expect tasks.all(() => turn(a, 1000), () => creep_to(400ms)).0 == 400ms
}

test "a show whose limits were changed and put back gets no refund of an earlier grant"
    with bandwidth, Limiter = bandwidth.new(only_a()) {
  (ceiling, refunded) = each((2000, 0), (1000, 600))
  grant = bandwidth.find_show("a").acquire(1000)
  bandwidth.change_plan(only_a(ceiling))
  bandwidth.change_plan(only_a())
  grant.refund(600)
  expect wants("a", 1000) == refunded
}

test "a canceled request stays charged to a show that changes between its turn and its leaving"
    with bandwidth, Limiter = bandwidth.new(only_a()) {
  (ceiling, left) = each((2000, 0), (1000, 1000))
  a = bandwidth.find_show("a")
  _ = a.acquire(1000)
  expect tasks.cancel_when(
    () => a.acquire(1000).bytes,
    () => {
      _ = tasks.sleep(1h)
      set_clock(1s)
      bandwidth.change_plan(only_a(ceiling))
    },
  ) fails :by_sibling

  expect wants("a", 1000) == left
}

test "a show that becomes a publisher is removed, and the show under it starts empty"
    with bandwidth, Limiter = bandwidth.new(only_a()) {
  a = bandwidth.find_show("a")
  bandwidth.change_plan(uplink_of([Branch { ..show_named("a"), children: [show_named("x")] }]))
  expect a.take_available(1000) fails NoSuchShow { path: "a" }
  expect bandwidth.find_show("a") fails NoSuchShow { path: "a" }
  expect wants("a/x", 1000) == 0
  set_clock(800ms)
  expect List.filled_by(3, _ => wants("a/x", 1000)) == [500, 300, 0]
}

test "a canceled task's take from a removed show fails for the cancel, unless it wants nothing"
    with bandwidth, Limiter = bandwidth.new(only_a()) {
  a = bandwidth.find_show("a")
  bandwidth.change_plan(uplink_of([show_named("b")]))
  expect tasks.limit_waits(0s, () => a.take_available(0).bytes) fails NoSuchShow { path: "a" }
  expect tasks.limit_waits(0s, () => a.take_available(1).bytes) fails :timed_out
}

test "a canceled task is still told that its request is too large"
    with bandwidth, Limiter = bandwidth.new(with_a()) {
  a = bandwidth.find_show("a")
  expect tasks.limit_waits(0s, () => a.acquire(1001).bytes) fails TooLarge { .. }
}

fn late(uplink: Uplink) -> Uplink { Uplink { ..uplink, allows_late_turns: true } }

test "a loan that was made under the old limits can't be drawn on"
    with bandwidth, Limiter = bandwidth.new(late(with_a())) {
  _ = tasks.isolated(() => bandwidth.find_show("a").largest_grant)
  a = bandwidth.find_show("a")
  earn_loan(a)
  ManualClock.advance(1us)
  tiny = late(with_a(Branch { name: "a", guarantee: 10, ceiling: 10, burst: 10 }))
  tasks.isolated(() => bandwidth.change_plan(tiny))
  var granted = 0
  _ = tasks.all(
    () => loop {
      _ = turn(a, 1) catch :timed_out { break }
      granted += 1
    },
    () => for n in 1..=19 { move_to(n * 50ms) },
  )

  expect granted == 19
}

test "a removed show draws nothing from the loan of the one that has its id"
    with bandwidth, Limiter = bandwidth.new(late(with_a())) {
  _ = tasks.isolated(() => bandwidth.find_show("a").largest_grant)
  a = bandwidth.find_show("a")
  bandwidth.change_plan(late(with_a(show_named("c"))))
  move_to(1s)
  earn_loan(bandwidth.find_show("c"))
  expect a.acquire(1) fails NoSuchShow { path: "a" }
}

const mb = 1_000_000

// The rates are in MB/s.
fn hit_and_daily(rate: Int, daily: Int) -> Uplink {
  hit = Branch { name: "hit", guarantee: 10 * mb, ceiling: 100 * mb, burst: mb }
  Uplink {
    rate: rate * mb,
    burst: mb,
    children: [hit, Branch { ..hit, name: "daily", guarantee: daily * mb }],
  }
}

// To the nearest MB/s, between two whole seconds.
fn rate_of(sent: [Sent], start: Int, end: Int) -> Int {
  bytes = sent.filter(each => start <= each.granted / 1_000_000 < end).sum(each => each.bytes)
  (bytes / (end - start) + mb / 2) / mb
}

test "busy shows get their new guarantees, and fill the new uplink" {
  set_time_limit(120s)
  end = 6_000_000
  senders = List.filled_by(16, n => Sender {
    path: ["hit", "daily"][n % 2],
    bytes: 16_000,
    gap: 0,
    stop: end,
  })

  changes = [
    Change { at: 2_000_000, uplink: hit_and_daily(100, 70) },
    Change { at: 4_000_000, uplink: hit_and_daily(50, 30) },
  ]

  sent = run(hit_and_daily(100, 10), senders, 0, end, changes).sent
  (hit, daily) = (under("hit", sent), under("daily", sent))
  expect rate_of(daily, 1, 2) == 50 and rate_of(daily, 2, 4) >= 70 and rate_of(daily, 4, 6) >= 30
  for start in 0..6 { expect rate_of(hit, start, start + 1) >= 10 }
  expect rate_of(sent, 2, 4) == 100 and rate_of(sent, 4, 6) == 50
}
