import sim

// An uplink of 1,000 bytes a second, which is one a millisecond.
fn two_shows() -> Shared {
  children = ["a", "b"].map(name => Branch { name, guarantee: 500, ceiling: 1000, burst: 100 })
  new(Uplink { rate: 1000, burst: 100, children })
}

// Simulated time, in milliseconds from `start`, at which the request is granted.
fn granted_at(start: MonotonicTime, path: Str, bytes: Size) -> Int {
  _ = find_show(path).acquire(bytes)
  (Clock.monotonic() - start).ms()
}

fn begin() -> MonotonicTime {
  sim.set_max_delay(0ms)
  Clock.monotonic()
}

// Whoever comes after these has to go through a gate.
fn take_ungated_seats() {
  for _ in 0..ungated_seats { _ = tasks.isolated(() => find_show("a").id) }
}

test "a grant that's due at once takes one lock and no timer" with Limiter = two_shows() {
  grant = find_show("a").acquire(100)
  expect grant.bytes == 100
  grant.refund(0)
  expect Limiter.grant_at_once.calls.size == 1 and Limiter.ask.calls.is_empty()
  expect Limiter.resume.calls.is_empty() and Limiter.refund.calls.is_empty()
  expect Timer.sleep.calls.is_empty()
}

test "a take takes one lock and no timer, whatever it gets" with Limiter = two_shows() {
  show = find_show("a")
  expect [60, 1 << 56, 60].map(most => show.take_available(most).bytes) == [60, 40, 0]
  expect Limiter.take_available.calls.size == 3 and Limiter.find.calls.size == 1
  expect Limiter.ask.calls.is_empty() and Limiter.enter_gate.calls.is_empty()
  expect Timer.sleep.calls.is_empty()
}

test "each sender sleeps until its exact turn" with Limiter = two_shows() {
  start = begin()
  expect granted_at(start, "a", 100) == 0
  times = tasks.map_index(4, _ => granted_at(start, "a", 30))
  expect times.sorted() == [30, 60, 90, 120]
}

test "an unknown show and an oversized request are refused" with Limiter = two_shows() {
  expect find_show("c") fails NoSuchShow { path: "c" }
  expect find_show("a").acquire(101) fails TooLarge { bytes: 101, largest_grant: 100 }
}

test "a request for nothing doesn't wait" with Limiter = two_shows() {
  start = begin()
  expect granted_at(start, "a", 100) == 0 and granted_at(start, "a", 0) == 0
  find_show("a").acquire(0).refund(0)
}

test "a refund moves a sleeper's turn forward" with Limiter = two_shows() {
  start = begin()
  unused = each(30, 100)
  var grant = some(find_show("a").acquire(100))
  (_, time) = tasks.all(
    () => {
      _ = tasks.sleep(10ms)
      if grant.take() is some(held) { held.refund(unused) }
    },
    () => granted_at(start, "b", 80),
  )

  expect time == if unused == 30 { 50 } else { 10 }
}

test "the timer is reset for a guaranteed request that's due sooner" with Limiter = two_shows() {
  start = begin()
  expect granted_at(start, "a", 100) == 0
  times = tasks.all(
    () => {
      _ = tasks.sleep(5ms)
      granted_at(start, "b", 20)
    },
    () => granted_at(start, "a", 100),
  )

  expect times == (20, 120)
}

test "a keeper that gives up hands the timer on, and isn't charged" with Limiter = two_shows() {
  start = begin()
  expect granted_at(start, "a", 100) == 0
  (time, _) = tasks.all(
    () => {
      _ = tasks.sleep(5ms)
      granted_at(start, "a", 50)
    },
    () => {
      expect tasks.limit_waits(20ms, () => granted_at(start, "a", 100)) fails :timed_out
    },
  )

  expect time == 50
}

test "a keeper that's stopped by a panic hands the timer on" with Limiter = two_shows() {
  start = begin()
  sim.allow_panics(1)
  expect granted_at(start, "a", 100) == 0
  (time, _) = tasks.all(
    () => {
      _ = tasks.sleep(5ms)
      granted_at(start, "a", 50)
    },
    () => tasks.isolated(() => {
      _ = tasks.all(
        () => granted_at(start, "a", 100),
        () => if tasks.sleep(20ms) is :woke { panic("a bug") },
      )
    }) catch tasks.StopReport(_) {},
  )

  expect time == 50
}

test "a sender that's stopped on its way out of a gate leaves nobody asleep"
    with Limiter = two_shows() {
  take_ungated_seats()
  start = begin()
  expect granted_at(start, "a", 100) == 0

  // At the first exit it has just been made the keeper. The second is the other sender's, and at
  // the third it has to pass the timer on.
  (exit, expected) = each((1, 50), (3, 60))
  times = simulate(
    replay: "task_panic(Limiter.exit_gate, {exit})",
    () => tasks.all(
      () => {
        _ = tasks.sleep(5ms)
        granted_at(start, "a", 50)
      },
      () => tasks.isolated(() => some(granted_at(start, "a", 10))) catch tasks.StopReport(_) {
        none
      },
    ),
  )

  expect times == (expected, none)
}

test "a canceled task gets no grant" with Limiter = two_shows() {
  expect tasks.limit_waits(0s, () => find_show("a").acquire(1).bytes) fails :timed_out
  expect Limiter.grant_at_once.calls.is_empty() and Limiter.ask.calls.is_empty()
}

test "a show or a grant can't be used with another limiter" {
  sim.allow_panics(1)
  is_refund = each(false, true)
  show = with Limiter = two_shows() { find_show("a") }
  with Limiter = two_shows() {
    expect tasks.isolated(() => {
      if is_refund {
        var grant = find_show("a").acquire(10)
        grant.limiter = show.limiter
        grant.refund(10)
      } else {
        _ = show.acquire(10)
      }
    }) fails tasks.StopReport { .. }
  }
}

test "a show can't take from another limiter" {
  sim.allow_panics(1)
  most = each(0, 10)
  show = with Limiter = two_shows() { find_show("a") }
  with Limiter = two_shows() {
    expect tasks.isolated(() => show.take_available(most).bytes) fails tasks.StopReport { .. }
  }
}

test "a lone thread needs no seat, and each other gets its own until they run out"
    with Limiter = two_shows() {
  expect find_show("a").finder.seat is none
  seats = List.filled_by(seat_count + 1, _ => tasks.isolated(() => find_show("a").finder.seat))
  expect seats[..seat_count - 1] == List.filled_by(seat_count - 1, n => some(Seat(n + 1)))
  expect seats[seat_count - 1..] == [none, some(Seat(1))]
}

test "a show that another thread found uses the seat of the one that asks"
    with Limiter = two_shows() {
  show = find_show("a")
  expect tasks.isolated(() => show.acquire(1).seat) == 1
  expect show.acquire(1).seat is none
}

// Takes every place at every gate, as threads that had lost their cores would.
fn block_gates() -> List<GatePass> {
  var passes: List<GatePass> = []
  for key in first_entrance..first_entrance + entrance_count {
    loop {
      pass = GatePass { key, bell: Notify.new() }
      if not Limiter.enter_gate(key, pass.bell, false) { break }
      passes.push(pass)
    }
  }

  passes
}

test "threads at a full gate all get through once it opens, though some have given up" {
  set_time_limit(120s)
  only = Branch { name: "a", guarantee: 100, ceiling: 100, burst: 20 }
  with Limiter = new(Uplink { rate: 100, burst: 20, children: [only] }) {
    take_ungated_seats()
    _ = find_show("a").acquire(20)
    granted = simulate(only: [], () => tasks.map_index(20, n => {
      if n == 0 {
        passes = block_gates()
        _ = tasks.sleep(10s)
        _ = take passes
        return none
      }

      _ = tasks.sleep(1s)
      tasks.isolated(() => {
        patience = if n % 3 == 0 { 1s } else { 1h }
        start = Clock.monotonic()
        _ = tasks.limit_waits(patience, () => find_show("a").acquire(20).bytes) catch :timed_out {
          return none
        }

        some(Clock.monotonic() - start)
      })
    }))

    for n in 1..20 {
      if n % 3 != 0 { expect granted[n] is some(waited) and waited > 8s }
    }
  }
}

test "a large, guaranteed request gets through a gate at which another thread keeps cutting in"
    with Limiter = two_shows() {
  take_ungated_seats()
  start = begin()
  show = find_show("a")
  key = entrance_of(ungated_seats + 1) else panic("the sender has no gate")
  (time, _) = tasks.all(
    () => {
      _ = tasks.sleep(5ms)
      tasks.isolated(() => granted_at(start, "b", show.largest_grant))
    },
    () => {
      var passes = block_gates()
      for _ in 0..100 {
        _ = tasks.sleep(10ms)

        // It leaves the sender's gate, and is back before the sender can run.
        at = passes.find_where(pass => pass.key == key) else panic("it has no place there")
        _ = passes.remove(at)
        again = GatePass { key, bell: Notify.new() }
        if Limiter.enter_gate(again.key, again.bell, false) { passes.push(again) } else { return }
      }
    },
  )

  expect time == 20
}
