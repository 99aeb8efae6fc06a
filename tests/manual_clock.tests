import bandwidth { Branch, Limiter, ManualClock, Uplink }
import clock { Timer }
import cores
import sim
import tasks

fn one_show() -> bandwidth.Shared {
  show = Branch { name: "solo", guarantee: 3, ceiling: 3, burst: 1 }
  bandwidth.new(Uplink { rate: 3, burst: 1, children: [show] })
}

test "a turn comes at the exact microsecond of a replaced clock"
    with bandwidth, Limiter = one_show() {
  show = bandwidth.find_show("solo")
  _ = show.acquire(1)
  (granted_at, _) = tasks.all(
    () => {
      _ = show.acquire(1)
      ManualClock.elapsed()
    },
    () => for step in [0us, 333_333us, 1us, 1us] {
      // However long this is, it doesn't move the limiter's clock.
      _ = tasks.sleep(1h)
      ManualClock.advance(step)
    },
  )

  expect granted_at == 333_334us
}

fn roomy_uplink() -> bandwidth.Shared {
  show = Branch { name: "solo", guarantee: 10, ceiling: 10, burst: 10 }
  bandwidth.new(Uplink { rate: 10, burst: 10, children: [show] })
}

test "a sender that arrives before the late keeper wakes those whose turn has come"
    with bandwidth, Limiter = roomy_uplink() {
  show = bandwidth.find_show("solo")
  _ = show.acquire(10)
  _ = tasks.all(
    () => {
      _ = tasks.sleep(1h)
      ManualClock.advance(1s)
      _ = show.acquire(1)
      expect Limiter.resume.calls.is_empty()
    },
    () => tasks.each_index(3, _ => { _ = show.acquire(1) }),
  )

  expect Limiter.resume.calls.size == 3
}

fn thousand_a_second() -> bandwidth.Shared {
  show = Branch { name: "solo", guarantee: 1000, ceiling: 1000, burst: 1000 }
  bandwidth.new(Uplink { rate: 10_000, burst: 10_000, children: [show] })
}

// Returns when it was granted.
fn turn_for(bytes: Size) -> Duration {
  _ = bandwidth.find_show("solo").acquire(bytes)
  ManualClock.elapsed()
}

test "a sender has its turn though the clock moves just as it goes to sleep"
    with bandwidth, Limiter = thousand_a_second() {
  expect turn_for(1000) == 0s
  (turn, _) =
    simulate(only: [], () => tasks.all(() => turn_for(1000), () => ManualClock.advance(1s)))
  expect turn == 1s
}

type Count = Int where 1 <= it <= 3

// The senders of each limiter need just as much time as the moves add up to.
test "in any order of senders and moves, nobody sleeps past its turn" (
  limiters: Count,
  senders: Count,
  moves: Count,
  are_threads: Bool,
) with bandwidth {
  set_time_limit(120s)
  simulate(only: [], () => tasks.each_index(limiters, _ => with Limiter = thousand_a_second() {
    _ = turn_for(1000)
    if are_threads {
      _ = cores.map(List.filled_by(senders + 1, n => n), n => ask_or_move(n, senders, moves))
    } else {
      tasks.each_index(senders + 1, n => ask_or_move(n, senders, moves))
    }
  }))

  expect ManualClock.elapsed() == limiters * 600ms
}

fn ask_or_move(n: Int, senders: Count, moves: Count) {
  if n < senders {
    _ = turn_for(600 / senders)
  } else {
    for _ in 0..moves {
      ManualClock.advance(600ms / moves)
      _ = tasks.sleep(0s)
    }
  }
}

test "a test's own sleep lasts its whole time, though the clock has moved since a grant"
    with bandwidth, Limiter = thousand_a_second() {
  sim.set_max_delay(0ms)
  (woken, _) = tasks.all(
    () => {
      expect turn_for(1000) == 0s and turn_for(20) == 20ms
      _ = Timer.sleep(30ms)
      ManualClock.elapsed()
    },
    () => for _ in 0..60 {
      _ = tasks.sleep(1ms)
      ManualClock.advance(1ms)
    },
  )

  expect woken == 50ms
}
