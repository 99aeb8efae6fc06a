// A panic or a limit can stop a sender at any of its calls to the limiter. The simulation tries
// each.

import bandwidth { Branch, Limiter, ManualClock, Uplink }
import sim { Sim }
import tasks
import ./traffic { take_seats, ungated }

fn two_shows(burst: Int, allows_late_turns: Bool) -> bandwidth.Shared {
  children = ["a", "b"].map(name => Branch { name, guarantee: 500, ceiling: 1000, burst })
  bandwidth.new(Uplink { rate: 1000, burst, children, allows_late_turns })
}

type Bytes = Int where 1 <= it <= 20

data Errand { is_second_show: Bool, bytes: Bytes, refunds: Bool }

type Errands = List<Errand> where 2 <= it.size <= 4

// Returns how long it waited, or none if it was stopped.
fn run(errand: Errand) -> Duration? {
  start = Clock.monotonic()
  tasks.isolated(() => {
    grant = bandwidth.find_show(if errand.is_second_show { "b" } else { "a" }).acquire(errand.bytes)
    if errand.refunds { grant.refund(errand.bytes) }
    some(Clock.monotonic() - start)
  }) catch tasks.StopReport(_) {
    none
  }
}

test "wherever a sender is stopped, the others get their turns on time" (errands: Errands)
    with Limiter = two_shows(20, each(false, true)) {
  set_time_limit(120s)
  sim.set_max_delay(0ms)
  take_seats(each(0, ungated), "a")
  show = bandwidth.find_show("a")
  _ = show.acquire(20)
  waits = simulate(only: [:task_panic], () => tasks.map(errands, errand => run(errand)))

  // The uplink sends a byte each millisecond. If a stopped sender's cleanup is stopped as well, the
  // runtime starts it again 10 ms later.
  restarts = Sim.fault_count() - waits.count(each => each is none)
  for waited in waits.filter_map(each => each) {
    expect waited <= errands.sum(each => each.bytes) * 1ms + restarts * 10ms
  }

  // Nothing is left in line, so once the buckets have refilled, a whole burst goes at once.
  _ = tasks.sleep(1s)
  resumes = Limiter.resume.calls.size
  _ = show.acquire(20)
  expect Limiter.resume.calls.size == resumes
}

test "wherever a sender is stopped, the loans that it had to recall still come back"
    with bandwidth, Limiter = two_shows(1000, allows_late_turns: true) {
  take_seats(each(0, ungated), "a")
  last = bandwidth.find_show("a")
  for _ in 0..2 {
    tasks.isolated(
      () => for _ in 0..2 {
        ManualClock.advance(1us)
        _ = bandwidth.find_show("a").acquire(10)
      }
    )
  }

  expect Limiter.accept.calls.size >= 2

  // This has to wait for the loans, and then for bytes that never come.
  simulate(
    only: [:task_panic],
    () => tasks.isolated(() => {
      expect tasks.limit_waits(1h, () => last.acquire(1000).bytes) fails :timed_out
    }) catch tasks.StopReport(_) {},
  )

  expect tasks.limit_waits(1h, () => last.acquire(960).bytes) == 960
}

test "wherever a take is stopped, the sleepers that it granted still wake"
    with bandwidth, Limiter = two_shows(20, each(false, true)) {
  set_time_limit(120s)
  take_seats(each(0, ungated), "a")
  show = bandwidth.find_show("a")
  _ = show.acquire(20)
  (granted, _) = simulate(
    only: [:task_panic],
    () => tasks.all(
      () => tasks.map_index(3, _ => tasks.limit_waits(10h, () => show.acquire(3).bytes)),
      () => {
        _ = tasks.sleep(1h)
        ManualClock.advance(20ms)
        tasks.isolated(() => { _ = show.take_available(20) }) catch tasks.StopReport(_) {}
      },
    ),
  )

  expect granted == [3, 3, 3]
}
