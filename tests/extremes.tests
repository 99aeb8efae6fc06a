// No plan that's accepted ends the program, however large or small its limits are.

import bandwidth { Branch, Limiter, ManualClock, Uplink }
import sim
import tasks

const unlimited = Int.max_value()

// Asks at each of these microseconds, which are an hour apart in the test's own time. Returns when
// each request was granted.
fn ask_at(path: Str, bytes: Size, times: [Int]) -> List<Int> {
  tasks.isolated(() => {
    show = bandwidth.find_show(path)
    times.map(time => {
      _ = tasks.sleep((time - ManualClock.elapsed().micros()) * 1h)
      _ = show.acquire(bytes)
      ManualClock.elapsed().micros()
    })
  })
}

test "with late turns, every turn is right under the largest burst" with bandwidth {
  sim.set_max_delay(0ms)
  a = Branch { name: "a", guarantee: 1000, ceiling: 1000, burst: 10_000 }
  b = Branch { name: "b", guarantee: 1_000_000, ceiling: 1_000_000, burst: 10 }
  uplink = Uplink { rate: 10_000_000, burst: unlimited, children: [a, b], allows_late_turns: true }
  with Limiter = bandwidth.new(uplink) {
    // A limiter's only thread gets no loan.
    _ = bandwidth.find_show("a")
    (of_a, of_b, _) = tasks.all(
      () => ask_at("a", 1, [1, 2]),
      () => ask_at("b", 10, [0, 3]),
      () => for step in 0..20 {
        _ = tasks.sleep(if step == 0 { 30m } else { 1h })
        ManualClock.advance(1us)
      },
    )

    expect of_a == [1, 2] and of_b == [0, 10] and Limiter.accept.calls.size == 1
  }
}
