// Threads that take turns to ask, on a clock that's set by hand. Times are in microseconds.

import bandwidth { Branch, Limiter, Uplink }
import clock { Timer }
import json
import random
import sim
import tasks { Notify }

locked port Dial = Setting { set, reading, moved }

type Setting { micros: Int = 0, bell: Notify }

fn Setting.set(edit self, micros: Int) {
  @micros = micros
  @bell.wake_all()
}

fn Setting.reading(self) -> Int { @micros }

fn Setting.moved(self) -> Notify { @bell }

// Unlike the package's own ManualClock, this can go backward. The limiter reads only its
// microseconds.
type DialReader {}

DialReader is Clock {
  fn monotonic_micros(self) -> Int { Dial.reading() }

  forward now, monotonic
}

DialReader is Timer {
  fn sleep(self, time: Duration) -> Timer.sleep {
    end = Dial.reading() + time.micros()
    if Dial.moved().wait_until(() => Dial.reading() >= end) { :woke } else { :canceled }
  }

  forward block_core
}

data Ask { thread: Size, bytes: Size, path: Text = "solo" }

type Step = set(Int) | ask(Ask)

// Each step has a second of the test's own time. Returns the clock's reading as each request was
// granted, in the order they were made. Every thread finds a show before the first step.
fn play(uplink: Uplink, threads: Size, steps: [Step]) -> List<Int> {
  sim.set_max_delay(0ms)
  start = Clock.monotonic()
  with Dial = Setting { bell: Notify.new() } {
    with Clock, Timer = DialReader {}, Limiter = bandwidth.new(uplink) {
      (granted, _) = tasks.limit_waits(
        (steps.size + 2) * 1s,
        () => tasks.all(
          () => tasks.map_index(
            threads,
            thread => tasks.isolated(() => ask_all(thread, steps, start)),
          ),
          () => for at, step in steps {
            wait_for_step(start, at)
            if step is :set(micros) { Dial.set(micros) }
          },
        ),
      )

      granted.flat_map(each => each).sorted().map(each => each.1)
    }
  }
}

fn wait_for_step(start: MonotonicTime, at: Int) {
  _ = tasks.sleep(max(start + (at + 1) * 1s - Clock.monotonic(), 0s))
}

fn ask_all(thread: Int, steps: [Step], start: MonotonicTime) -> List<(Int, Int)> {
  _ = bandwidth.find_show("solo")
  var granted = List<(Int, Int)>()
  for at, step in steps {
    if step is :ask(ask) and ask.thread == thread {
      wait_for_step(start, at)
      _ = bandwidth.find_show(ask.path).acquire(ask.bytes)
      granted.push((at, Dial.reading()))
    }
  }

  granted
}

fn one_show() -> Uplink {
  solo = Branch { name: "solo", guarantee: 1_000_000, ceiling: 1_000_000, burst: 1000 }
  Uplink { rate: 1_000_000, burst: 1000, children: [solo] }
}

fn a(bytes: Size) -> Step { :ask(Ask { thread: 1, bytes }) }

fn b(bytes: Size) -> Step { :ask(Ask { thread: 2, bytes }) }

// One thread hurries, and then the other asks for more than is left. Returns when that was granted.
fn turn_after_a_hurry(uplink: Uplink) -> Int {
  hurry: List<Step> = [:set(1), a(1), :set(2), a(1), :set(3), a(200), :set(100), a(1)]
  ticks = List.filled_by(250, n => Step.set(101 + n))
  granted = play(uplink, 3, hurry + [b(500), b(500)] + ticks)
  expect granted[..5] == [1, 2, 3, 100, 100]
  granted[5]
}

test "a turn is exact after another thread has been in a hurry" {
  expect turn_after_a_hurry(one_show()) == 204
}

test "a turn is at most 100 µs late if the operator has allowed that" {
  expect 204 <= turn_after_a_hurry(Uplink { ..one_show(), allows_late_turns: true }) <= 304
}

test "a plan in JSON has exact turns unless it says otherwise" {
  solo = `{"name": "solo", "guarantee": 1000000, "ceiling": 1000000, "burst": 1000}`
  text = `{"rate": 1000000, "burst": 1000, "children": [` + solo + "]}"
  uplink = each(json.decode<Uplink>(text), json.decode_strict<Uplink>(text))
  expect turn_after_a_hurry(uplink) == 204
  expect json.decode_strict<Uplink>(`{"allows_late_turns": true, ` + text[1..]).allows_late_turns
}

test "nothing more is granted while a clock that was set back catches up" {
  hour = 1h.micros()
  hurry: List<Step> = [:set(1), a(1), :set(2), a(1), :set(3), a(1)]
  later: List<Step> = [:set(hour), b(500), b(500), :set(4), a(240)]
  ticks = [244, hour, hour + 239, hour + 240, hour + 241].map(micros => Step.set(micros))
  expect play(one_show(), 3, hurry + later + ticks) == [1, 2, 3, hour, hour, hour + 240]
}

// The first time from `now` on at which `bytes` more keep every stretch within a rate and a burst.
// What was sent has its time first.
fn first_fit(sent: [(Int, Int)], bytes: Int, rate: Int, burst: Int, now: Int) -> Int {
  var total = bytes, turn = now
  for (time, more) in reverse sent {
    total += more
    turn = max(turn, time + ((total - burst) * 1_000_000).ceil_div(rate))
  }

  turn
}

test "with any threads and any clock, a turn comes just when every ceiling has room" (seed: u32) {
  set_time_limit(120s)
  var rng = random.new(seed), steps = List<Step>(), expected = List<Int>()
  shows = ["solo", "other"].map(name => Branch {
    name,
    guarantee: 1000,
    ceiling: 300_000 + rng.below(2_000_000),
    burst: 500 + rng.below(1000),
  })

  uplink = Uplink { rate: 1_000_000, burst: 500 + rng.below(1000), children: shows }
  threads = [2, 4, 40][rng.below(3)]
  var by_show: List<List<(Int, Int)>> = [[], []], all = List<(Int, Int)>()

  // The limiter's time is the latest that it has been told.
  var reading = 0, latest = 0, thread = 0
  for _ in 0..80 {
    if rng.below(4) == 0 {
      thread = threads - 1 - rng.below(min(threads, 1 + rng.below(12)))
    }

    reading = match rng.below(20) {
      0 => rng.below(latest + 1)
      1 => latest + rng.below(3000)
      2 => reading + rng.below(100)
      else => reading + rng.below(3)
    }

    (at, bytes) = (thread % 2, 1 + rng.below([3, 3, 100, 500][rng.below(4)]))
    steps.extend([Step.set(reading), :ask(Ask { thread, bytes, path: shows[at].name })])
    latest = max(latest, reading)
    turn = max(
      first_fit(by_show[at], bytes, shows[at].ceiling, shows[at].burst, latest),
      first_fit(all, bytes, uplink.rate, uplink.burst, latest),
    )

    if turn > latest {
      steps.extend([Step.set(turn - 1), :set(turn)])
      (reading, latest) = (turn, turn)
    }

    expected.push(reading)
    by_show[at].push((turn, bytes))
    all.push((turn, bytes))
  }

  expect play(uplink, threads, steps) == expected
}
