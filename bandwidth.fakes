// A clock for tests that stands still until it's told to move. A test that says `with bandwidth`
// gets it as Clock and Timer, and moves it with `bandwidth.ManualClock.advance(5ms)`.

import clock { Timer }
import tasks { Notify }

pub locked port ManualClock = ManualTime { advance, elapsed, moved }

pub type ManualTime { passed: Duration = 0s, bell: Notify }

pub fn ManualTime.new() -> ManualTime uses tasks { ManualTime { bell: Notify.new() } }

pub fn ManualTime.advance(edit self, time: Duration) uses tasks {
  require time >= 0s

  @passed += time
  @bell.wake_all()
  clock_moved()
}

pub fn ManualTime.elapsed(self) -> Duration { @passed }

pub fn ManualTime.moved(self) -> Notify { @bell }

pub type ManualReader { date: Moment, start: MonotonicTime }

pub fn ManualReader.new() -> ManualReader uses Clock {
  ManualReader { date: Clock.now(), start: Clock.monotonic() }
}

pub ManualReader is Clock {
  fn now(self) -> Moment { @date + ManualClock.elapsed() }
  fn monotonic(self) -> MonotonicTime { @start + ManualClock.elapsed() }
  fn monotonic_micros(self) -> Int { ManualClock.elapsed().micros() }
}

pub ManualReader is Timer {
  fn sleep(self, time: Duration) -> Timer.sleep {
    end = ManualClock.elapsed() + time
    if ManualClock.moved().wait_until(() => ManualClock.elapsed() >= end) {
      :woke
    } else {
      :canceled
    }
  }

  // A package may not pass this on to the real Timer.
  fn block_core(self, time: Duration) { ManualClock.advance(max(time, 0s)) }
}

with ManualClock = ManualTime.new()
with Clock, Timer = ManualReader.new()
