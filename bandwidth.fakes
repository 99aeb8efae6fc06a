// A clock for tests that stands still until it's told to move. A test that says `with bandwidth`
// gets it as Clock and Timer, and moves it with `bandwidth.ManualClock.advance(5ms)`.
//
// Other tasks can run between a call of `Timer.sleep` and its start, and one may move the clock. So
// a sleep counts from its *mark*, which is the call of `Clock.monotonic` just before it.

import clock { Timer }
import tasks { Notify }

// In the test's own time. A simulation delays the start of a sleep by up to about half of this.
const longest_start = 500ms

pub locked port ManualClock = ManualTime { advance, elapsed, moved, mark, start_sleep }

// `made` is by the test's own time.
data Mark { reading: Duration, made: MonotonicTime }

pub type ManualTime {
  passed: Duration = 0s,
  bell: Notify,
  recent_marks: Deque<Mark> = Deque(),
  // How many have been made since a sleep last started.
  new_marks: Int = 0,
}

pub fn ManualTime.new() -> ManualTime uses tasks { ManualTime { bell: Notify.new() } }

pub fn ManualTime.advance(edit self, time: Duration) uses tasks {
  require time >= 0s

  @passed += time
  @bell.wake_all()
}

pub fn ManualTime.elapsed(self) -> Duration { @passed }

pub fn ManualTime.moved(self) -> Notify { @bell }

pub fn ManualTime.mark(edit self, now: MonotonicTime) -> Duration {
  @forget_marks(now)
  @recent_marks.push_back(Mark { reading: @passed, made: now })
  @new_marks += 1
  @passed
}

// Nothing tells which mark is a sleep's own. This returns the earliest reading that it may count
// from, and the latest, which is right unless another sleep has started since its mark.
pub fn ManualTime.start_sleep(edit self, now: MonotonicTime) -> (Duration, Duration) {
  @forget_marks(now)
  first_new = max(@recent_marks.size - replace(edit @new_marks, 0), 0)
  (@recent_marks.first()?.reading else @passed, @recent_marks.get(first_new)?.reading else @passed)
}

fn ManualTime.forget_marks(edit self, now: MonotonicTime) {
  while @recent_marks.first() is some(oldest) and now - oldest.made > longest_start {
    _ = @recent_marks.pop_front()
  }
}

pub type ManualReader { date: Moment, start: MonotonicTime }

pub fn ManualReader.new() -> ManualReader uses Clock {
  ManualReader { date: Clock.now(), start: Clock.monotonic() }
}

pub ManualReader is Clock {
  fn now(self) -> Moment { @date + ManualClock.elapsed() }
  fn monotonic(self) -> MonotonicTime { @start + ManualClock.mark(Clock.monotonic()) }
  fn monotonic_micros(self) -> Int { ManualClock.elapsed().micros() }
}

pub ManualReader is Timer {
  fn sleep(self, time: Duration) -> Timer.sleep {
    (earliest, latest) = ManualClock.start_sleep(Clock.monotonic())
    moved = ManualClock.moved()
    if not moved.wait_until(() => ManualClock.elapsed() >= earliest + time) { return :canceled }

    // Its time may be up already, so it only goes on for as long as the clock keeps moving.
    while ManualClock.elapsed() < latest + time {
      if moved.wait(longest_start) is :woke { continue }
      return if tasks.is_canceled() { :canceled } else { :woke }
    }

    :woke
  }

  // A package may not pass this on to the real Timer.
  fn block_core(self, time: Duration) { ManualClock.advance(max(time, 0s)) }
}

with ManualClock = ManualTime.new()
with Clock, Timer = ManualReader.new()
