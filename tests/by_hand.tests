// Helpers for tests that make the public calls, and move the ManualClock by hand.

import bandwidth { Limiter, ManualClock, Show }
import tasks

// What a take of up to `most` gets.
pub fn wants(path: Str, most: Size) -> Int { bandwidth.find_show(path).take_available(most).bytes }

// No other task runs before this returns.
pub fn set_clock(time: Duration) { ManualClock.advance(time - ManualClock.elapsed()) }

// Moves the clock once everyone has done what they can, and lets them go on.
pub fn move_to(time: Duration) {
  _ = tasks.sleep(1h)
  set_clock(time)
  _ = tasks.sleep(1h)
}

// Stops a microsecond before the time too, so that an early grant would be seen.
pub fn creep_to(time: Duration) {
  if ManualClock.elapsed() < time { move_to(time - 1us) }
  move_to(time)
}

// When the request was granted. It gives up long after the clock has stopped.
pub fn turn(show: Show, bytes: Size) -> Duration {
  _ = tasks.limit_waits(1000h, () => show.acquire(bytes))
  ManualClock.elapsed()
}

// A request is made now, waits while `meanwhile` runs, and is granted at just that time.
pub fn expect_turn(path: Str, bytes: Size, expected: Duration, meanwhile: fn()) {
  (granted, _) = tasks.all(
    () => turn(bandwidth.find_show(path), bytes),
    () => {
      _ = tasks.sleep(1h)
      meanwhile()
      creep_to(expected)
    },
  )

  expect granted == expected
}

// Asks for a byte in each of three microseconds, which has to earn just one loan.
pub fn earn_loan(show: Show) {
  loans = Limiter.accept.calls.size
  for _ in 0..3 {
    ManualClock.advance(1us)
    _ = show.acquire(1)
  }

  expect Limiter.accept.calls.size == loans + 1
}
