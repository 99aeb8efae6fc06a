// A token bucket with exact arithmetic.
//
// A token is a millionth of a byte, so a rate in bytes a second is also a whole number of tokens a
// microsecond, and nothing is ever rounded. The bucket stores its debt, which is how far it is from
// full.

pub const tokens_per_byte = 1_000_000

// The range of `Clock.monotonic_micros`, which is 285 years.
pub const last_micro = 1 << 53

pub type Micros = Int where 0 <= it <= last_micro
pub type Positive = Int where it >= 1
pub type Tokens = i128 where it >= 0

pub type Bucket {
  pub readonly rate: Positive,
  pub readonly burst: Positive,
  pub readonly debt: Tokens = 0,
  pub readonly updated: Micros = 0,
}

// Returns a full bucket, which holds `burst` bytes and gains `rate` bytes a second.
pub fn Bucket.new(rate: Positive, burst: Positive) -> Bucket { Bucket { rate, burst } }

pub fn Bucket.has(self, bytes: Positive, now: Micros) -> Bool {
  require now >= @updated

  @debt_at(now) + tokens(bytes) <= tokens(@burst)
}

// Returns the first microsecond at which the bucket will have `bytes`, which it's short of at its
// last update. If the clock can't count that far, the answer is just past its end.
pub fn Bucket.ready_at(self, bytes: Positive) -> Int {
  require bytes <= @burst, not @has(bytes, @updated)

  missing = @debt + tokens(bytes) - tokens(@burst)
  Int(min(@updated + (missing - 1) / @rate + 1, last_micro + 1))
}

// Takes out `bytes`, even if that overdraws the bucket.
pub fn Bucket.spend(edit self, bytes: Positive, now: Micros) {
  require now >= @updated

  @debt = @debt_at(now) + tokens(bytes)
  @updated = now
}

fn Bucket.debt_at(self, now: Micros) -> Tokens {
  require now >= @updated

  max(@debt - i128(@rate) * (now - @updated), 0)
}

fn tokens(bytes: Positive) -> Tokens { i128(bytes) * tokens_per_byte }
