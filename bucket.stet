// A token bucket with exact arithmetic.
//
// A token is a millionth of a byte, so a rate in bytes a second is also a whole number of tokens a
// microsecond, and nothing is ever rounded. The bucket stores its debt, which is how far it is from
// full.
//
// A refund can't simply add its tokens back. If the bucket refilled and was emptied again since the
// grant, those tokens would have overflowed, and adding them now would allow more than a burst at
// once. What a refund may undo is the lowest that the debt has been since its grant, so the bucket
// remembers its low points.

import leb128

pub const tokens_per_byte = 1_000_000

// The range of `Clock.monotonic_micros`, which is 285 years.
pub const last_micro = 1 << 53

// Keeps a flood of tiny grants from using up memory. When a bucket has this many low points, it
// merges the older half, which can only make refunds of those old grants smaller.
const max_lows = 1024

pub type Micros = Int where 0 <= it <= last_micro
pub type Positive = Int where it >= 1
pub type Tokens = i128 where it >= 0

// The debt just before a grant.
pub type Low { serial: Int, debt: Tokens }

pub type Bucket {
  pub readonly rate: Positive,
  pub readonly burst: Positive,
  pub readonly debt: Tokens = 0,
  pub readonly updated: Micros = 0,
  lows: List<Low> = [],
  // The low points that `pack` has taken out.
  packed: ProofOnly<List<Low>> = proof_only([]),
}
  claim is_rising(@lows) and is_rising(@packed)
  claim @packed.is_empty() or (@lows.is_empty() and is_packable(@packed))

// Returns a bucket that holds `burst` bytes and gains `rate` bytes a second. It's full, unless it
// starts with a debt.
pub fn Bucket.new(rate: Positive, burst: Positive, debt: Tokens = 0, now: Micros = 0) -> Bucket {
  Bucket { rate, burst, debt, updated: now }
}

pub fn Bucket.has(self, bytes: Positive, now: Micros) -> Bool {
  require now >= @updated
  claim result == (@debt_by(now) + bytes * tokens_per_byte <= @burst * tokens_per_byte)

  most_debt = i128(@burst - bytes) * tokens_per_byte
  @debt <= most_debt or @debt_at(now) <= most_debt
}

// The whole bytes that it has, which is negative if it's overdrawn.
pub fn Bucket.room(self, now: Micros) -> i128 {
  require now >= @updated

  (tokens(@burst) - @debt_at(now)).floor_div(tokens_per_byte)
}

// The debt of a bucket that held the same tokens in another burst, or as many as fit.
pub fn Bucket.debt_in(self, burst: Positive, now: Micros) -> Tokens {
  require now >= @updated
  claim result == max(@debt_by(now) + (burst - @burst) * tokens_per_byte, 0)

  max(@debt_at(now) + tokens(burst) - tokens(@burst), 0)
}

// Starts to load what `spend` will need, which another core may have written last.
pub inline fn Bucket.prefetch(self) { @lows.prefetch(@lows.size - 1) }

// Whether it's halfway to forgetting some of its low points.
pub fn Bucket.is_crowded(self) -> Bool { @lows.size >= max_lows / 2 }

// Returns the first microsecond at which the bucket will have `bytes`, which it's short of at its
// last update. If the clock can't count that far, the answer is just past its end.
pub fn Bucket.ready_at(self, bytes: Positive) -> Int {
  require bytes <= @burst, not @has(bytes, @updated)
  claim @updated < result <= last_micro + 1
  claim every time: Micros {
    if time >= @updated { @has(bytes, time) == (time >= result) }
  }

  missing = @debt + tokens(bytes) - tokens(@burst)
  Int(min(@updated + (missing - 1) / @rate + 1, last_micro + 1))
}

// Takes out `bytes`, even if that overdraws the bucket. Each grant has a higher serial than the
// last.
pub fn Bucket.spend(edit self, bytes: Positive, serial: Int, now: Micros) {
  require now >= @updated
  require if @lows.last() is some(last) { last.serial <= serial }
  proved require not @is_packed()
  claim not @is_packed()
  claim @rate == old @rate and @burst == old @burst and @updated == now
  claim @debt == (old self).debt_at(now) + bytes * tokens_per_byte
  claim every since: Int {
    if since <= serial {
      @owed(since, now) >= (old self).owed(since, now) + bytes * tokens_per_byte
    }
  } by {
    spec amount = (old self).owed(since, now) + bytes * tokens_per_byte
    prove if since <= serial { @has_low_for(since, amount) }
  }

  debt = @debt_at(now)
  while @lows.last() is some(low) and low.debt >= debt { _ = @lows.pop() }
  if @lows.size == max_lows {
    @lows[max_lows / 2].debt = @lows[0].debt
    @lows.remove_range(0, max_lows / 2)
  }

  @lows.push(Low { serial, debt })
  @debt = debt + tokens(bytes)
  @updated = now
}

// Leaves the bucket as it would be if the grant with this serial had been `bytes` smaller. Returns
// the whole bytes that it got back.
pub fn Bucket.refund(edit self, bytes: Positive, serial: Int, now: Micros) -> Int {
  require now >= @updated
  proved require not @is_packed()
  claim not @is_packed()
  claim @rate == old @rate and @burst == old @burst and @updated == now
  claim (old self).debt_at(now) - bytes * tokens_per_byte <= @debt <= (old self).debt_at(now)
  claim every since: Int {
    @owed(since, now)
      >= (old self).owed(since, now) - if serial >= since { bytes * tokens_per_byte } else { 0 }
  } by {
    spec undone = if serial >= since { bytes * tokens_per_byte } else { 0 }
    prove @has_low_for(since, (old self).owed(since, now) - undone)
  }

  debt = @debt_at(now)
  first_later = @lows.partition_point(low => low.serial <= serial)
  lowest = if @lows.get(first_later) is some(low) { min(low.debt, debt) } else { debt }
  returned = min(tokens(bytes), lowest)
  for edit low in @lows[first_later..] { low.debt -= returned }
  for edit low in reverse @lows[..first_later] {
    if low.debt <= lowest - returned { break }
    low.debt = lowest - returned
  }

  @debt = debt - returned
  @updated = now
  Int(returned / tokens_per_byte)
}

// Merges just those of the older low points that are close together, so that `spend` needn't merge
// them all. A refund of an old grant then loses only a few hundredths of the debt.
pub fn Bucket.thin_out(edit self) {
  claim @is_level_with(old self) and identical(@packed, old @packed)
  claim every since: Int, now: Micros { @owed(since, now) >= (old self).owed(since, now) }

  // This leaves room for the loans that may close before it's next called.
  if @lows.size < max_lows * 3 / 4 { return }
  older = @lows.size - max_lows / 2
  step = (@lows[older].debt - @lows[0].debt) / (max_lows / 8)
  var kept = List<Low>()
  for at, low in @lows {
    invariant every each in kept {
      every later in @lows[at..] { each.serial <= later.serial and each.debt <= later.debt }
    }

    invariant every each in @lows[..at] { has_low(kept, each.serial, each.debt) }

    if at < older and edit kept.last() is some(last) and low.debt - last.debt <= step {
      last.serial = low.serial
    } else {
      kept.push(low)
    }
  }

  @lows = kept
}

// Moves the low points into `bytes`, and returns the list that held them. The bucket can't take a
// grant or a refund until `unpack`. Debts that need more than a word are rare, and stay as they
// are.
pub fn Bucket.pack(edit self, now: Micros, edit bytes: List<u8>) -> List<Low>? {
  require now >= @updated
  proved require not @is_packed()
  claim bytes == old bytes + @packing()
  claim @is_level_with(old self)
  claim @history() == (old self).history() or @debt_by(now) == 0

  last = try @lows.last()

  // Once it has refilled, no earlier grant can give anything back.
  if @debt_at(now) > 0 {
    if @lows[0].serial < 0 or last.debt > Int.max_value() { return none }

    // A steady sender's debt rises by about the same step each time.
    var previous = Low { serial: 0, debt: 0 }, step = 0
    for at, low in @lows {
      invariant previous.serial == serial_at(@lows, at - 1)
        and previous.debt == debt_of(@lows, at - 1)
      invariant step == debt_of(@lows, at - 1) - debt_of(@lows, at - 2)
      invariant bytes + packing_from(@lows, at) == old bytes + packing_from(@lows, 0)

      leb128.put(edit bytes, u64(low.serial - previous.serial))
      leb128.put_zigzag(edit bytes, Int(low.debt - previous.debt) - step)
      (previous, step) = (low, Int(low.debt - previous.debt))
    }

    @packed = proof_only(@lows)
  }

  replace(edit @lows, [])
}

// Undoes `pack`. `spare` is only for its memory.
pub fn Bucket.unpack(edit self, bytes: [u8], take spare: List<Low>) {
  proved require bytes == @packing()
  claim not @is_packed() and @is_level_with(old self) and @history() == (old self).history()

  if not @lows.is_empty() { return }
  spare.clear()
  var at = 0, step: Tokens = 0
  while leb128.read(bytes, edit at) is some(gap) {
    invariant 0 <= at <= bytes.size
      and spare.size <= @packed.size
      and spare == @packed[..spare.size]
    invariant step == debt_of(@packed, spare.size - 1) - debt_of(@packed, spare.size - 2)
    invariant bytes[at..] == packing_from(@packed, spare.size)

    step += leb128.from_zigzag(leb128.read(bytes, edit at) else panic("a low has two numbers"))
    previous = spare.last() else Low { serial: 0, debt: 0 }
    spare.push(Low { serial: previous.serial + Int(gap), debt: previous.debt + step })
  }

  @lows = spare
  @packed = proof_only([])
}

fn Bucket.debt_at(self, now: Micros) -> Tokens {
  require now >= @updated
  claim result == @debt_by(now)

  if now == @updated { return @debt }
  gained = i128(@rate) * i128(now - @updated)
  if gained >= @debt { 0 } else { @debt - gained }
}

pub fn tokens(bytes: Positive) -> Tokens { i128(bytes) * tokens_per_byte }

// Its debt at any time from its last update on.
pub spec fn Bucket.debt_by(self, now: Micros) -> Int { max(@debt - @rate * (now - @updated), 0) }

// How much of its debt at `now` is from grants whose serials are `since` or later. No refund of an
// earlier grant can take that part away.
pub spec fn Bucket.owed(self, since: Int, now: Micros) -> Int {
  max(@debt - lowest_since(@history(), since, @debt) - @rate * (now - @updated), 0)
}

pub spec fn Bucket.is_new(self, debt: Tokens, time: Micros) -> Bool {
  @debt == debt and @updated == time and @history().is_empty()
}

pub spec fn Bucket.is_packed(self) -> Bool { not @packed.is_empty() }

// Its low points, whether or not they're packed.
pub spec fn Bucket.history(self) -> [Low] {
  if @is_packed() { @packed } else { @lows }
}

// Whether the two have room for the same bytes at every time.
pub spec fn Bucket.is_level_with(self, other: Bucket) -> Bool {
  @rate == other.rate
    and @burst == other.burst
    and @debt == other.debt
    and @updated == other.updated
}

// What `pack` wrote.
pub spec fn Bucket.packing(self) -> [u8] { packing_from(@packed, 0) }

// A low point replaces the earlier ones that were higher, so neither field falls along the list.
spec fn is_rising(lows: [Low]) -> Bool {
  every j in 0..lows.size {
    every i in 0..j {
      lows[i].serial <= lows[j].serial and lows[i].debt <= lows[j].debt
    }
  }
}

// Whether some low point shows that at least `amount` is `owed`. The prover can follow one low
// point through an edit, but not the lowest of them all, so proofs about `owed` take this as a
// step.
spec fn Bucket.has_low_for(self, since: Int, amount: Int) -> Bool {
  amount <= 0 or has_low(@lows, since, @debt - amount)
}

spec fn has_low(lows: [Low], since: Int, most: Int) -> Bool {
  any low in lows { low.serial >= since and low.debt <= most }
}

// The lowest point from `since` on, or `debt` if that's lower.
spec fn lowest_since(lows: [Low], since: Int, debt: Tokens) -> Tokens {
  claim result <= debt
  claim every low in lows { low.serial < since or result <= low.debt }
  claim result == debt or any low in lows { low.serial >= since and low.debt == result }

  last = lows.last() else return debt
  earlier = lowest_since(lows[..lows.size - 1], since, debt)
  if last.serial >= since { min(last.debt, earlier) } else { earlier }
}

spec fn is_packable(lows: [Low]) -> Bool {
  every low in lows { low.serial >= 0 and low.debt <= Int.max_value() }
}

spec fn serial_at(lows: [Low], at: Int) -> Int { lows.get(at)?.serial else 0 }

spec fn debt_of(lows: [Low], at: Int) -> Int { lows.get(at)?.debt else 0 }

spec fn gap_at(lows: [Low], at: Int) -> u64 {
  u64.of(serial_at(lows, at) - serial_at(lows, at - 1)) else 0
}

spec fn bend_at(lows: [Low], at: Int) -> u64 {
  bend = debt_of(lows, at) - 2 * debt_of(lows, at - 1) + debt_of(lows, at - 2)
  if Int.min_value() <= bend <= Int.max_value() { leb128.zigzag(bend) } else { 0 }
}

spec fn packing_from(lows: [Low], at: Int) -> [u8] {
  decreases lows.size - at

  if at >= lows.size { return [] }
  leb128.encoding(gap_at(lows, at))
    + leb128.encoding(bend_at(lows, at))
    + packing_from(lows, at + 1)
}
