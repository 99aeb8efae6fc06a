import random

test "a new bucket holds its burst, and waiting adds no more" {
  bucket = Bucket.new(100, 50)
  expect bucket.has(50, each(0, last_micro))
  expect not bucket.has(51, each(0, last_micro))
}

test "fractions of a byte add up, and none is granted early" {
  var bucket = Bucket.new(3, 10)
  bucket.spend(10, 0, 0)
  for due in [333_334, 666_667, 1_000_000] {
    expect bucket.ready_at(1) == due
    expect not bucket.has(1, due - 1) and bucket.has(1, due)
    bucket.spend(1, due, due)
  }
}

test "an overdrawn bucket pays off its debt first" {
  var bucket = Bucket.new(10, 10)
  bucket.spend(30, 0, 0)
  expect bucket.ready_at(10) == 3_000_000
}

test "the largest rates, bursts and times don't overflow" {
  most = Int.max_value()
  var fast = Bucket.new(most, most), slow = Bucket.new(1, most)
  fast.spend(most, 0, 0)
  slow.spend(most, 0, 0)
  expect fast.ready_at(most) == 1_000_000 and fast.has(most, last_micro)
  expect slow.ready_at(most) == last_micro + 1 and not slow.has(most, last_micro)
}

test "grants that are refunded at once come back in full, in either order" {
  var bucket = Bucket.new(1, 10)
  bucket.spend(5, 0, 0)
  bucket.spend(5, 1, 0)
  first = each(0, 1)
  expect bucket.refund(5, first, 0) == 5
  expect bucket.refund(5, 1 - first, 0) == 5
  expect bucket.has(10, 0)
}

test "a late refund can't add a second burst" {
  var bucket = Bucket.new(10, 10)
  bucket.spend(10, 0, 0)
  bucket.spend(10, 1, 1_000_000)
  expect bucket.refund(10, 0, 1_000_000) == 0
  expect not bucket.has(1, 1_000_000)
}

test "a bucket that has stayed busy takes back an old grant in full" {
  var bucket = Bucket.new(10, 100)
  bucket.spend(100, 0, 0)
  for second in 1..=5000 { bucket.spend(10, second, second * 1_000_000) }
  expect bucket.refund(50, 0, 5000 * 1_000_000) == 50
  expect bucket.has(50, 5000 * 1_000_000) and not bucket.has(51, 5000 * 1_000_000)
}

data Sent { at: Int, bytes: Int }

// The debt of a bucket that had only ever been asked for the bytes that were really sent.
fn replayed_debt(history: [Sent], rate: Int, now: Int) -> Int {
  var debt = 0, at = 0
  for sent in history {
    debt = max(debt - rate * (sent.at - at), 0) + sent.bytes * 1_000_000
    at = sent.at
  }

  max(debt - rate * (now - at), 0)
}

test "a refund is as if its bytes had never been granted" (seed: u32) {
  var rng = random.new(seed), history = List<Sent>(), now = 0
  var bucket = Bucket.new(1 + rng.below(20), 30)
  for _ in 0..80 {
    now += rng.below(3) * rng.below(500_000)
    serial = rng.below(2 * history.size + 1)
    if edit history.get(serial) is some(sent) and sent.bytes > 0 {
      bytes = 1 + rng.below(sent.bytes)
      sent.bytes -= bytes
      _ = bucket.refund(bytes, serial, now)
    } else {
      bytes = 1 + rng.below(10)
      bucket.spend(bytes, history.size, now)
      history.push(Sent { at: now, bytes })
    }

    expect bucket.debt == replayed_debt(history, bucket.rate, now)
  }
}

test "a flood of grants takes bounded memory, and an old one never gets too much back" {
  var bucket = Bucket.new(1_000_000, 1_000_000), history = List<Sent>()
  for serial in 0..3000 {
    // The bucket is full again after the first grant, and never after that.
    now = if serial == 0 { 0 } else { 5000 }
    bytes = if serial == 0 { 5000 } else { 1 }
    bucket.spend(bytes, serial, now)
    history.push(Sent { at: now, bytes })
    expect bucket.lows.size <= max_lows
  }

  serial = each(0, 2500, 2999)
  _ = bucket.refund(history[serial].bytes, serial, 5000)
  history[serial].bytes = 0
  expect bucket.debt == replayed_debt(history, bucket.rate, 5000)
}

test "a bucket's room is in whole bytes, rounded down" {
  var bucket = Bucket.new(3, 10)
  bucket.spend(11, 0, 0)
  expect [0, 333_333, 333_334, 9_000_000].map(now => bucket.room(now)) == [-1, -1, 0, 10]
}

test "a bucket that's thinned out still gives back an old grant, and no more than it may" {
  var bucket = Bucket.new(1_000_000, 1_000_000)
  for serial in 0..20_000 {
    bucket.spend(10, serial, serial)
    bucket.thin_out()
  }

  // Its debt has never been below 9,009 bytes since that grant, and is now 180,001. Thinning moves
  // a low point by up to a 128th of that, and a later thinning can move it again.
  expect 9009 - 2 * 180_001 / 128 <= bucket.refund(20_000, 1000, 20_000) <= 9009
}
