import random

// Only proofs look at a shelf's owner.
fn anyone() -> Owner { proof_only(0) }

// A bucket that's sometimes put away, and one that never is.
type Twins { plain: Bucket, stored: Bucket, shelf: Shelf? = none, sizes: List<Int> = [] }

test "putting buckets away changes no answer" (seed: u32) {
  var rng = random.new(seed), attic = Attic.new(), now = 0

  // The largest debts here don't fit in a word.
  scale = [1, 1000, 1 << 42][rng.below(3)]
  var all = List.filled_by(3, _ => {
    bucket = Bucket.new((1 + rng.below(20)) * scale, 30 * scale)
    Twins { plain: bucket, stored: bucket }
  })

  for _ in 0..200 {
    now += rng.below(3) * rng.below(if rng.below(60) == 0 { 100_000_000 } else { 50_000 })
    edit twins = all[rng.below(all.size)]
    if twins.shelf.take() is some(shelf) { attic.bring_back(edit twins.stored, shelf, anyone()) }
    pick = rng.below(3 * twins.sizes.size + 1)
    if edit twins.sizes.get(pick) is some(size) and size > 0 {
      bytes = 1 + rng.below(size)
      size -= bytes
      expect twins.stored.refund(bytes, pick * scale, now)
        == twins.plain.refund(bytes, pick * scale, now)
    } else {
      bytes = 1 + rng.below(10 * scale)
      twins.plain.spend(bytes, twins.sizes.size * scale, now)
      twins.stored.spend(bytes, twins.sizes.size * scale, now)
      twins.sizes.push(bytes)
    }

    expect twins.stored.debt == twins.plain.debt
    edit other = all[rng.below(all.size)]
    if other.shelf is none {
      other.shelf = attic.put_away(edit other.stored, now, anyone())
    }
  }

  // No block is lost.
  for edit twins in all {
    if twins.shelf is some(shelf) { attic.bring_back(edit twins.stored, shelf, anyone()) }
  }

  expect attic.free_count == attic.blocks.size
}

test "a steady sender's low points take a few bytes each, and none once its bucket has refilled" {
  var bucket = Bucket.new(50_000, 5_000_000), attic = Attic.new()
  for n in 0..250 { bucket.spend(16_000, 40 * n, 100 * n + n % 7) }
  shelf = attic.put_away(edit bucket, 30_000, anyone())
  expect 0 < shelf.size <= 5 * 250
  attic.bring_back(edit bucket, shelf, anyone())
  expect attic.put_away(edit bucket, 100_000_000, anyone()).size == 0
}

test "the most low points, with the longest numbers, fit on a shelf" {
  var bucket = Bucket.new(1, Int.max_value()), attic = Attic.new()
  for n in 0..1024 {
    bucket.spend(if n % 2 == 0 { 1 } else { 1 << 34 }, n << 52, 0)
  }

  shelf = attic.put_away(edit bucket, 0, anyone())
  expect shelf.size > 15_000
  attic.bring_back(edit bucket, shelf, anyone())
  expect bucket.refund(1 << 34, 1 << 52, 0) == 1 << 34
}
