test "a new bucket holds its burst, and waiting adds no more" {
  bucket = Bucket.new(100, 50)
  expect bucket.has(50, each(0, last_micro))
  expect not bucket.has(51, each(0, last_micro))
}

test "fractions of a byte add up, and none is granted early" {
  var bucket = Bucket.new(3, 10)
  bucket.spend(10, 0)
  for due in [333_334, 666_667, 1_000_000] {
    expect bucket.ready_at(1) == due
    expect not bucket.has(1, due - 1) and bucket.has(1, due)
    bucket.spend(1, due)
  }
}

test "an overdrawn bucket pays off its debt first" {
  var bucket = Bucket.new(10, 10)
  bucket.spend(30, 0)
  expect bucket.ready_at(10) == 3_000_000
}

test "the largest rates, bursts and times don't overflow" {
  most = Int.max_value()
  var fast = Bucket.new(most, most), slow = Bucket.new(1, most)
  fast.spend(most, 0)
  slow.spend(most, 0)
  expect fast.ready_at(most) == 1_000_000 and fast.has(most, last_micro)
  expect slow.ready_at(most) == last_micro + 1 and not slow.has(most, last_micro)
}
