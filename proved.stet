// This file is only here for its proof.

import ./bucket { Bucket, Micros, Positive, tokens_per_byte }

// A refund may be of any grant, even one from before the stretch of time that's being measured.
pub type Action = ask(Positive) | refund(Positive, Int)

// Starts with a bucket in any state, grants whatever it has room for from `start` on, and returns
// the bytes that were granted in this time and not refunded. The first of those grants has the
// serial `first`.
pub fn net_bytes(
  edit bucket: Bucket,
  start: Micros,
  first: Int,
  actions: [(Micros, Action)],
) -> Int {
  require start >= bucket.updated
  proved require not bucket.is_packed()
  claim result <= bucket.burst + bucket.rate * max(bucket.updated - start, 0) / 1_000_000

  var net = 0
  for at, (time, action) in actions {
    invariant bucket.updated >= start or net == 0
    invariant bucket.owes(
      first,
      net * tokens_per_byte - bucket.rate * max(bucket.updated - start, 0),
    )

    now = max(max(time, start), bucket.updated)
    match action {
      :ask(bytes) => if bucket.has(bytes, now) {
        bucket.spend(bytes, first + at, now)
        net += bytes
      }
      :refund(bytes, serial) => {
        _ = bucket.refund(bytes, serial, now)
        if serial >= first { net -= bytes }
      }
    }
  }

  net
}
