// How far a show's takes have fallen behind its guarantee, since other shows began to leave them
// short. It says how much a hold should keep for the show, and in what pieces.

import ./bucket { Micros, Positive, tokens, tokens_per_byte }
import ./plan { Limits }

// Arrears are forgotten this many microseconds after the last take that was left short.
pub const hold_time = 10_000

// However much its takes want, a show has a piece at least this often. Smaller pieces would make
// takes slow, by giving one to each of a great many small shows all the time.
const pieces_a_second = 50

pub type Arrears {
  // What its guarantee has paid for since then, less what it has taken. It's negative only by
  // what the last take had to spare, which may yet be refunded.
  owed: i128 = 0,
  updated: Micros = 0,
  // What its takes have been short by in all, and the most that one has wanted.
  missed: i128 = 0,
  largest: Positive = 1,
  pub readonly ends: Int = 0,
}

pub fn Arrears.new() -> Arrears { Arrears {} }

// Notes a take that got less than it wanted, or would have without a hold.
pub fn Arrears.extend(edit self, wanted: Positive, taken: Int, now: Micros) {
  claim @ends == now + hold_time

  if @ends <= now { self = Arrears { updated: now } }
  @missed += wanted - taken
  @largest = max(@largest, wanted)
  @ends = now + hold_time
}

pub fn Arrears.count_take(edit self, bytes: Int, limits: Limits, now: Micros) {
  if @ends <= now { return }
  paid_for = i128(limits.guarantee) * (now - replace(edit @updated, now))
  @owed = min(max(@owed, 0) + paid_for, tokens(limits.burst)) - i128(bytes) * tokens_per_byte
}

pub fn Arrears.count_refund(edit self, bytes: Positive, limits: Limits) {
  @owed = min(@owed + tokens(bytes), tokens(limits.burst))
}

// What a hold should ask for next, if it has `stock` already.
pub fn Arrears.next_piece(self, stock: Int, limits: Limits, largest_grant: Positive) -> Positive? {
  claim if result is some(bytes) { bytes <= min(@largest, largest_grant) }

  // Pieces grow with the stock, so that even arrears from a far higher guarantee don't take many.
  worthwhile = max(limits.guarantee, stock).ceil_div(pieces_a_second)

  // A take may want a whole burst, but buckets would overflow while they saved up for that much.
  bytes = min(min(@largest, worthwhile), largest_grant.ceil_div(4))
  total = i128(stock) + bytes
  if total <= @missed and total * tokens_per_byte <= @owed { bytes } else { none }
}
