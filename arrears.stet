// How far a show's takes have fallen behind its guarantee, since other shows began to leave them
// short. It says how much a hold should keep for the show, and in what pieces.

import ./bucket { Micros, Positive, tokens, tokens_per_byte }

// Arrears are forgotten this many microseconds after the last take that was left short.
pub const hold_time = 10_000

// However much its takes want, a show has a piece at least this often. Smaller pieces would make
// takes slow, by giving one to each of a great many small shows all the time.
const pieces_a_second = 50

pub type Arrears {
  // What its guarantee has lately paid for, and no take has wanted yet.
  unwanted: i128 = 0,
  // What takes have wanted of that, less what they got. It's negative only by what the last one had
  // to spare, which may yet be refunded.
  owed: i128 = 0,
  updated: Micros = 0,
  // The most that one take has wanted.
  largest: Positive = 1,
  pub readonly ends: Int = 0,
}

pub fn Arrears.new() -> Arrears { Arrears {} }

// Notes a take that got less than it wanted, or would have without a hold.
pub fn Arrears.extend(edit self, now: Micros) {
  claim @ends == now + hold_time

  if @ends <= now { self = Arrears { updated: now } }
  @ends = now + hold_time
}

pub fn Arrears.count_take(
  edit self,
  wanted: Positive,
  taken: Int,
  guarantee: Positive,
  now: Micros,
) {
  // A take that gets all it wants adds nothing to what may be held.
  claim @owed <= max(old @owed, 0) + max(wanted - taken, 0) * tokens_per_byte

  if @ends <= now { return }
  paid_for = i128(guarantee) * (now - replace(edit @updated, now))
  on_hand = min(@unwanted + paid_for, i128(guarantee) * hold_time)
  due = min(on_hand, tokens(wanted))
  @largest = max(@largest, wanted)
  @unwanted = on_hand - due
  @owed = max(@owed, 0) + due - i128(taken) * tokens_per_byte
}

pub fn Arrears.count_refund(edit self, bytes: Positive) {
  spare = min(max(-@owed, 0), tokens(bytes))
  @owed += spare
  @unwanted += tokens(bytes) - spare
}

// What a hold should ask for next, if it has `stock` already.
pub fn Arrears.next_piece(
  self,
  stock: Int,
  guarantee: Positive,
  largest_grant: Positive,
) -> Positive? {
  claim if result is some(bytes) { bytes <= @largest and stock + bytes <= largest_grant }

  // Pieces grow with the stock, so that even arrears from a far higher guarantee don't take many.
  worthwhile = max(guarantee, stock).ceil_div(pieces_a_second)

  // A take may want a whole burst, but buckets would overflow while they saved up for that much.
  bytes = min(min(@largest, worthwhile), largest_grant.ceil_div(4))
  total = i128(stock) + bytes
  if total <= largest_grant and total * tokens_per_byte <= @owed { bytes } else { none }
}
