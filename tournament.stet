// A fixed row of slots, each empty or holding a value, that always knows its least value. Setting a
// slot takes logarithmic time and never allocates.

// The slots are the second half of `winners`. Before them, item i is the lesser of items 2i and
// 2i + 1, so item 1 is the least of all.
pub type Tournament<T: Ordered + Plain> { winners: List<T?> }

pub fn Tournament.new(slots: Size) -> Tournament<T> {
  Tournament { winners: List<T?>.filled(2 * slots, none) }
}

pub fn Tournament.least(self) -> T? { try @winners.get(1) }

pub fn Tournament.get(self, slot: Size) -> T? { @winners[@winners.size / 2 + slot] }

pub fn Tournament.set(edit self, slot: Size, value: T?) {
  require slot < @winners.size / 2

  var at = @winners.size / 2 + slot, winner = value
  while @winners[at] != winner {
    @winners[at] = winner
    if at == 1 { return }
    if @winners[at ^ 1] is some(rival) and not (winner is some(best) and best < rival) {
      winner = rival
    }

    at /= 2
  }
}
