type Slots = Int where 1 <= it <= 9

test "it agrees with searching a list" (slots: Slots, changes: List<(u8, u8?)>) {
  var tournament = Tournament<u8>.new(slots), plain = List<u8?>.filled(slots, none)
  for (pick, value) in changes {
    slot = Int(pick) % slots
    tournament.set(slot, value)
    plain[slot] = value
    expect List.filled_by(slots, at => tournament.get(at)) == plain
    expect tournament.least() == plain.filter_map(held => held).min()
  }
}

expect Tournament<u8>.new(each(0, 1, 5)).least() is none
