type Ids = Int where 1 <= it <= 20

// A value goes to one of two rankings, and takes its id out of the other.
data Change { pick: u8, value: u8?, is_second: Bool }

test "two rankings that share their places agree with searching a list" (
  ids: Ids,
  changes: List<Change>,
) {
  var rankings = List.filled(2, Ranking<u8>.new()), places = List.filled(ids, u32(0))
  var plain = List<Change?>.filled(ids, none)
  for change in changes {
    id = Int(change.pick) % ids
    plain[id] = change
    chosen = Int(change.is_second)
    rankings[1 - chosen].remove(id, edit places)
    if change.value is some(value) {
      rankings[chosen].set(id, value, edit places)
    } else {
      rankings[chosen].remove(id, edit places)
    }

    for n, ranking in rankings {
      values = plain.map(held => if held?.is_second == (n == 1) { held?.value } else { none })
      expect ranking.least()?.value == values.filter_map(value => value).min()
      others = values[..id] + values[id + 1..]
      expect ranking.least_except(id)?.value == others.filter_map(value => value).min()
      expect ranking.heap.size == values.count(value => value is not none)
      expect ranking.heap.all(item => values[item.id] == item.value)
    }
  }
}

expect Ranking<u8>.new().least() is none
