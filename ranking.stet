// Holds at most one value for each id, and always knows the least. It's a binary heap, so its size
// and its speed depend only on how many values it has.
//
// `places` has an item for every id, and says where in the heap its value is. A place that's out of
// date is harmless, so rankings can share one list as long as no id is in two of them at once.

pub data Ranked<T: Plain> { value: T, id: u32 }

pub type Ranking<T: Ordered + Plain> { heap: List<Ranked<T>> = [] }

pub fn Ranking.new() -> Ranking<T> { Ranking {} }

pub fn Ranking.is_empty(self) -> Bool { @heap.is_empty() }

pub fn Ranking.least(self) -> read Ranked<T>? { @heap.first() }

// The least that doesn't belong to `id`.
pub fn Ranking.least_except(self, id: Size) -> read Ranked<T>? {
  if @heap.first()?.id != u32(id) { return @heap.first() }
  @heap.get(if @heap.size > 2 and @heap[2].value < @heap[1].value { 2 } else { 1 })
}

pub fn Ranking.unordered(self) -> [Ranked<T>] { @heap }

// Gives `id` this value, in place of any that it had.
pub fn Ranking.set(edit self, id: Size, value: T, edit places: [u32]) {
  item = Ranked { value, id: u32(id) }
  at = @find(id, places) else {
    @heap.push(item)
    @heap.size - 1
  }

  @settle(at, item, edit places)
}

pub inline fn Ranking.remove(edit self, id: Size, edit places: [u32]) {
  at = @find(id, places) else return
  last = @heap.pop() else panic("it was just found")
  if at < @heap.size { @settle(at, last, edit places) }
}

inline fn Ranking.find(self, id: Size, places: [u32]) -> Size? {
  if @heap.is_empty() { return none }
  at = places[id]
  if @heap.get(at)?.id == u32(id) { Size(at) } else { none }
}

// Puts `item` in the heap in place of the one at `start`, and moves it to where it belongs.
fn Ranking.settle(edit self, start: Size, item: Ranked<T>, edit places: [u32]) {
  var at = start
  while at > 0 and item.value < @heap[(at - 1) / 2].value {
    @put(at, @heap[(at - 1) / 2], edit places)
    at = (at - 1) / 2
  }

  loop {
    var child = 2 * at + 1
    if child + 1 < @heap.size and @heap[child + 1].value < @heap[child].value { child += 1 }
    if child >= @heap.size or item.value <= @heap[child].value { break }
    @put(at, @heap[child], edit places)
    at = child
  }

  @put(at, item, edit places)
}

inline fn Ranking.put(edit self, at: Size, item: Ranked<T>, edit places: [u32]) {
  @heap[at] = item
  if places[item.id] != at { places[item.id] = u32(at) }
}
