// Grants what a show can have right now, to a sender that won't wait. That's called a *take*.

part of tree

// Grants as many as it can of `most` bytes, or returns none if there's nothing to be had.
pub fn Tree.take_available(edit self, show_id: NodeId, most: Positive) -> Charge? {
  show = @locate(show_id)
  @grant_at_once(show_id, try Positive.of(@available(show, most)))
}

// The most that every ceiling on the show's path has room for.
fn Tree.available(self, show: At, most: Positive) -> Int {
  var at: At = show, bytes: Int = most
  loop {
    bytes = min(bytes, @meter(at).room(@now()))
    at = @meter(at).parent else return bytes
  }
}
