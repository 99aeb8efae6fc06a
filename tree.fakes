// Lets a test see what a tree without holds would do next. What's held can't be copied, since no
// grant can.
pub fn trial_copy(original: Tree) -> Tree {
  require original.holds.arrears.is_empty()

  Tree { ..original, holds: Holds.new() }
}
