// A search of a hash table goes from slot to slot, and from the last back to the first. This is
// only for claims.

// A search that starts at `from` passes over `at` before it comes to `to`.
pub spec fn is_on_the_way(from: Int, at: Int, to: Int) -> Bool {
  if from <= to { from <= at < to } else { from <= at or at < to }
}

pub spec fn steps_between(from: Int, to: Int, slot_count: Int) -> Int {
  if from <= to { to - from } else { to + slot_count - from }
}
