part of archive

proof fn changes_make_the_words(base: Words, changes: [Word; max_changes], words: Words) {
  require every change in changes { change == words[index_in(change)] }
  require every index in 0..max_pieces {
    base[index] == words[index] or any change in changes { index_in(change) == index }
  }

  claim with_changes(base, changes) == words
}

pub proof fn extending_keeps(before: Archive, after: Archive, stored: Stored, pieces: [Piece]) {
  require after.extends(before), before.holds(stored, pieces)
  claim after.holds(stored, pieces)
}
