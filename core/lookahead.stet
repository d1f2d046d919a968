// Guesses the hashes that a search is about to ask a memo for, so that it can start to fetch them.
// A large memo is mostly out of the cache, and one fetch takes longer than several moves do.
//
// A search tries much the same moves from one position as it did from the last, in the same order.
// The hash is a sum, so each of them usually changes it by the same amount again. A wrong guess
// only wastes a fetch.

import ./fingerprints { Hash }

// `changes` has what each move did to the hash, in the order in which they were tried. The first
// `tried` are from the position whose hash is `parent`, and the rest are from earlier ones.
pub type Lookahead { parent: Hash = 0, tried: u8 = 0, changes: [Hash; 256] = [0; 256] }

pub fn Lookahead.new() -> Lookahead { Lookahead {} }

pub inline fn Lookahead.record(edit self, parent: Hash, child: Hash) {
  tried = if parent == @parent { @tried } else { 0 }
  @changes[tried] = child -% parent
  (@parent, @tried) = (parent, tried +% 1)
}

pub inline fn Lookahead.is_at_first_move(self) -> Bool { @tried == 1 }

// Returns the hash that's likely to come that many moves after the one that was just tried.
pub inline fn Lookahead.guess(self, distance: u8) -> Hash {
  @parent +% @changes[@tried +% distance -% 1]
}
