// Tiles, moves and a memo's positions are counted in 32 bits.

pub const max_moves = u32.max_value() - 1

// The only panic that a call can reach, apart from a caller's broken `require`.
pub fn too_many(what: Str, count: Int) -> never {
  proved require count >= 4_000_000_000

  panic("{count} {what} are as many as can be counted")
}
