part of packed

proof fn joins_the_halves(low: u32, high: u32) {
  spec both = u64(low) | (u64(high) << 32)
  claim every k in 0..32 { has_bit(both, k) == has_bit(low, k) }
  claim every k in 32..64 { has_bit(both, k) == has_bit(high, k - 32) }
}

pub proof fn clears_the_lowest_bit(mask: u64) {
  spec rest = masks.clear_first_set_bit(mask)
  claim mask == 0 or (mask.trailing_zeros() < 64 and rest.count_ones() < mask.count_ones())
  claim mask == 0 or (mask | (1 << 63)).trailing_zeros() == mask.trailing_zeros()
  claim every k in 0..64 {
    has_bit(rest, k) == (has_bit(mask, k) and k != mask.trailing_zeros())
  }
}

pub proof fn clears_one_bit(mask: u64, index: Index) {
  claim every k in 0..64 {
    has_bit(mask & ~(u64(1) << index), k) == (has_bit(mask, k) and k != index)
  }
}
