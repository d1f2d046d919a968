// Cells that are chosen to crowd the hash table.
import hextable { Cell }
import ./boards { at }
import ./timing { million }

// A copy of the hash in core/spots.stet, for the top of a stack. Change the two together.
pub fn hash_of(cell: Cell) -> u64 {
  factor = u64(0x9e37_79b9_7f4a_7c15)
  block = (u64(u32.wrap((Int(cell.r) + 128) >> 8)) << 32) | u64(u32.wrap((Int(cell.q) + 128) >> 8))
  key = block +% u64(u32.max_value()) *% 0xd1b5_4a32_d192_ed03
  lattice = u64.wrap(cell.q) *% 0xc13f_a9a9_02a6_328f +% u64.wrap(cell.r) *% 0x91e1_0da5_c79e_7b1d
  ((key *% factor) ^ key.mul_high(factor)) *% factor +% lattice
}

// Returns lone cells whose homes are the first million of the hash table's 2^22 slots, so that they
// would make one run. In this order none collides.
pub fn crowding_cells() -> List<Cell> {
  var by_slot = List<Cell?>.filled(million, none), missing = million, n = 0
  while missing > 0 {
    cell = at(3 * (n % 10_000), 3 * (n / 10_000))
    if edit by_slot.get(Int(hash_of(cell) >> 42)) is some(slot) and slot is none {
      slot = cell
      missing -= 1
    }

    n += 1
  }

  List
    .filled_by(1 << 20, place => Int(u32(place).reverse_bits() >> 12))
    .filter_map(slot => try by_slot.get(slot))
}

// Returns cells of one row whose searches all start in the first 256th of the table.
pub fn piled_cells(count: Int) -> List<Cell> {
  var cells = List<Cell>(), q = 0
  while cells.size < count {
    if hash_of(at(q, 0)) >> 56 == 0 { cells.push(at(q, 0)) }
    q += 1
  }

  cells
}
