// Cells that are chosen to crowd the hash table. core/spots.tests checks that they do.
import hextable { Cell }
import /core/layout { top_of }
import /core/spots
import ./boards { at }
import ./timing { million }

// The table's own hash, for the top of a stack. A search starts at the slot that its highest bits
// give.
pub fn hash_of(cell: Cell) -> u64 { spots.hash(top_of(cell)) }

// Returns lone cells whose homes are the first million of the hash table's 2^22 slots, so that they
// would make one run. In this order none collides.
pub fn crowding_cells() -> List<Cell> {
  var by_slot = List<Cell?>.filled(million, none), missing = million, n = 0
  while missing > 0 {
    cell = at(3 * (n % 10_000), 3 * (n / 10_000))
    if edit by_slot.get(Int(hash_of(cell) >> 42)) is some(slot) and slot is none {
      slot = cell
      missing -= 1
    }

    n += 1
  }

  List
    .filled_by(1 << 20, place => Int(u32(place).reverse_bits() >> 12))
    .filter_map(slot => try by_slot.get(slot))
}

// Returns cells of one row whose searches all start in the first 256th of the table.
pub fn piled_cells(count: Int) -> List<Cell> {
  var cells = List<Cell>(), q = 0
  while cells.size < count {
    if hash_of(at(q, 0)) >> 56 == 0 { cells.push(at(q, 0)) }
    q += 1
  }

  cells
}
