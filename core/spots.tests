import random
import /test/support/boards { at }
import /test/support/crowds { hash_of, piled_cells }
import ./layout { top_of }

fn spot_at(q: Int, r: Int, level: Int = 0) -> Spot { Spot { cell: at(q, r), level: u32(level) } }

test "it behaves like a Map as it fills, grows and empties" (seed: u32) {
  var rng = random.new(seed), spots = SpotTable.new(), model = Map<Spot, Index>()
  for step in 0..1500 {
    spot = spot_at(rng.between(-4, 4), rng.between(-4, 4), rng.below(3))
    expect spots.get(spot) == model.get(spot)
    if rng.chance(if step < 750 { 0.7 } else { 0.2 }) {
      expect spots.put(spot, Index(step)) == model.get(spot)
      model[spot] = Index(step)
    } else {
      expect spots.remove(spot) == model.swap_remove(spot)
    }

    expect spots.filled_slots == model.size
  }
}

test "a removal keeps a run that wraps around the table's end" {
  var spots = SpotTable.new(), run = List<Spot>(), q = 0
  for home in [initial_slots - 2, initial_slots - 1, initial_slots - 2, 1, 0, initial_slots - 1] {
    while home_slot(spots.slots, spot_at(q, 0)) != home { q += 1 }
    _ = spots.put(spot_at(q, 0), Index(run.size))
    run.push(spot_at(q, 0))
    q += 1
  }

  removed = each(0..6)
  expect spots.remove(run[removed]) == Index(removed)
  for index, spot in run {
    expect spots.get(spot) == if index == removed { none } else { Index(index) }
  }
}

test "a wandering entry leaves nothing behind" {
  var spots = SpotTable.new()
  for q in 0..5000 {
    _ = spots.put(spot_at(q, -q), 0)
    _ = spots.remove(spot_at(q - 1, 1 - q))
  }

  expect spots.slots.size == initial_slots and spots.slots.count(slot => slot.index != vacant) == 1
}

// A random hash would put an entry a sixth of a slot from its home, on average.
test "regular patterns stay close to their home slots" {
  stride = each(1, 64, 610, 4096, 65_536, 196_418)
  width = each(1, 64, 4096)
  var spots = SpotTable.new()
  for n in 0..4096 {
    _ = spots.put(spot_at(n % width * stride, n / width * stride), 0)
  }

  expect total_displacement(spots) < spots.filled_slots / 2
}

// The patch covers the corner of four blocks, and has two levels, so that some entries collide.
test "around finds just the neighbors, within a block and across its edges" (seed: u32) {
  var rng = random.new(seed), spots = SpotTable.new()
  corner = [-1, 1][rng.below(2)] * block_width / 2
  patch = List.filled_by(128, n => spot_at(corner - 4 + n % 8, corner - 4 + n / 8 % 8, n / 64))
  present = rng.sample(patch, 64)
  for spot in present { _ = spots.put(spot, 0) }
  for center in patch {
    for direction in Direction.all {
      spot = Spot { ..center, cell: try center.cell.neighbor(direction) }
      expect spots.around(center).has(direction) == present.has(spot)
    }
  }
}

// These are the strides that fit in one block, where the hash is linear.
test "no row of evenly spaced cells piles up" {
  direction = each(Direction.east, Direction.southeast, Direction.southwest)
  for stride in 1..=block_width {
    var spots = SpotTable.new()
    for n in 0..256 {
      _ = spots.put(spot_at(n * stride * direction.dq, n * stride * direction.dr), 0)
    }

    expect total_displacement(spots) < 2 * spots.filled_slots
  }
}

fn total_displacement(spots: SpotTable) -> Int {
  var total = 0
  for at, slot in spots.slots {
    if slot.index != vacant {
      total += (at - home_slot(spots.slots, slot.spot)).floor_mod(spots.slots.size)
    }
  }

  total
}

test "around isn't fooled by another level of the same cell in a neighbor's slot" {
  var spots = SpotTable.new(), level = 1
  home = home_slot(spots.slots, spot_at(1, 0))
  while home_slot(spots.slots, spot_at(1, 0, level)) != home { level += 1 }
  _ = spots.put(spot_at(1, 0, level), 0)
  expect spots.around(spot_at(0, 0)).count() == 0
}

test "spots overflow once they would fill a long run of slots" {
  var spots = SpotTable.new(), q = 0
  for n in 0..1100 { _ = spots.put(spot_at(n, 1), Index(n)) }
  expect spots.overflow.is_empty()
  while spots.filled_slots + spots.overflow.size < 1100 + 2 * long_run {
    if home_slot(spots.slots, spot_at(q, 0)) == 100 { _ = spots.put(spot_at(q, 0), 0) }
    q += 1
  }

  expect not spots.overflow.is_empty()
}

// The scripts in test/ would still pass if their crowds were ordinary cells.
test "the scripts' cells do crowd the table" {
  var spots = SpotTable.new()
  for cell in piled_cells(4 * long_run) { _ = spots.put(top_of(cell), 0) }
  expect spots.overflow.size > 2 * long_run
}

test "the scripts know each cell's home slot" (cell: Cell) {
  expect home_slot(SpotTable.new().slots, top_of(cell)) == Int(hash_of(cell) >> 56)
}

test "no spot of an ordinary large board overflows" {
  stride = each(1, 3, 256)
  var spots = SpotTable.new()
  for n in 0..5000 { _ = spots.put(spot_at(n % 70 * stride, n / 70 * stride), 0) }
  expect spots.overflow.is_empty()
}

// The most slots that a search, a removal or a move to a larger table can pass.
fn longest_run(spots: SpotTable) -> Int {
  (spots.slots + spots.slots).split_where(slot => slot.index == vacant).map(run => run.size).max()
    else 0
}

// The spots' searches start in one part of the table, which may be narrow or wide, and may wrap.
test "no search is long and every answer is right, whichever spots are chosen" (seed: u32) {
  var rng = random.new(seed), spots = SpotTable.new(), model = Map<Spot, Index>()
  (start, width_bits) = (rng.choice([u64(0), u64.max_value() - (1 << 57)]) else 0, rng.below(7))
  var chosen = List<Spot>(), n = 0
  while chosen.size < 400 {
    spot = spot_at(n % 100, n / 200, n / 100 % 2)
    if (hash(spot) -% start) >> (57 + width_bits) == 0 { chosen.push(spot) }
    n += 1
  }

  for step in 0..900 {
    spot = chosen[rng.below(chosen.size)]
    if rng.chance(if step < 600 { 0.9 } else { 0.2 }) {
      expect spots.put(spot, Index(step)) == model.put(spot, Index(step))
    } else {
      expect spots.remove(spot) == model.swap_remove(spot)
    }

    if step % 100 == 0 { expect longest_run(spots) <= long_run }
  }

  for spot in chosen {
    expect spots.get(spot) == model.get(spot)
    for direction in Direction.all {
      center = Spot { ..spot, cell: try spot.cell.neighbor(direction) }
      expect spots.around(center).has(direction.turned(3)) == model.has(spot)
    }
  }
}
