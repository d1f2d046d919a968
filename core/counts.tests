import random

fn Counts.find(self, sum: Residue, turn: Player, has_same_tiles: fn(Number) -> Bool) -> Number? {
  var search = @search(sum, turn)
  while @next(edit search, sum, turn) is some(number) {
    if has_same_tiles(number) { return number }
  }

  none
}

fn Counts.visit(edit self, sum: Residue, has_same_tiles: fn(Number) -> Bool) {
  found = @find(sum, 0, has_same_tiles)
  count = if found is some(previous) { @visits[previous].count + 1 } else { 1 }
  @push(Visit { sum, turn: 0, count }, found else 0)
}

// Here a position is just a number. With few fingerprints, most positions collide with others.
test "the counts are right as the table grows and shrinks, whatever collides" (seed: u32) {
  var rng = random.new(seed), counts = Counts.new(), game = List<Int>()
  positions = [3, 400][rng.below(2)]
  fingerprints = [1, 50, 400][rng.below(3)]
  spacing = [1, 64, -1, 0x9e37_79b9][rng.below(4)]
  for step in 0..700 {
    if game.is_empty() or rng.chance(if step < 350 { 0.85 } else { 0.2 }) {
      position = rng.below(positions)
      counts.visit(
        u32.wrap(position % fingerprints * spacing),
        earlier => game[earlier] == position,
      )
      game.push(position)
    } else {
      counts.pop()
      _ = game.pop()
    }

    if game.last() is some(newest) {
      expect counts.visits[game.size - 1].count == game.count(position => position == newest)
    }
  }

  expect counts.replaced.size == game.size - Set.of(game).size
}

test "a pop restores every position's latest visit" (game: List<u8>, last: u8) {
  var counts = Counts.new()
  for position in game {
    counts.visit(position % 4, earlier => game[earlier] == position)
  }

  var changed = copy counts
  changed.visit(last % 4, earlier => game[earlier] == last)
  changed.pop()
  expect changed.visits == counts.visits and changed.replaced == counts.replaced
  for position in game + [last] {
    found = changed.find(position % 4, 0, earlier => game.get(earlier) == position)
    expect found.map(number => Int(number)) == game.find_last(position)
  }
}

// A new table doesn't keep the bits in which these turns' hashes differ, or these sums'.
test "a visit with another turn or sum isn't found, though the table can't tell them apart" {
  var counts = Counts.new()
  counts.push(Visit { sum: 7, turn: 0, count: 1 }, 0)
  n = each(0..64)
  expect (counts.find(7, u32(n << 26), _ => true) is none) == (n > 0)
  expect (counts.find(Residue(7 + (n << 32)), 0, _ => true) is none) == (n > 0)
}

// Each is chosen to start its search in the first eighth of the table as it is then.
test "growing scatters any crowd, even one that's chosen anew for each table" (seed: u32) {
  var rng = random.new(seed), counts = Counts.new()
  while counts.visits.size < 800 or counts.latest.has_room_for(Number(counts.visits.size)) {
    sum = Residue(rng.below(1 << 32))
    if counts.search(sum, 0).hash >> 29 == 0 { counts.push(Visit { sum, turn: 0, count: 1 }, 0) }
  }

  counts.grow()
  var at_home = 0
  for number, visit in counts.visits {
    at_home += Int(counts.latest.guess(counts.search(visit.sum, 0).hash) == number)
  }

  expect 10 * at_home > 9 * counts.visits.size
}
