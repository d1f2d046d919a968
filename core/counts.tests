import random

fn Counts.visit(edit self, fingerprint: u64, repeats: fn(Size) -> Bool) {
  found = @find(fingerprint, repeats)
  @push(fingerprint, found)
}

// Here a position is just a number. With few fingerprints, most positions collide with others.
test "the counts are right as the table grows and shrinks, whatever collides" (seed: u32) {
  var rng = random.new(seed), counts = Counts.new(), game = List<Int>()
  positions = [3, 400][rng.below(2)]
  fingerprints = [1, 50, 400][rng.below(3)]
  spacing = [1, 64][rng.below(2)]
  for step in 0..700 {
    if game.is_empty() or rng.chance(if step < 350 { 0.85 } else { 0.2 }) {
      position = rng.below(positions)
      counts.visit(u64(position % fingerprints * spacing), earlier => game[earlier] == position)
      game.push(position)
    } else {
      counts.pop()
      _ = game.pop()
    }

    if game.last() is some(newest) {
      expect counts.newest() == game.count(position => position == newest)
    }
  }

  expect counts.tallies.size() == Set.of(game).size
}

test "a pop restores every tally" (game: List<u8>, last: u8) {
  var counts = Counts.new()
  for position in game {
    counts.visit(position % 4, earlier => game[earlier] == position)
  }

  var changed = copy counts
  changed.visit(last % 4, earlier => game[earlier] == last)
  changed.pop()
  expect changed.visits == counts.visits and changed.tallies.size() == counts.tallies.size()
  for number in 0..counts.tallies.size() {
    expect changed.tallies.at(number) == counts.tallies.at(number)
  }
}
