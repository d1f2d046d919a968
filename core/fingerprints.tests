import random

fn FingerprintTable.find(self, hash: Hash, confirm: fn(Number) -> Bool) -> Number? {
  var search = @search(hash)
  while @next(edit search) is some(number) {
    if confirm(number) { return number }
  }

  none
}

test "it finds just what it has, as groups overflow and wrap around the end" (seed: u32) {
  var rng = random.new(seed), table = FingerprintTable.new(), hashes = List<Hash>()
  empty = copy table
  spread = [1, 1 << 8, 1 << 30, 1 << 32][rng.below(4)]
  highest = [-1, 0][rng.below(2)]
  while table.has_room_for(Number(hashes.size)) {
    hashes.push(u32.wrap(highest - rng.below(spread)))
    table.add(hashes[hashes.size - 1], Number(hashes.size - 1))
  }

  while hashes.pop() is some(removed) {
    table.remove_newest(removed, Number(hashes.size))
    expect table.find(removed, number => number == hashes.size) is none
    for number, hash in hashes {
      expect table.find(hash, other => other == number) == Number(number)
    }
  }

  expect table.groups == empty.groups
}
