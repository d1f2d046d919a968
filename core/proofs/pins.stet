part of pins

// What a search knows. A cell's number is 0 if it's empty, or hasn't been reached.
spec data Progress { pieces: [Piece], numbers: [Size], reached: Int, pins: [Cell] }

spec fn Search.progress(self, pieces: [Piece]) -> Progress {
  Progress { pieces, numbers: @numbers, reached: @reached, pins: @pins }
}

spec fn Search.has_room(self, pieces: [Piece]) -> Bool {
  @numbers.size == pieces.size <= u32.max_value()
    and @reached + @numbers.count(number => number == 0) == pieces.size
}

// It's between two groups.
spec fn Search.is_at_rest(self, pieces: [Piece]) -> Bool {
  @has_room(pieces)
    and @path.is_empty()
    and @pins.size <= @reached
    and @progress(pieces).is_sound(@reached + 1)
}

spec fn Progress.cells(self) -> [Cell] { cells_of(@pieces) }

spec fn Progress.of(self, cell: Cell) -> Int { number_in(@pieces, @numbers, cell) }

spec fn number_in(pieces: [Piece], numbers: [Size], cell: Cell) -> Int {
  opaque

  claim result >= 0

  if top_in(pieces, cell) is some(top) and top < numbers.size { numbers[top] } else { 0 }
}

spec fn Progress.cell_of(self, branch: Branch) -> Cell {
  @pieces.get(branch.index)?.cell else Cell { q: 0, r: 0 }
}

// The two cells are still joined if another is emptied.
spec fn Progress.joins(self, a: Cell, b: Cell, avoided: Cell) -> Bool {
  are_joined(emptied(@cells(), avoided), a, b)
}

spec fn Progress.lacks_pin(self, cell: Cell) -> Bool {
  is_pin(@pieces, cell) and not @pins.has(cell)
}

// The cells that are numbered from `start` up to `end` are done with. Each is listed if it's
// pinned, and its neighbors are numbered from `lowest` up to `end`.
spec fn Progress.has_finished(self, start: Int, end: Int, lowest: Int) -> Bool {
  every cell in @cells() {
    if start <= @of(cell) < end {
      not @lacks_pin(cell) and every next in @cells() {
        if are_adjacent(cell, next) { lowest <= @of(next) < end }
      }
    }
  }
}

// The groups before the one whose root has the number `first` are done with.
spec fn Progress.is_sound(self, first: Int) -> Bool {
  0 < first <= @reached + 1
    and (every cell in @cells() { @of(cell) <= @reached })
    and (every cell in @pins { is_pin(@pieces, cell) })
    and @has_finished(1, first, 1)
}

// Each cell of the root's group was reached from it by way of earlier cells.
spec fn Progress.is_in_group(self, root: Cell) -> Bool {
  opaque
  @cells().has(root) and @is_sound(@of(root)) and every cell in @cells() {
    every avoided in @cells() {
      if @of(cell) >= @of(root) and not 0 < @of(avoided) <= @of(cell) {
        @joins(root, cell, avoided)
      }
    }
  }
}

// What's known of a branch, which so far has the cells that are numbered from its own up to `end`.
spec fn Progress.has_branch(self, root: Cell, branch: Branch, end: Int) -> Bool {
  opaque
  (base, first) = (@cell_of(branch), @of(root))
  branch.index < @pieces.size
    and 0 < first <= branch.lowest <= branch.number < end <= @reached + 1
    and @cells().has(base)
    and (every cell in @cells() { (@of(cell) == branch.number) == (cell == base) })
    and @has_finished(branch.number + 1, end, branch.lowest)
    and (every side: Direction {
      if Int(side) < branch.sides_tried
          and base.neighbor(side) is some(next)
          and @cells().has(next) {
        @of(next) >= branch.lowest
      }
    })
    and (end == first + 1
      or any next in @cells() { are_adjacent(base, next) and 0 < @of(next) < end })
    and @holds_together(branch, end)
    and @has_way_around(root, branch)
    and (not @lacks_pin(base) or @needs_no_base(root, branch, end))
}

// The branch is joined without any earlier cell.
spec fn Progress.holds_together(self, branch: Branch, end: Int) -> Bool {
  every cell in @cells() {
    every avoided in @cells() {
      if 0 < @of(avoided) < branch.number <= @of(cell) < end {
        @joins(@cell_of(branch), cell, avoided)
      }
    }
  }
}

// By way of its lowest neighbor, the branch is joined to the root without any cell in between.
spec fn Progress.has_way_around(self, root: Cell, branch: Branch) -> Bool {
  every avoided in @cells() {
    if branch.lowest < @of(avoided) < branch.number { @joins(root, @cell_of(branch), avoided) }
  }
}

// Without its first cell, the rest of the branch is joined to the root, or if that was the root, to
// itself.
spec fn Progress.needs_no_base(self, root: Cell, branch: Branch, end: Int) -> Bool {
  every cell in @cells() {
    if branch.number < @of(cell) < end {
      if branch.number > @of(root) {
        @joins(root, cell, @cell_of(branch))
      } else {
        every other in @cells() {
          if branch.number < @of(other) < end { @joins(other, cell, @cell_of(branch)) }
        }
      }
    }
  }
}

// Each branch grew from the one before, and the first from the root.
spec fn Progress.has_path(self, root: Cell, path: [Branch], last: Branch) -> Bool {
  (path.first() else last).number == @of(root)
    and every depth, stem in path { @leads_to(root, stem, path.get(depth + 1) else last) }
}

spec fn Progress.leads_to(self, root: Cell, stem: Branch, next: Branch) -> Bool {
  @has_branch(root, stem, next.number) and are_adjacent(@cell_of(stem), @cell_of(next))
}

spec fn Progress.is_searching(self, root: Cell, branch: Branch) -> Bool {
  @is_in_group(root) and @has_branch(root, branch, @reached + 1)
}

// It has reached just one more cell.
spec fn Progress.adds(self, before: Progress, added: Cell) -> Bool {
  @pieces == before.pieces
    and @pins == before.pins
    and @reached == before.reached + 1
    and @cells().has(added)
    and before.of(added) == 0
    and every cell: Cell {
      @of(cell) == if cell == added { @reached } else { before.of(cell) }
    }
}

spec fn Progress.follows(self, before: Progress) -> Bool {
  @pieces == before.pieces
    and @reached >= before.reached
    and (every cell in before.pins { @pins.has(cell) })
    and every cell: Cell {
      @of(cell) == before.of(cell) or (before.of(cell) == 0 and @of(cell) > before.reached)
    }
}

spec fn Progress.has_new(self, branch: Branch) -> Bool {
  branch.index < @pieces.size
    and branch.number == branch.lowest == @reached
    and branch.sides_tried == 0
}

proof fn keeps_a_branch(before: Progress, after: Progress, root: Cell, branch: Branch, end: Int) {
  require after.follows(before), before.has_branch(root, branch, end)
  claim after.has_branch(root, branch, end) and after.of(root) == before.of(root)
}

proof fn keeps_the_path(
  before: Progress,
  after: Progress,
  root: Cell,
  path: [Branch],
  last: Branch,
) {
  require after.follows(before), before.has_path(root, path, last), before.of(root) > 0
  claim after.has_path(root, path, last)

  prove every depth, stem in path { after.leads_to(root, stem, path.get(depth + 1) else last) } by {
    keeps_a_branch(before, after, root, stem, (path.get(depth + 1) else last).number)
  }
}

proof fn starts_a_group(before: Progress, after: Progress, branch: Branch) {
  spec root = after.cell_of(branch)

  require before.is_sound(before.reached + 1), after.adds(before, root), after.has_new(branch)

  claim after.is_searching(root, branch)

  prove every avoided in after.cells() { avoided == root or after.joins(root, root, avoided) } by {
    if avoided != root { chains.joins_itself(emptied(after.cells(), avoided), root) }
  }
}

// The branch has tried one more side, where any cell had been reached already.
proof fn tries_a_side(now: Progress, root: Cell, before: Branch, after: Branch, side: Direction) {
  spec base = now.cell_of(before)

  require now.is_searching(root, before), Int(side) == before.sides_tried
  require after.index == before.index,
    after.number == before.number,
    after.sides_tried == before.sides_tried + 1
  require if base.neighbor(side) is some(next) and now.cells().has(next) {
    now.of(next) > 0 and after.lowest == min(before.lowest, now.of(next))
  } else {
    after.lowest == before.lowest
  }

  claim now.has_branch(root, after, now.reached + 1)

  if base.neighbor(side) is some(next) and now.cells().has(next) {
    prove are_adjacent(next, base)
    prove now.of(next) >= now.of(root)
    prove every avoided in now.cells() {
      if now.of(next) < now.of(avoided) < before.number { now.joins(root, base, avoided) }
    } by {
      chains.joins_a_neighbor(emptied(now.cells(), avoided), root, next, base)
    }
  }
}

proof fn grows_a_branch(
  before: Progress,
  after: Progress,
  root: Cell,
  was: Branch,
  stem: Branch,
  branch: Branch,
  side: Direction,
) {
  spec added = after.cell_of(branch)
  spec base = before.cell_of(was)

  require before.is_searching(root, was), Int(side) == was.sides_tried, base.neighbor(side) == added
  require stem.index == was.index,
    stem.number == was.number,
    stem.lowest == was.lowest,
    stem.sides_tried == was.sides_tried + 1
  require after.adds(before, added), after.has_new(branch)

  claim after.is_searching(root, branch)
    and after.leads_to(root, stem, branch)
    and before.of(root) > 0

  keeps_a_branch(before, after, root, was, branch.number)
  prove are_adjacent(base, added) and are_adjacent(added, base)
  prove after.has_branch(root, stem, branch.number)
  prove every avoided in after.cells() {
    avoided == added or after.joins(added, added, avoided)
  } by {
    if avoided != added { chains.joins_itself(emptied(after.cells(), avoided), added) }
  }

  prove every avoided in after.cells() {
    if after.of(avoided) == 0 { after.joins(root, added, avoided) }
  } by {
    chains.joins_a_neighbor(emptied(after.cells(), avoided), root, base, added)
  }

  prove after.is_sound(after.of(root))
  prove after.is_in_group(root)
}

// A cell that isn't listed by the time that it has tried every side isn't pinned.
proof fn finishes_a_branch(now: Progress, root: Cell, branch: Branch) {
  spec base = now.cell_of(branch)

  require now.is_searching(root, branch), branch.sides_tried >= 6

  claim now.has_finished(branch.number, now.reached + 1, branch.lowest)

  prove every next in now.cells() {
    if are_adjacent(base, next) {
      branch.lowest <= now.of(next) <= now.reached and now.of(next) != branch.number
    }
  }

  if now.lacks_pin(base) {
    anchor = if branch.number > now.of(root) {
      root
    } else {
      now.cells().first_where(next => are_adjacent(base, next)) else root
    }

    chains.a_bypass_holds(now.cells(), base, anchor)
  }
}

proof fn finishes_a_group(now: Progress, root: Cell, branch: Branch) {
  require now.is_searching(root, branch), branch.sides_tried >= 6, branch.number == now.of(root)
  claim now.is_sound(now.reached + 1)

  finishes_a_branch(now, root, branch)
}

// Nothing outside the branch is adjacent to it but the stem's cell, which has another neighbor.
proof fn cuts_off_a_branch(now: Progress, root: Cell, stem: Branch, branch: Branch) {
  spec base = now.cell_of(stem)

  require now.is_searching(root, branch), branch.sides_tried >= 6, now.leads_to(root, stem, branch)
  require branch.lowest >= stem.number, branch.number > now.of(root) + 1

  claim chains.splits(now.cells(), base)

  finishes_a_branch(now, root, branch)
  (rest, start) = (emptied(now.cells(), base), now.cell_of(branch))

  // Without a lemma of its own, this takes a long search.
  has_no_other_way_out(now, base, stem.lowest, branch)
  if now.cells().first_where(next => are_adjacent(base, next) and 0 < now.of(next) < branch.number)
      is some(other) {
    if are_joined(rest, start, other) {
      chains.stays_inside(rest, start, other, cell => now.of(cell) >= branch.number)
    }

    chains.parting_neighbors_splits(now.cells(), base, start, other)
  }
}

// An earlier branch of the same stem was finished before this one began, so they don't touch.
proof fn has_no_other_way_out(now: Progress, base: Cell, lowest: Int, branch: Branch) {
  require now.has_finished(now.of(base) + 1, branch.number, lowest)
  require now.has_finished(branch.number, now.reached + 1, branch.lowest),
    branch.lowest >= now.of(base)
  require every cell in now.cells() {
    now.of(cell) <= now.reached and (cell == base or now.of(cell) != now.of(base))
  }

  claim chains.is_closed(emptied(now.cells(), base), cell => now.of(cell) >= branch.number)
}

// The stem takes in a branch that's finished.
proof fn goes_back(now: Progress, root: Cell, stem: Branch, branch: Branch, merged: Branch) {
  spec base = now.cell_of(stem)
  spec start = now.cell_of(branch)
  spec end = now.reached + 1

  require now.is_searching(root, branch), branch.sides_tried >= 6, now.leads_to(root, stem, branch)
  require merged.index == stem.index,
    merged.number == stem.number,
    merged.sides_tried == stem.sides_tried
  require merged.lowest == min(stem.lowest, branch.lowest)
  require if branch.lowest >= stem.number and branch.number > now.of(root) + 1 {
    not now.lacks_pin(base)
  }

  claim now.has_branch(root, merged, end)

  finishes_a_branch(now, root, branch)
  prove now.holds_together(merged, end) by { stays_together(now, stem, branch, merged) }
  prove every avoided in now.cells() {
    if branch.lowest < now.of(avoided) < stem.number { now.joins(root, base, avoided) }
  } by {
    chains.joins_a_neighbor(emptied(now.cells(), avoided), root, start, base)
  }

  if now.lacks_pin(base) { still_needs_no_base(now, root, stem, branch, merged) }
}

proof fn stays_together(now: Progress, stem: Branch, branch: Branch, merged: Branch) {
  spec base = now.cell_of(stem)
  spec start = now.cell_of(branch)

  require now.holds_together(stem, branch.number), now.holds_together(branch, now.reached + 1)
  require now.cells().has(base), now.cells().has(start), are_adjacent(base, start)
  require now.of(base) == stem.number < branch.number == now.of(start)
  require merged.index == stem.index, merged.number == stem.number

  claim now.holds_together(merged, now.reached + 1)

  prove every cell in now.cells() {
    every avoided in now.cells() {
      if 0 < now.of(avoided) < stem.number and branch.number <= now.of(cell) <= now.reached {
        now.joins(base, cell, avoided)
      }
    }
  } by {
    chains.joins_through(emptied(now.cells(), avoided), base, start, cell)
  }
}

proof fn still_needs_no_base(
  now: Progress,
  root: Cell,
  stem: Branch,
  branch: Branch,
  merged: Branch,
) {
  spec base = now.cell_of(stem)
  spec start = now.cell_of(branch)
  spec rest = emptied(now.cells(), base)

  require now.needs_no_base(root, stem, branch.number)
  require now.holds_together(branch, now.reached + 1), now.has_way_around(root, branch)
  require now.cells().has(base),
    0 < now.of(root) <= stem.number == now.of(base),
    stem.number < branch.number
  require now.of(root) <= branch.lowest < stem.number or branch.number == now.of(root) + 1
  require merged.index == stem.index, merged.number == stem.number

  claim now.needs_no_base(root, merged, now.reached + 1)

  if stem.number > now.of(root) {
    prove every cell in now.cells() {
      if branch.number <= now.of(cell) <= now.reached { now.joins(root, cell, base) }
    } by {
      chains.joins_through(rest, root, start, cell)
    }
  } else {
    prove every cell in now.cells() {
      every other in now.cells() {
        if branch.number <= now.of(cell) <= now.reached
            and branch.number <= now.of(other) <= now.reached {
          now.joins(other, cell, base)
        }
      }
    } by {
      chains.joins_both_ways(rest, start, other)
    }
  }
}

proof fn lists_a_pin(before: Progress, after: Progress, root: Cell, cell: Cell) {
  require before.is_in_group(root), is_pin(before.pieces, cell)
  require after.pieces == before.pieces,
    after.numbers == before.numbers,
    after.reached == before.reached,
    after.pins == before.pins + [cell]
  claim after.is_in_group(root) and after.follows(before) and before.of(root) > 0
}
