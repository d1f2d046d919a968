test "a cell's six neighbors form a ring, in clockwise order" {
  direction = each(Direction.all)
  center = Cell { q: 3, r: -7 }
  next = try center.neighbor(direction)
  expect next.neighbor(direction.turned(2)) == center.neighbor(direction.turned(1))
}

test "directions turn both ways" {
  expect Direction.east.turned(1) == :southeast and Direction.east.turned(-1) == :northeast
  expect Direction.west.turned(Int.max_value()) == :northwest
}

test "the grid doesn't wrap around at its limits" {
  corner = Cell { q: i32.max_value(), r: i32.min_value() }
  inward = Direction.all.filter(direction => corner.neighbor(direction) is not none)
  expect inward == [:southeast, :southwest, :west]
}

test "a set of directions has just its members" (members: List<Direction>) {
  set = Directions.such_that(direction => members.has(direction))
  expect Direction.all.all(direction => set.has(direction) == members.has(direction))
  expect set.count() == Set.of(members).size
}

test "turning a set of directions turns each member" {
  (set, sixths) = (Directions { bits: u8(each(0..64)) }, each(0..6))
  expect Direction.all.all(
    direction => set.turned(sixths).has(direction.turned(sixths)) == set.has(direction)
  )
}

test "cells are ordered by r and then q, up to the limits of the grid" {
  ends = [i32.min_value(), -1, 0, i32.max_value()]
  ordered = ends.flat_map(r => ends.map(q => Cell { q, r }))
  var cells = ordered.reversed() + ordered
  put_in_order(edit cells)
  expect cells == ordered
}
