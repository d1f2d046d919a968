// A slow and obvious board, written from the spec's words. It keeps a whole copy of each position,
// and uses only the package's types.
import hextable { Cell, Move, Refusal }

pub data Position { stacks: Map<(Int, Int), List<u32>> = Map(), turn: Int = 0 }

pub data Game { players: Int, positions: List<Position> = [Position {}], moves: List<Move> = [] }

pub fn Game.now(self) -> read Position { @positions[@positions.size - 1] }

// Returns false if the move takes a tile from an empty cell.
pub fn Game.play(edit self, move: Move, keeps_turn: Bool) -> Bool {
  var next = copy @now()
  match move {
    :place(tile, to) => next.drop(tile, to)
    :move(from, to) => {
      tile = next.lift(from) else return false
      next.drop(tile, to)
    }
    :remove(from) => _ = next.lift(from) else return false
    :pass => {}
  }

  if not keeps_turn { next.turn = (next.turn + 1) % @players }
  @positions.push(next)
  @moves.push(move)
  true
}

pub fn Game.undo(edit self) -> Move? {
  move = try @moves.pop()
  _ = @positions.pop()
  move
}

pub fn Game.occurrences(self) -> Int {
  now = @now().identity()
  @positions.count(position => position.identity() == now)
}

pub fn Position.stack(self, q: Int, r: Int) -> List<u32> { @stacks.get((q, r)) else [] }

// Returns the position as it would be if its first cell were slid to (0, 0).
pub fn Position.identity(self) -> Position {
  (first_q, first_r) = @stacks.keys().min() else (0, 0)
  slid = @stacks.map(((q, r), stack) => ((q - first_q, r - first_r), stack))
  Position { stacks: Map.of_pairs(slid), turn: @turn }
}

fn Position.drop(edit self, tile: u32, cell: Cell) {
  @stacks.get_or_insert((Int(cell.q), Int(cell.r)), []).push(tile)
}

fn Position.lift(edit self, cell: Cell) -> u32? {
  key = (Int(cell.q), Int(cell.r))
  var stack = try @stacks.swap_remove(key)
  tile = stack.pop()
  if not stack.is_empty() { @stacks[key] = stack }
  tile
}

// A cell's q and r, which may be beyond the range of the coordinates.
type Point = (Int, Int)

fn adjacent_to(point: Point) -> List<Point> {
  [(1, 0), (0, 1), (-1, 1), (-1, 0), (0, -1), (1, -1)].map(
    ((dq, dr)) => (point.0 + dq, point.1 + dr)
  )
}

// Each cell starts a group, which takes in all the groups beside it.
pub fn Position.group_count(self) -> Int {
  var groups = List<List<Point>>()
  for point, _ in @stacks {
    around = adjacent_to(point)
    joined = groups.filter(group => around.any(other => group.has(other)))
    groups.retain(group => not joined.has(group))
    groups.push(joined.flat_map(group => group) + [point])
  }

  groups.size
}

pub fn Position.is_pinned(self, cell: Cell) -> Bool {
  var after = copy self
  after.lift(cell) is not none and after.group_count() > @group_count()
}

pub fn Position.pins(self) -> List<Cell> { listed(@stacks.keys()).filter(cell => @is_pinned(cell)) }

pub fn Position.rim(self) -> List<Cell> {
  listed(@stacks.keys().flat_map(adjacent_to).filter(point => not @stacks.has(point)))
}

// Lists every slide from a cell, as its start and then each cell that it enters.
fn Position.slides(self, from: Cell) -> List<List<Point>> {
  var slides = List<List<Point>>(), rest = copy self
  if @stack(from.q, from.r).size != 1 or @is_pinned(from) { return slides }
  _ = rest.lift(from)
  var pending: List<List<Point>> = [[(Int(from.q), Int(from.r))]]
  while pending.pop() is some(slide) {
    last = slide[slide.size - 1]
    for next in adjacent_to(last) {
      if rest.stacks.has(next) or slide.has(next) or cell_at(next) is none { continue }
      sides = adjacent_to(last).filter(point => adjacent_to(next).has(point))
      if sides.count(point => rest.stacks.has(point)) != 1 { continue }
      slides.push(slide + [next])
      pending.push(slide + [next])
    }
  }

  slides
}

// Lists the ends of the slides of any length, and then those of 1 to 6 steps.
pub fn Position.slide_ends(self, from: Cell) -> List<List<Cell>> {
  slides = @slides(from)
  List.filled_by(7, steps => {
    listed(
      slides
        .filter(slide => steps == 0 or slide.size == steps + 1)
        .filter_map(slide => slide.last())
    )
  })
}

// Lists where a climber can step from a point. The climber isn't in this position.
fn Position.climbing_steps(self, from: Point) -> List<Point> {
  adjacent_to(from).filter(to => {
    level = max(@height(from), @height(to))
    sides = adjacent_to(from).filter(point => adjacent_to(to).has(point))
    is_allowed = if level == 0 {
      sides.count(side => @stacks.has(side)) == 1
    } else {
      not sides.all(side => @height(side) > level)
    }

    is_allowed and cell_at(to) is not none
  })
}

fn Position.height(self, point: Point) -> Int { @stack(point.0, point.1).size }

// Lists the ends of the climbing slides of any length, and then those of 1 to `max_steps` steps.
// There are too many slides of any length to list, so those end wherever steps lead.
pub fn Position.climb_ends(self, from: Cell, max_steps: Int) -> List<List<Cell>> {
  var rest = copy self
  if rest.lift(from) is none or @is_pinned(from) { return List.filled(max_steps + 1, []) }
  start = (Int(from.q), Int(from.r))
  var steps_from = Map<Point, List<Point>>(), pending: List<Point> = [start]
  while pending.pop() is some(point) {
    if steps_from.has(point) { continue }
    steps_from[point] = rest.climbing_steps(point)
    pending.extend(steps_from[point])
  }

  var ends: List<List<Cell>> = [listed(steps_from.keys().filter(point => point != start))]
  var slides: List<List<Point>> = [[start]]
  for steps in 1..=max_steps {
    slides = slides.flat_map(slide => {
      steps_from[slide[steps - 1]].filter(next => not slide.has(next)).map(next => slide + [next])
    })

    ends.push(listed(slides.map(slide => slide[steps])))
  }

  ends
}

// Returns why a strict move would be refused.
pub fn Position.refusal(self, move: Move) -> Refusal? {
  (from, to): (Cell?, Cell?) = match move {
    :place(_, cell) => (none, cell)
    :move(start, end) => (start, end)
    :remove(cell) => (cell, none)
    :pass => (none, none)
  }

  var rest = copy self
  if from is some(cell) {
    if rest.lift(cell) is none { return Refusal { reason: :empty, cell } }
    if from == to { return none }
    if @is_pinned(cell) { return Refusal { reason: :pinned, cell } }
  }

  landing = try to
  point = (Int(landing.q), Int(landing.r))
  touches = rest.stacks.has(point) or adjacent_to(point).any(other => rest.stacks.has(other))
  if touches or rest.stacks.is_empty() { none } else { Refusal { reason: :apart, cell: landing } }
}

fn cell_at(point: Point) -> Cell? { Cell { q: try i32.of(point.0), r: try i32.of(point.1) } }

fn listed(points: [Point]) -> List<Cell> {
  Set.of(points).keys().sorted_by(((q, r)) => (r, q)).filter_map(cell_at)
}
