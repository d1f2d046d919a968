import random { Rng }
import ./piece { Tile }
import /test/support/boards { at }

// The pieces from the first cell on, as they'd be if that were (0, 0).
fn shape_of(layout: Layout) -> List<(Int, Int, u32, Tile)> {
  pieces =
    layout.pieces.map(piece => (Int(piece.cell.q), Int(piece.cell.r), piece.level, piece.tile))
  first = pieces.min() else return []
  pieces.map(((q, r, level, tile)) => (q - first.0, r - first.1, level, tile)).sorted()
}

// A few tiles change beside a crowd that doesn't. With the largest crowd, or the largest tile, some
// positions are too much to pack.
fn any_layouts(edit rng: Rng) -> List<Layout> {
  crowd = [0, 0, 30, 62][rng.below(4)]
  tiles: [Tile; 2] = [1023, [Tile(0), 1023, 1024][rng.below(3)]]
  var layout = Layout.new(List.filled_by(crowd, n => (Tile(n), at(n % 8, 2 + n / 8))))
  var layouts = List<Layout>()
  for _ in 0..20 {
    (from, to) = (at(rng.below(3), 0), at(rng.below(3), 0))
    if layout.height(from) > 0 {
      if rng.chance(0.3) { _ = layout.remove(from) } else { _ = layout.move(from, to) }
    } else if layout.pieces.size < crowd + 3 {
      layout.place(tiles[rng.below(2)], to)
    }

    layouts.push(layout)
    if rng.chance(0.3) { layouts.push(rebuilt(layout, edit rng)) }
  }

  layouts
}

// Returns the same position with its pieces in another order, and perhaps somewhere else.
fn rebuilt(layout: Layout, edit rng: Rng) -> Layout {
  var pieces = copy layout.pieces
  rng.shuffle(edit pieces)
  pieces.sort_by(piece => piece.level)
  dq = [0, 0, 1, 64, 1_000_000][rng.below(5)]
  Layout.new(pieces.map(piece => (piece.tile, at(dq + piece.cell.q, piece.cell.r))))
}

// A memo only asks about positions with the same hash, so this is as if all had collided.
test "a stored position matches just the layouts that have its stacks" (seed: u32) {
  var rng = random.new(seed), archive = Archive.new()
  layouts = any_layouts(edit rng)
  shapes = layouts.map(layout => shape_of(layout))
  stored = layouts.map(layout => archive.add(layout))
  for a, position in stored {
    for b, layout in layouts {
      expect archive.matches(position, layout, proof_only(layouts[a].pieces))
        == (shapes[a] == shapes[b])
    }
  }
}

test "positions share a base until more than four pieces differ from it" {
  var layout = Layout.new(List.filled_by(10, q => (Tile(q), at(q, 0)))), archive = Archive.new()
  for q in 0..10 {
    stored = archive.add(layout)
    expect stored.base == q / 5 and archive.is_identical(stored, layout)
    _ = layout.move(at(q, 0), at(q, 1))
  }
}

test "an empty table doesn't match a position that has left the window" {
  var archive = Archive.new()
  stored = archive.add(Layout.new())
  expect not archive.matches(stored, Layout.new([(1, at(0, 0)), (1, at(100, 0))]), proof_only([]))
}

// The claims would also let this shortcut say no every time, which would only be slower.
test "the window sees that two like tiles have changed places, with no unpacking" {
  second = each(Tile(1), 2)
  var layout = Layout.new([(1, at(0, 0)), (second, at(1, 0))])
  before = copy layout.window.words
  for (from, to) in [(0, 2), (1, 0), (2, 1)] { _ = layout.move(at(from, 0), at(to, 0)) }
  expect layout.window.words != before and layout.window.has_reordered(before) == (second == 1)
}
