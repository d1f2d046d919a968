import ./hex { Cell, Direction }

type Near = i32 where -2 <= it <= 2

test "bisecting finds what the layout does" (cells: List<(Near, Near)>) {
  layout = Layout.new(cells.map(((q, r)) => (u32(0), Cell { q, r })))
  finder = Finder { layout, sorted: sorted_entries(layout) }
  for n in 0..49 {
    cell = Cell { q: i32(n % 7 - 3), r: i32(n / 7 - 3) }
    expect finder.top_index(cell) == layout.top_index(cell)
    expect finder.height(cell) == layout.height(cell)
    expect finder.neighbors(cell) == layout.neighbors(cell)
  }
}

test "an ordinary large board isn't sorted" {
  stride = each(1, 3, 256)
  layout = Layout.new(
    List.filled_by(5000, n => (u32(0), Cell { q: i32(n % 70 * stride), r: i32(n / 70 * stride) }))
  )
  expect Finder.new(layout).sorted.is_empty()
}
