import games/hextable { Board, Cell, Memo }

fn main() {
  var board = Board(setup: [(1, Cell { q: 0, r: 0 }), (2, Cell { q: 1, r: 0 })])
  var memo = Memo<Int>()
  _ = memo.put(board, 7)

  board.play(:move(Cell { q: 0, r: 0 }, Cell { q: 2, r: 0 }))
  board.play(:move(Cell { q: 1, r: 0 }, Cell { q: 3, r: 0 }))
  Console.print("{memo.get(board) else panic("no value")}")  // 7
  Console.print("{memo.size()}")                             // 1

  _ = board.undo()
  Console.print("{memo.get(board) is none}")  // true
}
