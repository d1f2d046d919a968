// A release proves the memo's code again for each type that it holds, so this has a memo of each
// kind of type. Those with claims of their own give the prover the most to search through.
import games/hextable { Board, Cell, Memo }

type Nothing {}
type Outcome = won(Int) | lost | drawn
type Tree { children: List<Tree> }
type Percent = Int where 0 <= it <= 100
unique type Ticket { number: Int }

type Ranking { scores: List<Int> }
  claim every later, score in @scores {
    every earlier in 0..later { @scores[earlier] >= score }
  }

// Puts a value in a memo, and describes what that has for the same position elsewhere.
fn recall<T: Owned>(take value: T, describe: fn(T) -> Text) -> Text {
  var memo = Memo<T>()
  _ = memo.put(Board(setup: [(1, Cell { q: 0, r: 0 })]), value)
  describe(memo.get(Board(setup: [(1, Cell { q: 5, r: -5 })])) else panic("no value"))
}

fn double(n: Int) -> Int { 2 * n }

fn main() {
  Console.print(recall(true, flag => "{flag}"))                                        // true
  Console.print(recall(0.5, number => "{number}"))                                     // 0.5
  Console.print(recall<Percent>(50, percent => "{percent}"))                           // 50
  Console.print(recall<Text>("best", text => "{text}"))                                // best
  Console.print(recall<Int?>(none, maybe => "{maybe is none}"))                        // true
  Console.print(recall((1, [u8(2); 4]), pair => "{pair.1[3]}"))                        // 2
  Console.print(recall(Map.of_pairs([(1, 2)]), map => "{map.size}"))                   // 1
  Console.print(recall<fn(Int) -> Int>(double, _ => "function"))                       // function
  Console.print(recall(Nothing {}, _ => "nothing"))                                    // nothing
  Console.print(recall(Outcome.won(3), outcome => "{outcome is :won(3)}"))             // true
  Console.print(recall(Tree { children: [] }, tree => "{tree.children.size}"))         // 0
  Console.print(recall(Ticket { number: 4 }, ticket => "{ticket.number}"))             // 4
  Console.print(recall(Ranking { scores: [9, 8] }, ranking => "{ranking.scores[0]}"))  // 9
  Console.print(recall(Board(players: 3), board => "{board.players}"))                 // 3
  Console.print(recall(Memo<Int>(), inner => "{inner.size()}"))                        // 0
}
