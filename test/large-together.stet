// Asks about a million tiles that lie in many ways. Each call has to take seconds at most.
import hextable { Board, Cell, Move, Reason }
import random
import ./support/boards { at }
import ./support/crowds { crowding_cells, hash_of }
import ./support/timing { check, million, quickly }

// `slides` and `climbs` are of any length from the first tile. `taken` is why one in the middle
// can't be removed.
data Answers { groups: Int, pins: Int, rim: Int, slides: Int, climbs: Int, taken: Reason? = none }

fn check_list(cells: [Cell], size: Int, name: Str) {
  check(cells.size == size, "a list of {cells.size} cells for {name}")
  for n in 1..cells.size {
    check((cells[n - 1].r, cells[n - 1].q) < (cells[n].r, cells[n].q), "a list's order")
  }
}

fn reason_for(edit board: Board, move: Move) -> Reason? {
  board.play_strict(move) catch refusal { return refusal.reason }
  none
}

// The tiles are set up in a random order, so that no list is in order by luck.
fn ask_about(name: Str, expected: Answers, cell_of: fn(Int) -> Cell, is_shuffled: Bool = true) {
  var setup = List.filled_by(million, n => (u32(n % 7), cell_of(n))), rng = random.new(1)
  if is_shuffled { rng.shuffle(edit setup) }
  var board = Board(setup: setup)
  (first, middle) = (cell_of(0), cell_of(million / 2 + 10))
  kinds = [("slides", false, expected.slides), ("climbs", true, expected.climbs)]
  quickly("the groups of {name}", 1, _ => check(board.group_count() == expected.groups, name))
  quickly("the pins of {name}", 1, _ => check_list(board.pins(), expected.pins, name))
  quickly("the rim of {name}", 1, _ => check_list(board.rim(), expected.rim, name))
  for (kind, climbs, ends) in kinds {
    quickly("{kind} on {name}", 1, _ => check_list(board.slides(first, climbs: climbs), ends, name))
  }

  quickly("a strict move on {name}", 1, _ => {
    check(reason_for(edit board, :remove(middle)) == expected.taken, name)
  })

  for (kind, climbs, ends) in kinds {
    quickly("{kind} of six steps on {name}", 1, _ => {
      check(board.slides(first, steps: 6, climbs).is_empty() == (ends == 0), name)
    })
  }
}

// The edge of a rhombus whose sides are `side` steps long.
fn around_rhombus(n: Int, side: Int) -> Cell {
  along = n % side
  [at(along, 0), at(side, along), at(side - along, side), at(0, side - along)][n / side]
}

fn main() {
  crowd = crowding_cells()
  ask_about(
    "a crowd",
    Answers { groups: million, pins: 0, rim: 6 * million, slides: 0, climbs: 0 },
    n => crowd[n],
    is_shuffled: false,
  )
  line = Answers {
    groups: 1,
    pins: million - 2,
    rim: 2_000_004,
    slides: 2_000_001,
    climbs: 3_000_000,
    taken: :pinned,
  }

  ask_about("a row", line, n => at(n, 0))
  ask_about("a diagonal", line, n => at(-n, n))
  ask_about(
    "a field",
    Answers { groups: 1, pins: 0, rim: 4002, slides: 4000, climbs: 1_003_999 },
    n => at(n % 1000, n / 1000),
  )
  ask_about("a tower", Answers { groups: 1, pins: 0, rim: 6, slides: 0, climbs: 6 }, _ => at(0, 0))

  // The rims and slides of these two were counted by a plain program in Python. A climber reaches
  // each other tile, and each cell beside one.
  ring = Answers { groups: 1, pins: 0, rim: 1_999_998, slides: 1_000_004, climbs: 2_999_995 }
  ask_about("a ring", ring, n => around_rhombus(n, million / 4))

  // The first tile is beside the last. The rest are a cell apart, so it can slide on among them
  // all.
  islands = Answers {
    groups: million - 1,
    pins: 0,
    rim: 3_003_997,
    slides: 3_003_994,
    climbs: 4_003_993,
  }

  ask_about("islands", islands, n => {
    if n == 0 {
      at(0, -1)
    } else {
      at(2 * (n % (million - 1) % 1000), 2 * (n % (million - 1) / 1000))
    }
  })

  // A line of tiles that are a cell apart gives a climber six cells for each. With a few more that
  // crowd the hash table, it has to ask the table's Map for most heights too.
  for crowding in [0, 2000] {
    few = crowd.filter(cell => Int(hash_of(cell) >> 42) < crowding)
    dots = million - 1 - crowding
    dotted = Answers {
      groups: million - 1,
      pins: 0,
      rim: 5 * dots + 3 + 6 * crowding,
      slides: 5 * dots,
      climbs: 6 * dots,
    }

    ask_about("a dotted line and a crowd of {crowding}", dotted, n => {
      if n == 0 { at(2, -10) } else if n <= dots { at(2 * n, -9) } else { few[n - dots - 1] }
    })
  }

  for stride in [3, 256, 1 << 22] {
    ask_about(
      "dust {stride} apart",
      Answers { groups: million, pins: 0, rim: 6 * million, slides: 0, climbs: 0 },
      n => { at((n % 1000 - 500) * stride, (n / 1000 - 500) * stride) },
    )
  }
}
