// Lets an importer's claims name calls that its program never makes.
//
// A release only confirms a `proved require` on a function that the program includes. If a claim
// reaches one that isn't included, the release may refuse the claim. For example, a package has
//
//     pub fn made(n: u8) -> Int { half(n) }
//     pub fn named(n: u8) -> Int { quarter(n) }
//
// where `quarter` calls `half`, and both have `proved require n >= 0`. A program that calls `made`
// then can't have a claim that names `named`.
//
// But code that works out a constant counts as included, if a type's `where` uses the constant. So
// this one asks every question, and each board has a `Questions`. None of that is left in the built
// program.

import ./archive { Archive }
import ./game { Game }
import ./groups
import ./hex { Cell }
import ./pins
import ./rim

pub data Questions {} where were_all_asked

const were_all_asked: Bool = ask_all()

// A new call that edits nothing belongs here, and in slow/release-named-calls.sh. Slides are left
// out since they recurse, and then a release would refuse a program that has a board as a constant.
fn ask_all() -> Bool {
  (game, cell) = (Game.new([]), Cell { q: 0, r: 0 })
  layout = game.layout
  _ = (layout.height(cell), layout.top(cell), layout.tile_at(cell, 0), layout.neighbors(cell))
  _ = (game.has_tiles_of(0), layout.has_stacks_of(layout.pieces))
  _ = (groups.count(layout), groups.is_pinned(layout, cell), pins.list(layout), rim.list(layout))

  var archive = Archive.new()
  stored = archive.add(layout)
  _ = archive.matches(stored, layout, proof_only(layout.pieces))
  true
}
