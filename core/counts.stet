// Counts how often each position has stood in a game. A position is known by the number of moves
// after which it last stood.

import ./fingerprints { FingerprintTable }

type Tally { count: u32, latest: u32 }

// One occurrence of a position: its tally's number, and what that tally's `latest` was before.
type Visit { tally: u32, previous: u32 }

// There's one tally for each different position, so that one which repeats often doesn't slow the
// search for another.
pub type Counts { tallies: FingerprintTable<Tally>, visits: List<Visit> }

pub fn Counts.new() -> Counts { Counts { tallies: FingerprintTable.new(), visits: [] } }

// How often the newest position has stood, including this time.
pub fn Counts.newest(self) -> Int { @tallies.at(@visits[@visits.size - 1].tally).count }

// Returns the number of a position's tally, or none if it hasn't stood before. `repeats` is given
// the number of moves that led to one with the same fingerprint, and says whether it's the same.
pub inline fn Counts.find(self, fingerprint: u64, repeats: fn(Size) -> Bool) -> Size? {
  @tallies.find(fingerprint, tally => repeats(tally.latest))
}

// Counts the game's next position, given what `find` returned for it.
pub inline fn Counts.push(edit self, fingerprint: u64, found: Size?) {
  now = u32(@visits.size)
  number = found else @tallies.push(fingerprint, Tally { count: 0, latest: now })
  edit tally = @tallies.at(number)
  @visits.push(Visit { tally: u32(number), previous: tally.latest })
  tally = Tally { count: tally.count + 1, latest: now }
}

// Reverses the last `push`.
pub inline fn Counts.pop(edit self) {
  visit = @visits.pop() else panic("there's a position to forget")
  edit tally = @tallies.at(visit.tally)
  tally = Tally { count: tally.count - 1, latest: visit.previous }

  // This was the position's first visit, so any tally that was added later is already gone.
  if tally.count == 0 { @tallies.remove_newest() }
}
