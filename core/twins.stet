// Which of a list of arrangements are known to be alike. This is a union-find structure in which
// every link goes to an earlier one, so forgetting the newest leaves the rest as they are.

import ./piece { Piece }
import ./shape { alike_is_symmetric, alike_is_transitive, are_alike }

// Each is linked to an earlier twin, or else to itself.
pub type Twins { links: List<Size>, pub readonly arrangements: ProofOnly<List<List<Piece>>> }
  claim @links.size == @arrangements.size
  claim every number, link in @links { link <= number and @are_twins(link, number) }

pub spec fn Twins.are_twins(self, a: Int, b: Int) -> Bool {
  0 <= min(a, b)
    and max(a, b) < @arrangements.size
    and are_alike(@arrangements[a], @arrangements[b])
}

pub fn Twins.new() -> Twins {
  claim result.arrangements == []

  Twins { links: [], arrangements: proof_only([]) }
}

pub fn Twins.push(edit self, pieces: ProofOnly<[Piece]>) {
  claim never panics
  claim @arrangements == old @arrangements + [pieces]

  @links.push(@links.size)
  @arrangements = proof_only(@arrangements + [pieces])
}

pub fn Twins.pop(edit self) {
  proved require @arrangements.size > 0
  claim never panics
  claim @arrangements == (old @arrangements)[..old @arrangements.size - 1]

  _ = @links.pop()
  @arrangements = proof_only(@arrangements[..@links.size])
}

pub fn Twins.are_joined(self, a: Size, b: Size) -> Bool {
  proved require max(a, b) < @arrangements.size
  claim never panics
  claim terminates
  claim if result { @are_twins(a, b) }

  first = @first_of(a)
  if first != @first_of(b) { return false }
  proof twins_share_theirs(self, first, a, b)
  true
}

pub fn Twins.join(edit self, a: Size, b: Size) {
  proved require @are_twins(a, b)
  claim never panics
  claim terminates
  claim @arrangements == old @arrangements

  (first_of_a, first_of_b) = (@first_of(a), @first_of(b))
  proof twins_share_theirs(self, a, b, first_of_a)
  for number in [a, b] { @relink(number, min(first_of_a, first_of_b)) }
}

// Returns the earliest that's known to be a twin of this one.
fn Twins.first_of(self, number: Size) -> Size {
  proved require number < @arrangements.size
  claim never panics
  claim terminates
  claim result <= number and @are_twins(result, number)

  var at = number
  while @links[at] != at {
    // A twin's twin is a twin.
    invariant at <= number and @are_twins(at, number)
    decreases at

    proof twins_share_theirs(self, at, @links[at], number)
    at = @links[at]
  }

  at
}

// Links each on the way from `number` straight to `first`, which keeps later searches short.
fn Twins.relink(edit self, number: Size, first: Size) {
  proved require @are_twins(first, number)
  claim never panics
  claim terminates
  claim @arrangements == old @arrangements

  var at = number
  while at > first {
    decreases at

    next = @links[at]
    proof twins_share_theirs(self, at, first, next)
    @links[at] = first
    if next == at { break }
    at = next
  }
}

proof fn twins_share_theirs(twins: Twins, middle: Int, a: Int, b: Int) {
  require twins.are_twins(middle, a) or twins.are_twins(a, middle)
  require twins.are_twins(middle, b) or twins.are_twins(b, middle)
  claim twins.are_twins(a, b) and twins.are_twins(b, a)

  all = twins.arrangements
  alike_is_symmetric(all[middle], all[a])

  // These keep the search short, whichever way round the twins were given.
  alike_is_symmetric(all[middle], all[b])
  alike_is_transitive(all[a], all[middle], all[b])

  // And this gives both ways round.
  alike_is_symmetric(all[a], all[b])
}
