fn twins_of(count: Int) -> Twins {
  var twins = Twins.new()
  for _ in 0..count { twins.push(proof_only([])) }
  twins
}

type Member = Size where it < 12

test "two are joined just when a chain of joins leads between them" (
  joins: List<(Member, Member)>,
) {
  var twins = twins_of(12), groups = List.filled_by(12, n => n)
  for (a, b) in joins {
    twins.join(a, b)
    (from, to) = (groups[a], groups[b])
    groups = groups.map(group => if group == from { to } else { group })
  }

  // Forgetting the newest doesn't part any that it joined.
  twins.pop()
  for a in 0..11 {
    for b in 0..11 { expect twins.are_joined(a, b) == (groups[a] == groups[b]) }
  }
}

test "a join shortens the chain that it follows" {
  var twins = twins_of(100)
  for n in reverse 1..100 { twins.join(n - 1, n) }
  twins.join(99, 99)
  expect twins.links.all(link => link == 0)
}
