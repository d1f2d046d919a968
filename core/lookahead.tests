test "it guesses that the moves from the last position will be tried again" {
  var lookahead = Lookahead.new()
  for change in [Hash(7), 20, 300] { lookahead.record(1000, 1000 + change) }
  lookahead.record(5000, 5007)
  expect lookahead.is_at_first_move() and lookahead.guess(1) == 5020 and lookahead.guess(2) == 5300
}
