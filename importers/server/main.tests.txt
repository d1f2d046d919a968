import server/scenarios { anonymous }

test "each game keeps its own moves from one request to the next" with scenarios {
  scenarios.run(main, () => {
    for _ in 0..2 { expect anonymous().post("/first", "").status() == 200 }
    expect anonymous().get("/first").body == "moves: 2, occurrences: 2"
    expect anonymous().get("/second").body == "moves: 0, occurrences: 1"
  })
}
