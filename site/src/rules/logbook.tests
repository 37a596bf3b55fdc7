fn attempt_at(mission: Str, kept: Int) -> Attempt {
  score = Score { fuel: 1.0, kept, lost: 0, safe_modes: 0, nudge: 0 }
  Attempt { mission, failure: none, score }
}

test "a mission keeps its last five different attempts, and leaves the others' alone" {
  var logbook = Logbook {}
  for (mission, kept) in [
    ("B", 1), ("A", 1), ("A", 2), ("A", 2), ("A", 3), ("A", 4), ("A", 5), ("A", 6),
  ] {
    logbook.record(attempt_at(mission, kept))
  }

  expect logbook.entries_for("A").map(entry => entry.number) == [2, 3, 4, 5, 6]
  expect logbook.entries_for("B").size == 1
}

test "a result that has just been repeated isn't the next to make way" {
  var logbook = Logbook {}
  for kept in [1, 2, 3, 4, 5, 1, 6] { logbook.record(attempt_at("A", kept)) }
  expect logbook.entries_for("A").map(entry => entry.number) == [3, 4, 5, 1, 6]
}
