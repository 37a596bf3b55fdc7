fn attempt_at(mission: Str, kept: Int, protected_lost: Int? = 0) -> Attempt {
  figures = Figures { fuel: 1.0, kept, lost: 2, protected_lost, safe_modes: 0, nudge: 0 }
  Attempt { mission, failure: none, figures }
}

test "a mission keeps its last five different attempts, and leaves the others' alone" {
  var logbook = Logbook {}
  for (mission, kept) in [
    ("B", 1), ("A", 1), ("A", 2), ("A", 2), ("A", 3), ("A", 4), ("A", 5), ("A", 6),
  ] {
    logbook.record(attempt_at(mission, kept))
  }

  expect logbook.entries_for("A").map(entry => entry.number) == [2, 3, 4, 5, 6]
  expect logbook.entries_for("B").size == 1
}

test "a result that has just been repeated isn't the next to make way" {
  var logbook = Logbook {}
  for kept in [1, 2, 3, 4, 5, 1, 6] { logbook.record(attempt_at("A", kept)) }
  expect logbook.entries_for("A").map(entry => entry.number) == [3, 4, 5, 1, 6]
}

test "results that differ only in protected losses are different, and so is one that has no count" {
  var logbook = Logbook {
    entries: [Entry { number: 1, attempt: attempt_at("A", 9, protected_lost: none) }],
  }

  for count in [0, 1, 0] { logbook.record(attempt_at("A", 9, protected_lost: count)) }
  expect logbook.entries.map(it => (it.number, it.attempt.figures.protected_lost))
    == [(1, none), (3, some(1)), (2, some(0))]
}

test "a helped result is a repeat only of another helped one" {
  var logbook = Logbook {}
  for is_helped in [false, true, false, true] {
    logbook.record(Attempt { ..attempt_at("A", 9), is_helped })
  }

  expect logbook.entries.map(it => (it.number, it.attempt.is_helped)) == [(1, false), (2, true)]
}

type Kept = Int where 0 <= it <= 7

test "each mission has the last five different results, under numbers of their own" (
  flown: List<(Bool, Kept)>,
) {
  attempts = flown.map(((is_first, kept)) => attempt_at(if is_first { "A" } else { "B" }, kept))
  var logbook = Logbook {}
  for attempt in attempts { logbook.record(attempt) }
  for mission in ["A", "B"] {
    var newest_first = List<Attempt>()
    for attempt in attempts.reversed() {
      if attempt.mission == mission and not newest_first.has(attempt) { newest_first.push(attempt) }
    }

    newest_first.truncate(5)
    entries = logbook.entries_for(mission)
    expect entries.size == newest_first.size and entries.all(it => newest_first.has(it.attempt))
    expect Set.of(entries.map(entry => entry.number)).size == entries.size
  }
}
