import ./model { done, planned }
import ./small_teams { two_testers }

test "a job is dropped for the first reason that applies" {
  team = two_testers("forbid A = 0, B = 1")
  saved = [
    planned(1, 1, [0, 1, 0]),
    done(2, 0, [0, 1, 1]),
    planned(3, 1, [0, 0, 0]),
    Job { ..planned(4, 0, [0, 0, 0]), place: :gone("Ann", "Dell") },
    planned(5, 0, [0, 0, 0]),
    done(6, 1, [0, 0, 0]),
    Job { ..done(7, 0, [0, 0, 0]), place: :gone("Cy", "PC") },
  ]

  kept = without_spares(team, usable(team, saved), [])
  expect kept == saved[5..]
  expect dropped(team, saved, kept).map(drop => "{drop.job.number} {drop.reason.name}")
    == ["1 forbidden", "2 forbidden", "3 cannot_run", "4 cannot_run", "5 spare"]
}

test "spare planned jobs go from the highest number down, unless they're required" {
  // The first four have every pair, and so do the last four.
  setups = [[0, 0, 0], [0, 1, 1], [1, 0, 1], [1, 1, 0], [1, 1, 1], [1, 0, 0], [0, 1, 0], [0, 0, 1]]
  saved = List.filled_by(8, at => planned(at + 1, 0, setups[at]))
  expect without_spares(two_testers(""), saved, []) == saved[..4]
  expect without_spares(two_testers("require A = 1, B = 1, C = 1"), saved, []) == saved[..5]
}

test "a new setup can make a planned job spare" {
  saved = [planned(1, 0, [0, 0, 0]), done(2, 0, [0, 0, 1]), planned(3, 0, [0, 1, 0])]
  expect without_spares(two_testers(""), saved, []) == saved
  expect without_spares(two_testers(""), saved, [[1, 0, 0]]) == saved[1..]
}
