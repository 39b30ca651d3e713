import ./model { done, planned }
import ./round
import ./selection
import ./small_teams { two_testers }

test "a job is dropped for the first reason that applies" {
  team = two_testers("forbid A = 0, B = 1")
  saved = [
    planned(1, 1, [0, 1, 0]),
    done(2, 0, [0, 1, 1]),
    planned(3, 1, [0, 0, 0]),
    Job { ..planned(4, 0, [0, 0, 0]), place: :gone("Ann", "Dell") },
    planned(5, 0, [0, 0, 0]),
    done(6, 1, [0, 0, 0]),
    Job { ..done(7, 0, [0, 0, 0]), place: :gone("Cy", "PC") },
  ]

  kept = selection.select(team, round.usable(team, saved), []).kept
  expect kept == saved[5..]
  expect dropped(team, saved, kept).map(drop => "{drop.job.number} {drop.reason.name}")
    == ["1 forbidden", "2 forbidden", "3 cannot_run", "4 cannot_run", "5 spare"]
}
