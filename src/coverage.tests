import random
import ./model
import ./pairs { Choice }

test "agrees with trying every setup" (seed: Int, count: u8) {
  team = model.random_team(seed)
  workable = model.all_workable(team)
  var rng = random.stream(seed, 1)
  setups = rng.sample(workable, count % 6)
  possible = model.pairs_in(workable)
  testable = model.pairs_in(model.all_testable(team))

  var unseen = model.pairs_in(model.all_workable(Team { ..team, forbidden: [] }))
  for entry in account(team, setups) {
    (first, second) = (entry.pair.first, entry.pair.second)
    key = (Int(first.setting), first.option, Int(second.setting), second.option)
    expect unseen.has(key)
    _ = unseen.swap_remove(key)

    holders =
      List.filled_by(setups.size, at => at).filter(at => model.pairs_in([setups[at]]).has(key))
    expected: Status = if holders.size > 0 {
      :covered(holders)
    } else if testable.has(key) {
      :left_out
    } else if possible.has(key) {
      :no_machine
    } else {
      :impossible
    }

    expect entry.status == expected
  }

  expect unseen.is_empty()
}

test "each total counts its own kind of entry" {
  pair = Pair { first: Choice { setting: 0, option: 0 }, second: Choice { setting: 1, option: 0 } }
  var statuses: List<Status> = [
    :no_machine,
    :covered([0, 1, 2, 3]),
    :impossible,
    :no_machine,
    :impossible,
    :no_machine,
  ]
  statuses.grow_by(4, :left_out)
  expect totals(statuses.map(status => Entry { pair, status }))
    == Totals { covered: 1, impossible: 2, no_machine: 3, left_out: 4 }
}
