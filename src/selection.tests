import ./cover
import ./model { done, planned }
import ./parse
import ./small_teams { one_tester, two_testers }
import ./round

test "each setup that goes loses the fewest pairs of those that aren't required" (seed: Int) {
  team = model.demanding_team(seed)
  usable = round.usable(team, model.random_round(team, seed))
  saved = usable.map(job => job.setup)
  var left = cover.choose_setups(team, saved)
  Ranking { setups, required_count } = rank(team, saved, left)
  for gone in setups[required_count..].reversed() {
    most = pairs_without_one(team, saved, left).max()
    left.retain(setup => setup != gone)
    expect model.has_required(team, saved + left) and model.pairs_in(saved + left).size == most
  }

  expect left.sorted() == setups[..required_count].sorted()
  expect pairs_without_one(team, saved, left) == []
}

// For each new setup that may be left out, how many pairs the rest would have.
fn pairs_without_one(team: Team, saved: [Setup], new_setups: [Setup]) -> List<Int> {
  new_setups
    .map(gone => saved + new_setups.filter(setup => setup != gone))
    .filter(rest => model.has_required(team, rest))
    .map(rest => model.pairs_in(rest).size)
}

fn all_planned(setups: [Setup]) -> List<Job> {
  List.filled_by(setups.size, at => planned(at + 1, 0, setups[at]))
}

fn selected(team: Team, saved: [Job]) -> Selection {
  select(team, saved, cover.choose_setups(team, saved.map(job => job.setup)))
}

test "spare planned jobs go from the highest number down, unless they're required" {
  // The first four have every pair, and so do the last four.
  setups = [[0, 0, 0], [0, 1, 1], [1, 0, 1], [1, 1, 0], [1, 1, 1], [1, 0, 0], [0, 1, 0], [0, 0, 1]]
  saved = List.filled_by(8, at => planned(at + 1, 0, setups[at]))
  expect without_spares(two_testers(""), saved, []) == saved[..4]
  expect without_spares(two_testers("require A = 1, B = 1, C = 1"), saved, []) == saved[..5]
}

test "a new setup can make a planned job spare" {
  saved = [planned(1, 0, [0, 0, 0]), done(2, 0, [0, 0, 1]), planned(3, 0, [0, 1, 0])]
  expect without_spares(two_testers(""), saved, []) == saved
  expect without_spares(two_testers(""), saved, [[1, 0, 0]]) == saved[1..]
}

test "required setups stay past the limit, and no other new one does" {
  team = one_tester("limit 1 setup\nrequire A = 0, B = 0, C = 0\nrequire A = 0, B = 0, C = 1")
  expect selected(team, []).new_setups.sorted() == [[0, 0, 0], [0, 0, 1]]

  saved = [planned(1, 0, [1, 1, 1]), done(2, 0, [0, 0, 0])]
  expect selected(team, saved) == Selection { kept: saved, new_setups: [[0, 0, 1]] }
}

test "the limit isn't passed for two required lines that one of the setups meets" {
  (a, b) = (each(0, 1), each(0, 1))
  team = one_tester("forbid C = 1\nlimit 1 setup\nrequire A = {a}\nrequire B = {b}")
  expect selected(team, []).new_setups == [[a, b, 0]]
}

test "a new setup takes a planned one's place if the whole plan fits, and not in a full round" {
  saved = all_planned([[0, 0, 0], [0, 1, 1], [1, 0, 1], [1, 1, 1]])
  expect selected(one_tester("limit 5 setups"), saved)
    == Selection { kept: saved[..3], new_setups: [[1, 1, 0]] }
  expect selected(one_tester("limit {each(3, 4)} setups"), saved)
    == Selection { kept: saved, new_setups: [] }
}

test "a setup is put back if leaving it out made more room than was needed" {
  team = parse.read_team(
    "setting A: 0, 1, 2\nsetting B: 0, 1\nsetting C: 0, 1\nmachine Ann / PC\nlimit 5 setups"
  )

  saved = all_planned([[1, 1, 0], [1, 0, 1], [1, 1, 1], [1, 0, 0]])
  expect selected(team, saved)
    == Selection { kept: saved[2..], new_setups: [[0, 1, 0], [0, 0, 1], [2, 1, 1]] }
}

test "a cut plan that a trade could complete stays cut, and still does once it's saved" {
  team = one_tester("setting D: 0, 1\nlimit 5 setups")
  saved = all_planned([[1, 1, 1, 0], [1, 1, 1, 1]])
  expect selected(Team { ..team, limit: none }, saved).size() == 6

  first = selected(team, saved)
  setups = first.kept.map(job => job.setup) + first.new_setups
  model.expect_good_cover(team, setups, room: 0)
  expect first.kept == saved and setups.size == 5
  expect selected(team, all_planned(setups))
    == Selection { kept: all_planned(setups), new_setups: [] }
}

test "a full round stays as it is, though a trade could complete it once a setup is done" {
  team = one_tester("setting D: 0, 1\nlimit 5 setups")
  var saved = all_planned([[0, 1, 0, 1], [0, 0, 0, 0], [0, 1, 1, 1], [0, 0, 1, 0], [0, 0, 1, 1]])
  saved[4].is_done = each(false, true)
  expect selected(team, saved) == Selection { kept: saved, new_setups: [] }
}

test "a required setup fits a full round if it makes a planned one spare" {
  saved = [planned(1, 0, [1, 1, 0]), planned(2, 0, [0, 1, 0]), done(3, 0, [1, 0, 0])]
  expect selected(one_tester("require C = 1\nlimit 3 setups"), saved)
    == Selection { kept: saved[1..], new_setups: [[1, 1, 1]] }
}

test "a required setup isn't chosen for its room if the plan would still pass its limit" {
  saved = [planned(1, 0, [1, 0, 0]), planned(3, 0, [1, 1, 0]), done(5, 0, [0, 0, 0])]
  expect selected(one_tester("require C = 1\nlimit 3 setups"), saved)
    == Selection { kept: saved[1..], new_setups: [[1, 0, 1]] }
  expect selected(one_tester("require C = 1\nlimit 2 setups"), saved)
    == Selection { kept: saved, new_setups: [[0, 1, 1]] }
}

test "spare planned setups go in the usual order, though another would fit a required setup" {
  team = parse.read_team("""
    setting A: 0, 1
    setting B: 0, 1
    setting C: 0, 1, 2
    machine Ann / PC
    require A = 0, B = 0, C = 2
    limit 5 setups
    """)

  saved = all_planned([[0, 1, 1], [1, 0, 0], [0, 1, 0], [0, 0, 0], [1, 0, 1], [1, 1, 0]])
  expect model.staying_alone(team, saved) == saved[..1] + saved[3..]

  kept = saved[..3] + saved[4..]
  expect selected(Team { ..team, limit: none }, saved).kept.has(saved[1])
  expect selected(team, saved) == Selection { kept, new_setups: [[0, 0, 2]] }
}
