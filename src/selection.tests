import ./cover
import ./model { done, planned }
import ./parse

test "each setup that goes loses the fewest pairs of those that aren't required" (seed: Int) {
  team = model.demanding_team(seed)
  usable = round.usable(team, model.random_round(team, seed))
  saved = usable.map(job => job.setup)
  var left = cover.choose_setups(team, saved)
  Ranking { setups, required_count } = rank(team, usable, left)
  for gone in setups[required_count..].reversed() {
    most = pairs_without_one(team, saved, left).max()
    left.retain(setup => setup != gone)
    expect model.has_required(team, saved + left) and model.pairs_in(saved + left).size == most
  }

  expect left.sorted() == setups[..required_count].sorted()
  expect pairs_without_one(team, saved, left) == []
}

// For each new setup that may be left out, how many pairs the rest would have.
fn pairs_without_one(team: Team, saved: [Setup], new_setups: [Setup]) -> List<Int> {
  new_setups
    .map(gone => saved + new_setups.filter(setup => setup != gone))
    .filter(rest => model.has_required(team, rest))
    .map(rest => model.pairs_in(rest).size)
}

fn team_with(rules: Str) -> Team {
  parse.read_team("setting A: 0, 1\nsetting B: 0, 1\nsetting C: 0, 1\nmachine Ann / PC\n{rules}")
}

fn selected(team: Team, saved: [Job]) -> Selection {
  select(team, saved, cover.choose_setups(team, saved.map(job => job.setup)))
}

test "required setups stay past the limit, and no other new one does" {
  team = team_with("limit 1 setup\nrequire A = 0, B = 0, C = 0\nrequire A = 0, B = 0, C = 1")
  expect selected(team, []).new_setups.sorted() == [[0, 0, 0], [0, 0, 1]]

  saved = [planned(1, 0, [1, 1, 1]), done(2, 0, [0, 0, 0])]
  expect selected(team, saved) == Selection { kept: saved, new_setups: [[0, 0, 1]] }
}

test "a new setup takes a planned one's place if the whole plan fits, and not if it's left out" {
  setups = [[0, 0, 0], [0, 1, 1], [1, 0, 1], [1, 1, 1]]
  saved = List.filled_by(4, at => planned(at + 1, 0, setups[at]))
  expect selected(team_with("limit 4 setups"), saved)
    == Selection { kept: saved[..3], new_setups: [[1, 1, 0]] }
  expect selected(team_with("limit 3 setups"), saved) == Selection { kept: saved, new_setups: [] }
}
