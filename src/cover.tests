import random
import ./model
import ./parse
import ./small_teams { three_switches }

test "covers all that can be tested, with no setup to spare" (seed: Int) {
  team = model.demanding_team(seed)
  model.expect_good_cover(team, choose_setups(team, []))
}

test "adds just what the saved setups lack" (seed: Int, count: u8) {
  team = model.hopeful_team(seed)
  var rng = random.stream(seed, 1)
  saved = rng.sample(model.all_workable(team), count % 12)
  available = saved + model.all_testable(team)
  added = choose_setups(team, saved) catch _ {
    expect not model.has_required(team, available)
    return
  }

  model.expect_good_cover(team, added, saved)
}

test "one more option takes no more setups than the largest other setting has options" {
  settings = "setting A: 0, 1, 2, 3\nsetting B: 0, 1, 2, 3\nsetting C: 0, 1, 2\nmachine Ann / PC\n"
  saved = choose_setups(parse.read_team("{settings}setting Zoom: 1, 2"), [])
  expect choose_setups(parse.read_team("{settings}setting Zoom: 1, 2, 3"), saved).size == 4
}

test "required setups stay even if they add no pair, but a repeated one appears once" {
  var lines = "machine Ann / PC\n"
  for bits in 0..16 {
    lines.add("require A = {bits % 2}, B = {bits / 2 % 2}, C = {bits / 4 % 2}\n")
  }

  expect choose_setups(three_switches(lines), []).size == 8
}

test "a required setup that can't be tested is refused" {
  expect choose_setups(
    three_switches(
      "machine Ann / PC\nforbid A = 1, B = 0\nforbid B = 1, C = 1\nrequire A = 1, C = 1"
    ),
    [],
  ) fails Mistake {
    line_number: 7,
    message: "this required setup can't avoid the forbidden combinations",
  }

  expect choose_setups(
    three_switches("machine Ann / PC: A = 0\nmachine Bo / PC: B = 0\nrequire A = 1, B = 1"),
    [],
  ) fails Mistake { line_number: 6, message: "no tester's machine can run this required setup" }
}

test "there are no setups if everything is forbidden" {
  expect choose_setups(three_switches("machine Ann / PC\nforbid A = 0 | 1"), []).is_empty()
}

fn size_for(setting_count: Int, option_count: Int) -> Int {
  options = List.filled_by(option_count, at => "o{at}").join(", ")
  settings = List.filled_by(setting_count, at => "setting s{at}: {options}\n").join("")
  choose_setups(parse.read_team("{settings}machine Ann / PC"), []).size
}

// These are the sizes of the smallest covering arrays, which are known from the literature.
test "finds the shortest list for some well-known problems" {
  expect size_for(3, 2) == 4
  expect size_for(10, 2) == 6
  expect size_for(4, 3) == 9
  expect size_for(5, 3) == 11
  expect size_for(5, 4) == 16
  expect size_for(6, 5) == 25
}
