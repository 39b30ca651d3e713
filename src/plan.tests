import ./model { done, planned }
import ./setups { Setup }
import ./small_teams { two_testers }

test "every team gets a good plan, and always the same one" (seed: Int) {
  team = model.demanding_team(seed)
  plan = make_plan(team, [])
  model.expect_good_cover(team, plan.jobs.map(job => job.setup))
  expect plan == make_plan(team, [])
}

test "every saved job is kept or dropped as the model says" (seed: Int) {
  team = model.hopeful_team(seed)
  saved = model.random_round(team, seed)
  plan = make_plan(team, saved) catch _ {
    expect not model.has_required(team, model.done_setups(team, saved) + model.all_testable(team))
    return
  }

  expect plan.dropped.map(drop => "Dropped setup {drop.job.number}: {drop.reason.text}.")
    == model.expect_good_round(team, saved, plan.jobs)
}

test "a limit doesn't change a plan that just fits it, unless the round is full" (seed: Int) {
  team = model.demanding_team(seed)
  saved = model.random_round(team, seed)
  plan = make_plan(team, saved)
  (limit, staying) = (max(plan.jobs.size, 1), model.staying_alone(team, saved))
  limited = make_plan(model.with_limit(team, limit), saved)
  if staying.size >= limit and model.has_required(team, staying.map(job => job.setup)) {
    expect limited.jobs == staying
  } else {
    expect limited == plan
  }
}

fn new_setups(plan: Plan, saved: [Job]) -> List<Setup> {
  plan.jobs.filter(job => not saved.has(job)).map(job => job.setup)
}

test "a limit only leaves out new setups, and a full round gets none" (seed: Int) {
  team = Team { ..each(model.demanding_team(seed), model.switches_team(seed)), limit: none }
  saved = model.random_round(team, seed)
  (uncut, staying) = (make_plan(team, saved), model.staying_alone(team, saved))
  for limit in max(staying.size - 1, 1)..=staying.size + 3 {
    plan = make_plan(model.with_limit(team, limit), saved)
    expect new_setups(plan, saved).all(setup => new_setups(uncut, saved).has(setup))
    if staying.size >= limit and model.has_required(team, staying.map(job => job.setup)) {
      expect plan.jobs == staying
    }
  }
}

test "a plan fits whenever some of the uncut plan's setups would meet every line" (seed: Int) {
  team = model.fussy_team(seed)
  saved = model.staying_alone(team, model.random_round(team, seed).first_items(each(0, 2, 24)))
  choices = new_setups(make_plan(team, saved), saved)
  staying = saved.map(job => job.setup)
  var room = 0
  while not model.can_meet_required(team, staying, choices, room) { room += 1 }

  limit = max(staying.size + room, 1)
  limited = model.with_limit(team, limit)
  jobs = make_plan(limited, saved).jobs
  expect jobs.size <= limit
  _ = model.expect_good_round(limited, saved, jobs)
}

// Each job is written as its machine, and then its options.
fn passes(lines: Str, jobs: [[Int; 4]]) -> Bool {
  numbered = List.filled_by(jobs.size, at => planned(at + 1, jobs[at][0], jobs[at][1..]))
  checked_plan(two_testers(lines), [], numbered) is not none
}

test "the checks refuse a plan that breaks any one rule" {
  good = [[0, 0, 0, 0], [0, 0, 1, 1], [1, 1, 0, 1], [1, 1, 1, 0]]
  expect passes("", good)

  expect not passes("forbid A = 0, B = 0, C = 0", good)
  expect not passes("require A = 1, B = 1, C = 1", good)
  expect not passes("", good[1..])                   // It leaves out pairs that could be tested.
  expect not passes("", good[1..] + [[1, 0, 0, 0]])  // Bo's machine can't run this.
  expect not passes("", good + [[0, 0, 0, 2]])       // There's no such option.

  // An extra setup is only allowed if it's required, and then only once.
  extra = [0, 1, 1, 1]
  expect not passes("", good + [extra])
  expect not passes("require A = 1, B = 1", good + [extra])
  expect passes("require A = 1, B = 1, C = 1", good + [extra])
  expect not passes("require A = 1, B = 1, C = 1", good + [extra, extra])
}

fn may_follow(saved: [Job], jobs: [Job]) -> Bool {
  checked_plan(two_testers(""), saved, jobs) is not none
}

test "the checks refuse a plan that doesn't go on from the saved round" {
  saved = [done(1, 0, [0, 0, 0]), planned(2, 0, [0, 1, 1]), planned(4, 1, [1, 0, 1])]
  last = planned(5, 1, [1, 1, 0])
  expect may_follow(saved, saved + [last])

  expect not may_follow(saved, [last] + saved)                                 // It's out of order.
  expect not may_follow(saved, saved + [Job { ..last, is_done: true }])        // Nobody did this.
  expect not may_follow(saved, saved[..2] + [planned(4, 0, [1, 0, 1]), last])  // 4 has moved.
  expect not may_follow(saved, saved[..2] + [last, planned(6, 1, [1, 0, 1])])  // 4 is now 6.

  // A spare planned job may be dropped, but its number isn't free, and a done one has to stay.
  expect may_follow(saved + [planned(5, 0, [0, 0, 0])], saved + [planned(6, 1, [1, 1, 0])])
  expect not may_follow(saved + [planned(5, 0, [0, 0, 0])], saved + [last])
  expect not may_follow(saved + [done(5, 0, [0, 0, 0])], saved + [planned(6, 1, [1, 1, 0])])
}

test "the checks let a plan leave pairs out only if it's full, and pass the limit only if it must" {
  good = [[0, 0, 0, 0], [0, 0, 1, 1], [1, 1, 0, 1], [1, 1, 1, 0]]
  expect passes("limit 3 setups", good[..3])
  expect not passes("limit 3 setups", good[..2])
  expect not passes("limit 3 setups", good)
  expect not passes("limit 2 setups\nrequire A = 1", good[..2])

  lines = "limit 1 setup\nrequire A = 0, B = 0\nrequire A = 0, B = 1"
  expect passes(lines, good[..2])
  expect not passes(lines, good[..3])
}

test "the checks refuse to change a full round, even if no pair is then left out" {
  saved = [planned(1, 0, [0, 0, 0]), planned(2, 0, [0, 0, 1]), planned(3, 0, [0, 1, 0])]
  team = two_testers("limit 3 setups")
  expect checked_plan(team, saved, saved) is not none
  expect checked_plan(team, saved, saved[1..] + [planned(4, 0, [1, 0, 0])]) is none

  start: List<Job> = [planned(1, 0, [0, 0, 0]), planned(2, 0, [0, 1, 1]), planned(3, 0, [1, 0, 1])]
  (full, complete) = (start + [planned(4, 0, [1, 1, 1])], start + [planned(5, 0, [1, 1, 0])])
  expect checked_plan(two_testers("limit 5 setups"), full, complete) is not none
  expect checked_plan(two_testers("limit 4 setups"), full, complete) is none
}
