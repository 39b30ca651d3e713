// Finds an allowed setup that has some wanted options, or shows that there's none. Rules can
// combine to exclude options that no single rule names, so this is a complete backtracking search.
import ./setups { Setup, is_forbidden, is_testable, is_workable, meets, meets_all }
import ./team { Condition, Team }

// For each setting, the options that the search hasn't ruled out.
type Choices = List<List<Int>>

spec fn is_among(setup: [Int], choices: [List<Int>]) -> Bool {
  setup.size == choices.size and every at, options in choices { options.has(setup[at]) }
}

spec fn is_solution(team: Team, choices: [List<Int>], setup: [Int]) -> Bool {
  is_among(setup, choices) and every rule in team.forbidden { not meets_all(setup, rule) }
}

// The result keeps the options of `liked` where it can.
pub fn find_workable(team: Team, wanted: [Condition], liked: [Int]) -> Setup? {
  claim if result is some(setup) { is_workable(team, setup) and meets_all(setup, wanted) }
  claim if result is none {
    every setup: Setup { not (is_workable(team, setup) and meets_all(setup, wanted)) }
  }

  var choices = choices_for(team, wanted)
  if choices.any(options => options.is_empty()) { return none }
  var failures = List.filled(team.forbidden.size, 0)
  search(team, edit choices, liked, edit failures)
}

// Like find_workable, but some tester's machine has to be able to run the setup.
pub fn find_testable(team: Team, wanted: [Condition], liked: [Int]) -> Setup? {
  claim if result is some(setup) { is_testable(team, setup) and meets_all(setup, wanted) }
  claim if result is none {
    every setup: Setup { not (is_testable(team, setup) and meets_all(setup, wanted)) }
  }

  var best: Setup? = none
  for machine in team.machines {
    setup = find_workable(team, machine.runs + wanted, liked) else continue
    if best is not some(known) or differences(setup, liked) < differences(known, liked) {
      best = setup
    }
  }

  best
}

fn differences(a: [Int], b: [Int]) -> Int {
  var count = 0
  for at, option in a {
    if option != b[at] { count += 1 }
  }

  count
}

fn choices_for(team: Team, wanted: [Condition]) -> Choices {
  claim every setup: Setup {
    is_solution(team, result, setup) == (is_workable(team, setup) and meets_all(setup, wanted))
  }

  var choices = team.settings.map(setting => List.filled_by(setting.options.size, at => at))
  for index, condition in wanted {
    invariant every at in 0..choices.size {
      every option: Int {
        choices[at].has(option)
          == (0 <= option < team.settings[at].options.size and every earlier in wanted[..index] {
            if earlier.setting == at { earlier.options.has(option) }
          })
      }
    }

    invariant every earlier in wanted[..index] { earlier.setting < choices.size }

    choices[condition.setting].retain(option => condition.options.has(option))
  }

  choices
}

// `failures` counts the dead ends below each rule, and only guides the search.
fn search(team: Team, edit choices: Choices, liked: [Int], edit failures: List<Int>) -> Setup? {
  claim choices == old choices
  claim if result is some(setup) { is_solution(team, choices, setup) }
  claim if result is none {
    every setup: Setup { not is_solution(team, choices, setup) }
  }

  candidate = closest_to(liked, choices)
  if not is_forbidden(team, candidate) { return candidate }

  position = most_urgent_rule(team, choices, candidate, failures)
  rule = team.forbidden[position]

  // If every condition is certain, then every setup that's left is forbidden.
  condition = try rule.first_where(each => not is_certain(each, choices))

  // Either the setup avoids this condition, or it meets it and has to avoid another.
  options = copy choices[condition.setting]
  choices[condition.setting] = options.filter(option => not condition.options.has(option))
  var found = search(team, edit choices, liked, edit failures)
  if found is none {
    choices[condition.setting] = options.filter(option => condition.options.has(option))
    found = search(team, edit choices, liked, edit failures)
  }

  choices[condition.setting] = options
  if found is none { failures[position] += 1 }
  found
}

fn closest_to(liked: [Int], choices: [List<Int>]) -> Setup {
  claim is_among(result, choices)

  var setup = List<Int>()
  for at, options in choices {
    setup.push(if options.has(liked[at]) { liked[at] } else { options[0] })
  }

  setup
}

fn is_certain(condition: Condition, choices: [List<Int>]) -> Bool {
  choices[condition.setting].all(option => condition.options.has(option))
}

fn is_possible(condition: Condition, choices: [List<Int>]) -> Bool {
  choices[condition.setting].any(option => condition.options.has(option))
}

// Picks a rule that could still be broken. Those with at most one way out come first, since they
// need no guess. Next come those that the candidate breaks, and among them those that have led to
// the most dead ends. Without that, a contradiction among a few rules would be found again for
// every combination of unrelated choices.
fn most_urgent_rule(team: Team, choices: [List<Int>], candidate: [Int], failures: [Int]) -> Size {
  var best: (Int, Bool, Int, Size)? = none
  for position, rule in team.forbidden {
    if not rule.all(condition => is_possible(condition, choices)) { continue }
    ways_out = rule.count(condition => not is_certain(condition, choices))
    rank = (min(ways_out, 2), not setups.matches(candidate, rule), -failures[position], position)
    if best is not some(known) or rank < known { best = rank }
  }

  (best else panic("the candidate breaks a rule")).3
}
