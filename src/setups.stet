// A setup, and what it means for one to be allowed or to run on a machine.
import ./team { Condition, Requirement, Team }

// The chosen option of each setting, in the settings' order.
pub type Setup = List<Int>

pub spec fn meets(setup: [Int], condition: Condition) -> Bool {
  condition.setting < setup.size and condition.options.has(setup[condition.setting])
}

pub spec fn meets_all(setup: [Int], pattern: [Condition]) -> Bool {
  every condition in pattern { meets(setup, condition) }
}

// It has one option of every setting, and no forbidden combination.
pub spec fn is_workable(team: Team, setup: [Int]) -> Bool {
  setup.size == team.settings.size
    and (every at, setting in team.settings { 0 <= setup[at] < setting.options.size })
    and (every rule in team.forbidden { not meets_all(setup, rule) })
}

pub spec fn is_testable(team: Team, setup: [Int]) -> Bool {
  is_workable(team, setup) and any machine in team.machines { meets_all(setup, machine.runs) }
}

pub fn matches(setup: [Int], pattern: [Condition]) -> Bool {
  claim result == meets_all(setup, pattern)

  pattern.all(condition => condition.options.has(setup[condition.setting]))
}

pub fn is_forbidden(team: Team, setup: [Int]) -> Bool {
  claim result == any rule in team.forbidden { meets_all(setup, rule) }

  team.forbidden.any(rule => matches(setup, rule))
}

pub spec fn is_met(setups: [Setup], required: Requirement) -> Bool {
  any setup in setups { meets_all(setup, required.pattern) }
}

// The `require` lines that none of the setups meets.
pub fn unmet_lines(team: Team, setups: [Setup]) -> List<Requirement> {
  team.required.filter(required => not setups.any(setup => matches(setup, required.pattern)))
}

// The sum of the times of the settings that differ.
pub spec fn minutes_between(team: Team, from: [Int], to: [Int]) -> Int {
  range_list(0, team.settings.size).sum(at => {
    if from.get(at) == to.get(at) { 0 } else { team.settings.get(at)?.change_minutes else 0 }
  })
}

// How long it takes to turn one setup into another.
pub fn change_minutes(team: Team, from: [Int], to: [Int]) -> Int {
  claim result == minutes_between(team, from, to)

  var total = 0
  for at, setting in team.settings {
    if from[at] != to[at] { total += setting.change_minutes }
  }

  total
}
