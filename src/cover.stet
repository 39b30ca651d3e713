// Chooses setups that have all that's required, and every pair that some machine can run.
// The saved setups here are the usable ones. Which of them are spare is decided afterward.
import random
import ./draft { Draft }
import ./pairs { Choice, all_pairs }
import ./setups { Setup, is_met, is_testable, is_workable, matches, meets_all }
import ./shrink
import ./solver
import ./team { Condition, Mistake, Requirement, Team }

pub spec fn can_be_tested(team: Team, wanted: [Condition]) -> Bool {
  any setup: Setup { is_testable(team, setup) and meets_all(setup, wanted) }
}

// It names the line of a required setup that isn't among those saved and really can't be tested,
// and gives the true reason.
pub spec fn is_true_refusal(team: Team, saved: [Setup], mistake: Mistake) -> Bool {
  any required in team.required {
    mistake.line_number == required.line_number
      and not is_met(saved, required)
      and not can_be_tested(team, required.pattern)
      and mistake.message == reason_for(team, required)
  }
}

spec fn reason_for(team: Team, required: Requirement) -> Str {
  if any setup: Setup {
    is_workable(team, setup) and meets_all(setup, required.pattern)
  } {
    "no tester's machine can run this required setup"
  } else {
    "this required setup can't avoid the forbidden combinations"
  }
}

// Returns the setups that are needed beside the saved ones.
pub fn choose_setups(team: Team, saved: [Setup]) -> List<Setup> {
  claim if fails mistake { is_true_refusal(team, saved, mistake) }

  var rng = random.new(1)  // The seed is fixed, so that a file always gives the same plan.
  var draft = Draft(team, saved)

  // A fuller requirement may meet a looser one too, so it goes first.
  for required in draft.to_meet.sorted_by(each => -each.pattern.size) {
    if draft.setups.any(setup => matches(setup, required.pattern)) { continue }
    setup = useful_setup(team, draft, required.pattern, edit rng) else fail refusal(team, required)
    draft.add(setup)
  }

  var pairs = all_pairs(team.settings)
  rng.shuffle(edit pairs)
  for pair in pairs {
    if draft.tally.has(pair) { continue }
    if useful_setup(team, draft, pair.pattern(), edit rng) is some(setup) { draft.add(setup) }
  }

  draft.prune()
  shrink.shorten(team, saved, draft, rng)
}

// Returns a testable setup with the wanted options and many new pairs, if there's any.
fn useful_setup(team: Team, draft: Draft, wanted: [Condition], edit rng: random.Rng) -> Setup? {
  claim (result is not none) == can_be_tested(team, wanted)

  var chosen = wanted.map(each => Choice { setting: each.setting, option: each.options[0] })
  var open = List.filled_by(team.settings.size, at => at)
  open.retain(setting => not wanted.any(condition => condition.setting == setting))
  rng.shuffle(edit open)

  // This ignores the rules, and leaves it to the solver to mend what it breaks.
  for setting in open {
    var choices =
      List.filled_by(team.settings[setting].options.size, option => Choice { setting, option })
    rng.shuffle(edit choices)
    best = choices.max_by(choice => chosen.count(other => draft.tally.count(choice, other) == 0))
    chosen.push(best else panic("a setting has an option"))
  }

  liked = chosen.sorted_by(choice => choice.setting).map(choice => choice.option)
  solver.find_testable(team, wanted, liked)
}

fn refusal(team: Team, required: Requirement) -> Mistake {
  claim result.line_number == required.line_number and result.message == reason_for(team, required)

  example = solver.find_workable(team, required.pattern, List.filled(team.settings.size, 0))
  message = if example is none {
    "this required setup can't avoid the forbidden combinations"
  } else {
    "no tester's machine can run this required setup"
  }

  Mistake { line_number: required.line_number, message }
}
