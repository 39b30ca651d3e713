// Writes a random team out as a file, in any of the ways that README.md allows. It uses none of the
// parser's code.
import random
import unicode
import ./jobs { Job }
import ./model
import ./team { Condition, Minutes, Team }

// `team` and `saved` are what the text means.
pub data File { text: Text, team: Team, saved: List<Job> = [] }

// These are easy to misread. Some are part of another, differ by an accent, are keywords or
// numbers, or contain a mark that means something elsewhere in a line.
const setting_names: List<Text> = [
  "Reader", "Screen reader", "Screen", "Zoom", "Zoom!", "Thème", "Theme", "forbid", "In/out", "1",
]

const option_names: List<Text> = [
  "Windows", "Windows 11", "10", "100", "0", "Contrast #1", "#2", "C#", "4.5:1", "(on)", "!on",
  "on", "on!", "été", "ete", "読み上げ", "Reader", "5 min",
]

const tester_names: List<Text> = ["Ann", "Anna", "Ann Lee", "Zoë", "Zoe", "Bo (QA)", "machine"]
const machine_names: List<Text> = ["PC", "PC #2", "Lab PC", "Win/Linux", "Ann", "Mac (M1)"]

// The file has the team's rules, under awkward names.
pub fn write(plain_team: Team, seed: Int) -> File {
  var rng = random.stream(seed, 3)
  var team = with_machines_mixed(with_awkward_names(plain_team, edit rng), edit rng)

  // The lines of each kind keep their order, and the kinds are mixed together.
  var kinds = [
    List.filled_by(team.required.size, at => require_line(team, at, edit rng)),
    List.filled_by(team.settings.size, at => setting_line(team, at, edit rng)),
    List.filled_by(team.forbidden.size, at => forbid_line(team, at, edit rng)),
    List.filled_by(team.machines.size, at => machine_line(team, at, edit rng)),
    testing_lines(team, edit rng),
    limit_lines(team, edit rng),
    List.filled_by(rng.below(4), _ => pick(["", " \t", "#forbid Zoom = 10", " # a: b"], edit rng)),
  ]

  var turns = List<Int>()
  for kind, lines in kinds { turns.grow_by(lines.size, kind) }
  rng.shuffle(edit turns)

  var text = pick(["", "\u{feff}"], edit rng), required_count = 0
  for index, kind in turns {
    if index > 0 { text.add(pick(["\n", "\r\n"], edit rng)) }
    text.add(kinds[kind].remove(0))
    if kind == 0 {
      team.required[required_count].line_number = index + 1
      required_count += 1
    }
  }

  File { text: text + pick(["", "\n"], edit rng), team }
}

// The file that `write` gives, and then the lines of a random saved round, in any order.
pub fn write_with_round(plain_team: Team, seed: Int) -> File {
  File { text, team, .. } = write(plain_team, seed)
  saved = model.random_round(team, seed)
  var rng = random.stream(seed, 8)
  var lines = saved.map(job => "\n{saved_line(team, job, edit rng)}")
  rng.shuffle(edit lines)
  File { text: text + lines.join(""), team, saved }
}

fn saved_line(team: Team, job: Job, edit rng: random.Rng) -> Text {
  names = match job.place {
    :listed(at) => {
      machine = team.machines[at]
      "{respelled(team.testers[machine.tester], edit rng)}/{respelled(machine.name, edit rng)}"
    }
    :gone(tester, machine) => "{spaced(tester, edit rng)}/{spaced(machine, edit rng)}"
  }

  var conditions =
    List.filled_by(job.setup.size, at => condition_text(team, at, "=", [job.setup[at]], edit rng))
  rng.shuffle(edit conditions)
  rest = "{job.number}{space(edit rng)}{names}:{conditions.join(",")}"
  keyword = respelled(if job.is_done { "done" } else { "planned" }, edit rng)
  comment = if job.comment.is_empty() { "" } else { space(edit rng) + job.comment + gap(edit rng) }
  "{keyword}{space(edit rng)}{rest}{comment}"
}

// Different settings may have options of the same name, and different testers machines.
fn with_awkward_names(take team: Team, edit rng: random.Rng) -> Team {
  for at, name in rng.sample(setting_names, team.settings.size) {
    edit setting = team.settings[at]
    setting.name = name
    setting.options = rng.sample(option_names, setting.options.size)
  }

  team.testers = rng.sample(tester_names, team.testers.size)
  for tester in 0..team.testers.size {
    var unused = rng.sample(machine_names, machine_names.size)
    for edit machine in team.machines {
      if machine.tester == tester { machine.name = unused.remove(0) }
    }
  }

  team
}

// A tester's machines needn't be next to each other. Testers are numbered as they first appear.
fn with_machines_mixed(take team: Team, edit rng: random.Rng) -> Team {
  rng.shuffle(edit team.machines)
  var testers = List<Text>()
  for edit machine in team.machines {
    name = team.testers[machine.tester]
    _ = testers.push_unique(name)
    machine.tester = testers.find(name) else panic("it was just added")
  }

  Team { ..team, testers }
}

fn setting_line(team: Team, at: Size, edit rng: random.Rng) -> Text {
  setting = team.settings[at]
  var text = spaced(setting.name, edit rng)
  if setting.change_minutes != 1 or rng.chance(0.5) {
    text.add("({minutes_text(setting.change_minutes, edit rng)}){gap(edit rng)}")
  }

  options = setting.options.map(option => spaced(option, edit rng))
  line("setting", "{text}:{options.join(",")}", edit rng)
}

fn testing_lines(team: Team, edit rng: random.Rng) -> List<Text> {
  if team.test_minutes == 30 and rng.chance(0.5) { return [] }
  [line("testing", minutes_text(team.test_minutes, edit rng), edit rng)]
}

fn limit_lines(team: Team, edit rng: random.Rng) -> List<Text> {
  limit = team.limit else return []
  noun = pick(["setups", "setup"], edit rng)
  [line("limit", spaced("{limit} {noun}", edit rng), edit rng)]
}

fn forbid_line(team: Team, at: Size, edit rng: random.Rng) -> Text {
  line("forbid", pattern_text(team, team.forbidden[at], edit rng), edit rng)
}

fn require_line(team: Team, at: Size, edit rng: random.Rng) -> Text {
  conditions = team.required[at].pattern.map(condition => {
    condition_text(team, condition.setting, "=", condition.options, edit rng)
  })

  line("require", conditions.join(","), edit rng)
}

fn machine_line(team: Team, at: Size, edit rng: random.Rng) -> Text {
  machine = team.machines[at]
  name = team.testers[machine.tester]
  is_known = team.machines[..at].any(earlier => earlier.tester == machine.tester)
  tester = if is_known { respelled(name, edit rng) } else { spaced(name, edit rng) }
  var text = "{tester}/{spaced(machine.name, edit rng)}"
  if not machine.runs.is_empty() { text.add(":{pattern_text(team, machine.runs, edit rng)}") }
  line("machine", text, edit rng)
}

// A condition either lists its options after `=`, or lists all the others after `!=`.
fn pattern_text(team: Team, pattern: [Condition], edit rng: random.Rng) -> Text {
  conditions = pattern.map(condition => {
    all = List.filled_by(team.settings[condition.setting].options.size, at => at)
    others = all.filter(option => not condition.options.has(option))
    is_negated = not others.is_empty() and rng.chance(0.5)
    var listed = if is_negated { others } else { copy condition.options }
    if rng.chance(0.1) { listed.push(listed[0]) }
    rng.shuffle(edit listed)
    condition_text(team, condition.setting, if is_negated { "!=" } else { "=" }, listed, edit rng)
  })

  conditions.join(",")
}

fn condition_text(team: Team, at: Size, sign: Str, listed: [Int], edit rng: random.Rng) -> Text {
  setting = team.settings[at]
  var name = respelled(setting.name, edit rng)
  if sign == "=" and name.ends_with("!") { name.add(" ") }
  options = listed.map(option => respelled(setting.options[option], edit rng))
  "{name}{sign}{options.join("|")}"
}

fn line(keyword: Str, rest: Str, edit rng: random.Rng) -> Text {
  var text = "{respelled(keyword, edit rng)}{space(edit rng)}{rest}"
  if rng.chance(0.5) { return text }
  text.add("{space(edit rng)}#")
  if rng.chance(0.2) { return text }
  text + space(edit rng) + pick(["forbid Zoom != 10 | 100, a: b", "(5 min)", "old # one"], edit rng)
}

fn minutes_text(minutes: Minutes, edit rng: random.Rng) -> Text {
  spaced("{minutes} min", edit rng)
}

// The same name with other spacing, and maybe in another case or with its accents typed separately.
pub fn respelled(name: Str, edit rng: random.Rng) -> Text {
  spellings = ["{name}", unicode.upper(name), unicode.lower(name), unicode.nfd(name)]
  spaced(pick(spellings, edit rng), edit rng)
}

fn spaced(name: Str, edit rng: random.Rng) -> Text {
  "{gap(edit rng)}{name.replace(" ", space(edit rng))}{gap(edit rng)}"
}

fn gap(edit rng: random.Rng) -> Text {
  if rng.chance(0.5) { space(edit rng) } else { "" }
}

fn space(edit rng: random.Rng) -> Text { pick([" ", " ", "  ", "\t", "\u{a0}"], edit rng) }

fn pick(choices: [Text], edit rng: random.Rng) -> Text { choices[rng.below(choices.size)] }
