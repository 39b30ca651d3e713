// Reads a team's file. README.md describes the format.
part meaning, saved

import big
import unicode
import ./comments { first_word, without_comment, without_last_comma }
import ./jobs { Job, Number, Place, by_number, is_in_order }
import ./setups { Setup, meets }
import ./team {
  Condition, Machine, Minutes, Mistake, Pattern, Requirement, Setting, Team, has_known_testers,
}

const default_change_minutes: Minutes = 1
const default_test_minutes: Minutes = 30

type Keyword = setting | forbidden | required | machine | testing | limit | done | planned

data Line { number: Int, keyword: Keyword, rest: Str, comment: Str }

// What's wrong with the line that's being read.
data Problem { message: Text }

pub fn read_team(text: Str) -> Team {
  claim if succeeds { has_known_testers(result) and are_distinct(result.testers) }
  claim if succeeds {
    split_lines(text) returns lines
      and has_every_line(result, lines)
      and has_only_lines(result, lines)
  }

  // The settings are read first, so that a line can name one that's declared below it.
  lines = split_lines(text).sorted_by(line => line.keyword != :setting)

  // `add_line` can see that a team already has a limit, but not that its testing time was given,
  // since that has a default. So this is looked for here, and is reported before the loop's
  // mistakes.
  if lines.filter(line => line.keyword == :testing).get(1) is some(second) {
    fail Mistake { line_number: second.number, message: "the testing time is given twice" }
  }

  var team = Team { test_minutes: default_test_minutes }
  for index, line in lines {
    // So far, no line has been lost.
    invariant has_every_line(team, lines[..index])

    // And nothing has been made up.
    invariant has_only_lines(team, lines)

    spec before = team
    add_line(edit team, line) catch problem {
      fail Mistake { line_number: line.number, message: problem.message }
    }

    proof nothing_is_made_up(before, team, lines, index)
  }

  if team.settings.size < 2 {
    fail Mistake { line_number: none, message: "it takes at least two settings to make a pair" }
  }

  if team.machines.is_empty() {
    fail Mistake {
      line_number: none,
      message: "nobody has a machine, so add a line such as \"machine Ann / Laptop\"",
    }
  }

  team
}

fn keyword_named(word: Str) -> Keyword? {
  match word.lower_ascii() {
    "setting" => :setting
    "forbid" => :forbidden
    "require" => :required
    "machine" => :machine
    "testing" => :testing
    "limit" => :limit
    "done" => :done
    "planned" => :planned
    else => none
  }
}

// Leaves out blank lines and comments.
fn split_lines(text: Str) -> List<Line> {
  claim if succeeds { are_lines_of(text.trim_prefix("\u{feff}").lines(), result) }

  var lines = List<Line>()
  written = text.trim_prefix("\u{feff}").lines()
  for index, whole in written {
    invariant every line in lines { is_line_of(written, line) }

    // So far, only blank lines and comments have been skipped.
    invariant every at in 0..index {
      content_of(written[at]).is_empty() or any line in lines { line.number == at + 1 }
    }

    // Some editors show what follows as a line of its own and some don't, so we don't guess.
    if unicode.trim(whole).char_list().first_where(c => is_line_break(c)) is some(c) {
      code = Int(c).hex(4).upper_ascii()
      fail Mistake {
        line_number: index + 1,
        message: "there's an unusual line break (U+{code}) in this line, so retype it or remove it",
      }
    }

    before_comment = without_comment(whole)
    content = unicode.trim(before_comment)
    if content.is_empty() { continue }
    word = first_word(content)
    keyword = keyword_named(word) else fail Mistake {
      line_number: index + 1,
      message: "a line starts with setting, forbid, require, machine, testing, limit,"
        + " done or planned, not \"{word}\"",
    }

    lines.push(Line {
      number: index + 1,
      keyword,
      rest: unicode.trim(content[word.size..]),
      comment: unicode.trim(whole[before_comment.size..]),
    })
  }

  lines
}

fn is_line_break(c: Char) -> Bool { c is '\n'..='\r' | '\u{85}' | '\u{2028}' | '\u{2029}' }

fn add_line(edit team: Team, line: Line) {
  claim if succeeds { has_line(team, line) }
  claim every other: Line {
    if has_line(old team, other) { has_line(team, other) }
  }

  claim if succeeds { adds_only(old team, team, line) }
  claim if are_distinct(old team.testers) { are_distinct(team.testers) }

  match line.keyword {
    :setting => add_setting(edit team, line.rest)
    :forbidden => team.forbidden.push(read_pattern(team.settings, line.rest))
    :required => team.required.push(read_requirement(team.settings, line))
    :machine => add_machine(edit team, line.rest)
    :testing => {
      team.test_minutes = read_minutes(line.rest)
      if team.test_minutes == 0 { fail Problem { message: "testing takes at least 1 min" } }
    }
    :limit => {
      // Unlike a second testing time, this is only reported if the lines before it are right.
      if team.limit is not none { fail Problem { message: "the limit is given twice" } }
      team.limit = read_limit(line.rest)
    }
    :done | :planned => {}  // These are for `read_saved`.
  }
}

// Reads "Browser (5 min): Edge, Firefox".
fn add_setting(edit team: Team, text: Str) {
  claim if succeeds {
    team.settings.last() is some(added)
      and team.settings == (old team.settings) + [added]
      and is_setting_of(text, added)
  }

  claim if fails { team.settings == old team.settings }

  (heading, some(listed)) = text.cut(':')
    else fail Problem { message: "expected a colon, as in \"setting Browser: Edge, Firefox\"" }

  (written_name, time) = heading.cut('(')
  name = read_name(written_name, "a setting")
  if team.settings.any(setting => is_same_name(setting.name, name)) {
    fail Problem { message: "the setting \"{name}\" is listed twice" }
  }

  var change_minutes = default_change_minutes
  if time is some(after_bracket) {
    inside = unicode.trim(after_bracket).strip_suffix(")")
      else fail Problem { message: "expected a time just before the colon, as in \"(5 min):\"" }

    change_minutes = read_minutes(inside)
  }

  var options = List<Text>(), keys = Set<Text>()
  names = listed.split(',').list()
  for index, written in names {
    invariant options.size == index
    invariant every at in 0..index { options[at] == tidy_name(names[at]) }

    option = read_name(written, "an option")
    if not keys.add(unicode.name_key(option)) {
      fail Problem { message: "the option \"{option}\" is listed twice" }
    }

    options.push(option)
  }

  team.settings.push(Setting { name, options, change_minutes })
}

// Reads "Ann / Laptop: System = Windows", where the conditions are optional.
fn add_machine(edit team: Team, text: Str) {
  claim if succeeds {
    team.machines.last() is some(added)
      and team.machines == (old team.machines) + [added]
      and is_machine_of(team.settings, team.testers, text, added)
  }

  claim (old team.testers).is_prefix_of(team.testers)
  claim if are_distinct(old team.testers) { are_distinct(team.testers) }
  claim if fails { team.machines == old team.machines }

  (heading, conditions) = text.cut(':')
  (tester_name, name) = read_tester_and_machine(heading, example: "machine Ann / Laptop")
  runs: Pattern = if conditions is some(listed) { read_pattern(team.settings, listed) } else { [] }

  tester = find_name(team.testers, tester_name) else team.testers.size
  if tester == team.testers.size { team.testers.push(tester_name) }
  if team.machines.any(machine => machine.tester == tester and is_same_name(machine.name, name)) {
    fail Problem { message: "the machine \"{tester_name} / {name}\" is listed twice" }
  }

  team.machines.push(Machine { tester, name, runs })
}

// Reads the two names in "Ann / Laptop". The example is for the message if there's no slash.
fn read_tester_and_machine(text: Str, example: Str) -> (Text, Text) {
  (tester, some(machine)) = text.cut('/')
    else fail Problem { message: "expected a tester and a machine, as in \"{example}\"" }

  (read_name(tester, "a tester"), read_name(machine, "a machine"))
}

fn read_requirement(settings: [Setting], line: Line) -> Requirement {
  // "Edge | Firefox" could mean either of them or both, so we don't guess.
  if line.rest.contains("|") or line.rest.contains("!=") {
    fail Problem { message: "a required setup can't use | or !=, so write a line for each setup" }
  }

  Requirement { line_number: line.number, pattern: read_pattern(settings, line.rest) }
}

// Reads "Reader = NVDA | JAWS, System != Windows".
fn read_pattern(settings: [Setting], text: Str) -> Pattern {
  claim if succeeds { is_pattern_of(settings, text, result) }

  var pattern = List<Condition>()
  parts = text.split(',').list()
  for index, written in parts {
    invariant pattern.size == index
    invariant every at in 0..index { is_meaning_of(settings, parts[at], pattern[at]) }

    condition = read_condition(settings, written)
    if pattern.any(earlier => earlier.setting == condition.setting) {
      name = settings[condition.setting].name
      fail Problem { message: "\"{name}\" is named twice, but a setup has only one of its options" }
    }

    pattern.push(condition)
  }

  pattern
}

fn read_condition(settings: [Setting], text: Str) -> Condition {
  claim if succeeds { is_meaning_of(settings, text, result) }

  (left, some(right)) = text.cut('=')
    else fail Problem { message: "expected \"SETTING = OPTION\", not \"{unicode.trim(text)}\"" }

  is_negated = left.ends_with("!")
  name = read_name(left.trim_suffix("!"), "a setting")
  position = settings.find_where(setting => is_same_name(setting.name, name))
    else fail Problem { message: "there's no setting called \"{name}\"" }

  options = read_options(settings[position], right, is_negated)
  if options.is_empty() {
    fail Problem { message: "this leaves \"{name}\" with no option" }
  }

  Condition { setting: position, options }
}

// Reads "NVDA | JAWS". If that came after `!=`, the result is all the other options.
fn read_options(setting: Setting, listed: Str, is_negated: Bool) -> List<Int> {
  claim if succeeds {
    every option: Int {
      result.has(option)
        == (0 <= option < setting.options.size and is_listed(setting, listed, option) != is_negated)
    }
  }

  var is_named = List.filled(setting.options.size, false)
  names = listed.split('|').list()
  for index, written in names {
    invariant every option, was_named in is_named {
      was_named == any earlier in names[..index] { option_named(setting, earlier) == option }
    }

    is_named[read_option(setting, written)] = true
  }

  var options = List<Int>()
  for option, was_named in is_named {
    invariant every other: Int {
      options.has(other) == (0 <= other < option and is_named[other] != is_negated)
    }

    if was_named != is_negated { options.push(option) }
  }

  options
}

fn read_option(setting: Setting, text: Str) -> Size {
  claim if succeeds { option_named(setting, text) == result }

  name = read_name(text, "an option")
  find_name(setting.options, name) else fail Problem {
    message: "\"{setting.name}\" has no option \"{name}\", only {setting.options.join(", ")}",
  }
}

// Reads "5 min".
fn read_minutes(text: Str) -> Minutes {
  written = unicode.trim(text)
  if written.strip_suffix("min") is some(count) and unicode.trim(count).to_u64() is some(number) {
    return Minutes.of(number) else fail Problem { message: "\"{written}\" is too long a time" }
  }

  fail Problem { message: "expected whole minutes, as in \"5 min\", not \"{written}\"" }
}

// Reads "20 setups".
fn read_limit(text: Str) -> big.Integer {
  claim if succeeds { is_limit_of(text, result) }

  if unicode.words(text) is [digits, "setups" | "setup"]
      and positive_number(digits) is some(number) {
    return number
  }

  fail Problem { message: "expected a whole number from 1 up, as in \"20 setups\", not \"{text}\"" }
}

// A whole number from 1 up, of any size.
fn positive_number(digits: Str) -> big.Integer? {
  number = try big.Nat.parse_decimal(digits, digits.size)
  if number.is_zero() { none } else { number.to_integer() }
}

// `kind` says what the name is of, for messages.
fn read_name(text: Str, kind: Str) -> Text {
  claim if succeeds { result == tidy_name(text) }

  name = tidy_name(text)
  if name.is_empty() { fail Problem { message: "the name of {kind} is missing" } }
  for c in name.chars {
    if c is ',' | '|' | '=' {
      fail Problem { message: "the name of {kind} can't contain \"{c}\", as \"{name}\" does" }
    }

    if c.is_unsafe_to_print() {
      fail Problem { message: "the name of {kind} can't contain a control character" }
    }
  }

  name
}

// Each run of white space becomes one space.
fn tidy_name(text: Str) -> Text { unicode.words(text).join(" ") }

fn is_same_name(a: Str, b: Str) -> Bool { unicode.name_key(a) == unicode.name_key(b) }

// The name may be spelled in any way that a `machine` line could spell it.
pub fn find_tester(team: Team, written: Str) -> Size? {
  find_name(team.testers, tidy_name(written))
}

// Case makes no difference, but `wanted` has to be tidy.
fn find_name(names: [Text], wanted: Str) -> Size? {
  claim if result is some(at) { at < names.size and is_same_name(names[at], wanted) }
  claim if result is none {
    every name in names { not is_same_name(name, wanted) }
  }

  key = unicode.name_key(wanted)
  names.find_where(name => unicode.name_key(name) == key)
}
