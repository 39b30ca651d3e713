// What the lines of a team's file mean. The parser's claims are stated in these terms.
part of parse

spec fn content_of(whole: Str) -> Str { unicode.trim(without_comment(whole)) }

// The line has the keyword, the comment and all the rest of what's written at its number.
spec fn is_line_of(written: [Str], line: Line) -> Bool {
  opaque
  whole = written.get(line.number - 1) else return false
  content = content_of(whole)
  word = first_word(content)
  keyword_named(word) == line.keyword
    and line.rest == unicode.trim(content[word.size..])
    and line.comment == unicode.trim(whole[without_comment(whole).size..])
}

// Only blank lines and comments are left out.
spec fn are_lines_of(written: [Str], lines: [Line]) -> Bool {
  (every line in lines { is_line_of(written, line) }) and every index, whole in written {
    content_of(whole).is_empty() or any line in lines { line.number == index + 1 }
  }
}

// The position of the option that's written here.
spec fn option_named(setting: Setting, written: Str) -> Size? {
  find_name(setting.options, tidy_name(written))
}

// Whether a list such as "NVDA | JAWS" has this option.
spec fn is_listed(setting: Setting, listed: Str, option: Int) -> Bool {
  any written in listed.split('|') { option_named(setting, written) == option }
}

// The condition is about the setting that's named before the sign. After `=` it has just the
// options that are listed, and after `!=` just those that aren't.
spec fn is_meaning_of(settings: [Setting], text: Str, condition: Condition) -> Bool {
  opaque
  (left, some(listed)) = text.cut('=') else return false
  setting = settings.get(condition.setting) else return false
  is_same_name(setting.name, tidy_name(left.trim_suffix("!"))) and every option: Int {
    condition.options.has(option)
      == (0 <= option < setting.options.size
        and is_listed(setting, listed, option) != left.ends_with("!"))
  }
}

// There's one condition for each part between commas.
spec fn is_pattern_of(settings: [Setting], text: Str, pattern: [Condition]) -> Bool {
  pattern.size == text.parts(',').size
    and every at, written in text.split(',') { is_meaning_of(settings, written, pattern[at]) }
}

// The setting has the name and just the options that "Browser (5 min): Edge, Firefox" gives.
spec fn is_setting_of(text: Str, setting: Setting) -> Bool {
  opaque
  (heading, some(listed)) = text.cut(':') else return false
  setting.name == tidy_name(heading.cut('(').0)
    and setting.options.size == listed.parts(',').size
    and every at, written in listed.split(',') { setting.options[at] == tidy_name(written) }
}

// The machine has the tester, the name and the conditions that "Ann / Laptop: …" gives.
spec fn is_machine_of(settings: [Setting], testers: [Text], text: Str, machine: Machine) -> Bool {
  (heading, conditions) = text.cut(':')
  (tester, some(name)) = heading.cut('/') else return false
  machine.tester < testers.size
    and is_same_name(testers[machine.tester], tidy_name(tester))
    and machine.name == tidy_name(name)
    and if conditions is some(listed) {
      is_pattern_of(settings, listed, machine.runs)
    } else {
      machine.runs.is_empty()
    }
}

// It's the machine that "Ann / Laptop" names, and is gone only if no listed machine has those
// names.
spec fn is_place_of(team: Team, text: Str, place: Place) -> Bool {
  opaque
  (written_tester, some(written_name)) = text.cut('/') else return false
  (tester_name, name) = (tidy_name(written_tester), tidy_name(written_name))
  tester = find_name(team.testers, tester_name)
  match place {
    :listed(at) => team.machines.get(at) is some(machine)
      and machine.tester == tester
      and is_same_name(machine.name, name)
    :gone(shown_tester, shown_name) => shown_name == name
      and (if tester is some(at) {
        shown_tester == team.testers[at]
      } else {
        shown_tester == tester_name
      })
      and every machine in team.machines {
        not (machine.tester == tester and is_same_name(machine.name, name))
      }
  }
}

// For every setting, the text has a condition, and the setup meets it.
spec fn is_setup_of(settings: [Setting], text: Str, setup: [Int]) -> Bool {
  opaque
  setup.size == settings.size and any pattern: Pattern {
    is_pattern_of(settings, text, pattern) and every at in 0..setup.size {
      any condition in pattern { condition.setting == at and meets(setup, condition) }
    }
  }
}

spec fn gives_job(team: Team, line: Line, job: Job) -> Bool {
  opaque
  (heading, some(listed)) = line.rest.cut(':') else return false
  digits = first_word(heading)
  line.keyword == (if job.is_done { Keyword.done } else { :planned })
    and big.Nat.parse_decimal(digits, digits.size) is some(number)
    and job.number.value() == number.value()
    and number.value() >= 1
    and is_place_of(team, heading[digits.size..], job.place)
    and is_setup_of(team.settings, without_last_comma(listed), job.setup)
    and job.comment == line.comment
}

// No saved job is lost.
spec fn has_every_job(team: Team, lines: [Line], saved: [Job]) -> Bool {
  every line in lines {
    if line.keyword is :done | :planned {
      any job in saved { gives_job(team, line, job) }
    }
  }
}

// None is made up.
spec fn has_only_jobs(team: Team, lines: [Line], saved: [Job]) -> Bool {
  every job in saved {
    any line in lines { gives_job(team, line, job) }
  }
}

// Otherwise one person's setups could be split over two worksheets, and `--tester` would print one.
spec fn are_distinct(testers: [Text]) -> Bool {
  every at, name in testers {
    every earlier in testers[..at] { not is_same_name(earlier, name) }
  }
}

spec fn gives_setting(line: Line, setting: Setting) -> Bool {
  line.keyword == :setting and is_setting_of(line.rest, setting)
}

spec fn gives_rule(team: Team, line: Line, rule: [Condition]) -> Bool {
  line.keyword == :forbidden and is_pattern_of(team.settings, line.rest, rule)
}

spec fn gives_requirement(team: Team, line: Line, required: Requirement) -> Bool {
  line.keyword == :required
    and line.number == required.line_number
    and is_pattern_of(team.settings, line.rest, required.pattern)
}

spec fn gives_machine(team: Team, line: Line, machine: Machine) -> Bool {
  line.keyword == :machine and is_machine_of(team.settings, team.testers, line.rest, machine)
}

// It's the number in "20 setups".
spec fn is_limit_of(text: Str, limit: big.Integer) -> Bool {
  opaque
  [digits, "setups" | "setup"] = unicode.words(text) else return false
  big.Nat.parse_decimal(digits, digits.size) is some(number)
    and limit.value() == number.value()
    and number.value() >= 1
}

spec fn gives_limit(line: Line, limit: big.Integer?) -> Bool {
  line.keyword == :limit and limit is some(number) and is_limit_of(line.rest, number)
}

spec fn has_line(team: Team, line: Line) -> Bool {
  opaque
  match line.keyword {
    :setting => any setting in team.settings { gives_setting(line, setting) }
    :forbidden => any rule in team.forbidden { gives_rule(team, line, rule) }
    :required => any required in team.required { gives_requirement(team, line, required) }
    :machine => any machine in team.machines { gives_machine(team, line, machine) }
    :limit => gives_limit(line, team.limit)
    :testing | :done | :planned => true
  }
}

// No setting, rule, required setup, machine or limit is lost.
spec fn has_every_line(team: Team, lines: [Line]) -> Bool {
  every line in lines { has_line(team, line) }
}

// None is made up.
spec fn has_only_lines(team: Team, lines: [Line]) -> Bool {
  opaque
  (every setting in team.settings {
    any line in lines { gives_setting(line, setting) }
  })
    and (every rule in team.forbidden {
      any line in lines { gives_rule(team, line, rule) }
    })
    and (every required in team.required {
      any line in lines { gives_requirement(team, line, required) }
    })
    and (team.limit is none or any line in lines { gives_limit(line, team.limit) })
    and every machine in team.machines {
      any line in lines { gives_machine(team, line, machine) }
    }
}

// Whatever is new comes from this line, and the names that were there keep their positions.
spec fn adds_only(before: Team, after: Team, line: Line) -> Bool {
  before.settings.is_prefix_of(after.settings)
    and before.testers.is_prefix_of(after.testers)
    and (every setting in after.settings {
      before.settings.has(setting) or gives_setting(line, setting)
    })
    and (every rule in after.forbidden {
      before.forbidden.has(rule) or gives_rule(after, line, rule)
    })
    and (every required in after.required {
      before.required.has(required) or gives_requirement(after, line, required)
    })
    and (after.limit == before.limit or gives_limit(line, after.limit))
    and every machine in after.machines {
      before.machines.has(machine) or gives_machine(after, line, machine)
    }
}

proof fn nothing_is_made_up(before: Team, after: Team, lines: [Line], at: Size) {
  require at < lines.size, has_only_lines(before, lines), adds_only(before, after, lines[at])
  claim has_only_lines(after, lines)

  prove every line in lines {
    every rule in before.forbidden {
      if gives_rule(before, line, rule) { gives_rule(after, line, rule) }
    }
  }

  prove every line in lines {
    every required in before.required {
      if gives_requirement(before, line, required) { gives_requirement(after, line, required) }
    }
  }
}
