// Reads the `done` and `planned` lines, once the rest of the file is known.
part of parse

pub fn read_saved(team: Team, text: Str) -> List<Job> {
  claim if succeeds { is_in_order(result) }
  claim if succeeds {
    split_lines(text) returns lines
      and has_every_job(team, lines, result)
      and has_only_jobs(team, lines, result)
  }

  var saved = List<Job>(), numbers = Set<Number>()
  lines = split_lines(text)
  for index, line in lines {
    invariant has_every_job(team, lines[..index], saved) and has_only_jobs(team, lines, saved)
    invariant every job in saved { numbers.has(job.number) }

    if line.keyword is not (:done | :planned) { continue }
    job = read_job(team, line) catch problem {
      fail Mistake { line_number: line.number, message: problem.message }
    }

    if not numbers.add(job.number) {
      fail Mistake { line_number: line.number, message: "setup {job.number} is listed twice" }
    }

    saved.push(job)
  }

  by_number(saved)
}

// Reads "3 Ann / Laptop: System = Windows, Zoom = 200%".
fn read_job(team: Team, line: Line) -> Job {
  proved require line.keyword is :done | :planned
  claim if succeeds { gives_job(team, line, result) }

  (heading, some(listed)) = line.rest.cut(':')
    else fail Problem { message: "expected a colon, as in \"1 Ann / Laptop: System = Windows\"" }

  digits = first_word(heading)
  Job {
    number: read_number(digits),
    is_done: line.keyword == :done,
    place: read_place(team, heading[digits.size..]),
    setup: read_setup(team.settings, without_last_comma(listed)),
    comment: line.comment,
  }
}

fn read_number(digits: Str) -> Number {
  positive_number(digits)
    else fail Problem { message: "expected a setup's number, from 1 up, not \"{digits}\"" }
}

// Reads "Ann / Laptop". Neither of them has to be listed.
fn read_place(team: Team, text: Str) -> Place {
  claim if succeeds { is_place_of(team, text, result) }

  (tester_name, name) = read_tester_and_machine(text, example: "1 Ann / Laptop")
  tester = find_name(team.testers, tester_name) else return :gone(tester_name, name)
  machine = team.machines.find_where(
    each => each.tester == tester and is_same_name(each.name, name)
  ) else return :gone(team.testers[tester], name)

  :listed(machine)
}

fn read_setup(settings: [Setting], text: Str) -> Setup {
  claim if succeeds { is_setup_of(settings, text, result) }

  if text.contains("|") or text.contains("!=") {
    fail Problem {
      message: "a saved setup has one option of each setting, so it can't use | or !=",
    }
  }

  pattern = read_pattern(settings, text)
  var setup = List<Int>()
  for at, setting in settings {
    condition = pattern.first_where(each => each.setting == at)
      else fail Problem { message: "this setup needs an option of \"{setting.name}\"" }

    setup.push(condition.options[0])
  }

  setup
}
