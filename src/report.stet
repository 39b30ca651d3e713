// Prints a plan as plain text. There are no drawn boxes, and each row of a table makes sense by
// itself, so that it reads well with a screen reader.
import unicode
import ./comments { joined, with_last_comma }
import ./coverage { Entry, Status, Totals, is_right }
import ./jobs { Job, has_machines, setups_in }
import ./pairs { has_pair }
import ./plan { Plan }
import ./setups { matches, meets_all }
import ./team { Team, has_known_testers, is_within_limit }
import ./worksheet

pub fn whole_plan(team: Team, plan: Plan) -> Text {
  proved require has_known_testers(team)
  proved require has_machines(team, plan.jobs)

  var sections: List<Text> = [summary(team, plan), setup_list(team, plan)]
  sections.append(worksheet.for_everyone(team, plan.jobs))
  sections.push(coverage_table(team, plan))
  sections.join("\n")
}

// The lines that make a file remember this plan.
pub fn saved_lines(team: Team, jobs: [Job]) -> Text {
  jobs.map(job => "{saved_line(team, job)}\n").join("")
}

fn saved_line(team: Team, job: Job) -> Text {
  keyword = if job.is_done { "done" } else { "planned" }
  (tester, machine) = job.names(team)
  options = List.filled_by(team.settings.size, at => {
    joined(team.settings[at].name, "=", team.settings[at].options[job.setup[at]])
  })

  listed = with_last_comma(options.join(", "))
  line = "{keyword} {job.number} {joined(tester, "/", machine)}: {listed}"
  if job.comment.is_empty() { line } else { "{line}  {job.comment}" }
}

fn summary(team: Team, plan: Plan) -> Text {
  totals = coverage.totals(plan.entries)
  var text = """
    # Summary

    {plan.jobs.size.with_noun("setup")} for {plan.entries.size.with_noun("pair")} of options:
      {totals.covered.with_commas()} covered
      {totals.impossible.with_commas()} impossible, because of the forbidden combinations
      {uncovered_total(totals)}

    """

  for line in limit_lines(team, plan) { text.add("{line}\n") }

  done = plan.jobs.count(job => job.is_done)
  if done > 0 {
    tested = plan.entries.count(entry => is_tested(plan.jobs, entry))
    text.add("Setups done: {done.with_commas()} of {plan.jobs.size.with_commas()}.")
    text.add(" Pairs tested: {tested.with_commas()} of {totals.covered.with_commas()}.\n")
  }

  for line in dropped_lines(plan) { text.add("{line}\n") }

  // This is often the first sign of a wrong rule.
  for at, setting in team.settings {
    for option in unused_options(team, plan, at) {
      text.add("No setup has {setting.name} = {setting.options[option]}.\n")
    }
  }

  text
}

fn uncovered_total(totals: Totals) -> Text {
  total = "{(totals.left_out + totals.no_machine).with_commas()} left uncovered"
  no_machine = "because no tester's machine can run them"
  if totals.left_out == 0 { return "{total}, {no_machine}" }
  "{total}: {totals.left_out.with_commas()} because of the limit,"
    + " and {totals.no_machine.with_commas()} {no_machine}"
}

// One line if the plan passes its limit, and otherwise none.
pub fn limit_lines(team: Team, plan: Plan) -> List<Text> {
  claim result.is_empty() == is_within_limit(team, plan.jobs.size)

  if team.allows(plan.jobs.size) { return [] }
  limit = team.limit?.to_int() else panic("a limit that's passed is below the number of setups")
  ["The plan passes its limit of {limit.with_noun("setup")}."]
}

pub fn dropped_lines(plan: Plan) -> List<Text> {
  plan.dropped.map(drop => "Dropped setup {drop.job.number}: {drop.reason.text}.")
}

fn is_tested(jobs: [Job], entry: Entry) -> Bool {
  claim every team: Team {
    if is_right(team, setups_in(jobs), entry) {
      result == any job in jobs { job.is_done and has_pair(job.setup, entry.pair) }
    }
  }

  entry.status is :covered(positions) and positions.any(at => jobs[at].is_done)
}

fn unused_options(team: Team, plan: Plan, setting: Size) -> List<Int> {
  require setting < team.settings.size
  claim every option: Int {
    is_unused = every job in plan.jobs { job.setup.get(setting) != option }
    result.has(option) == (0 <= option < team.settings[setting].options.size and is_unused)
  }

  options = List.filled_by(team.settings[setting].options.size, option => option)
  options.filter(option => not plan.jobs.any(job => job.setup[setting] == option))
}

fn setup_list(team: Team, plan: Plan) -> Text {
  names = team.settings.map(setting => setting.name)
  var rows: List<List<Text>> = [["Setup", "Tester", "Machine"] + names]
  for at, job in plan.jobs {
    (tester, machine) = job.names(team)
    var row: List<Text> = ["{job.number}", tester, machine]
    for index, setting in team.settings { row.push(setting.options[job.setup[index]]) }
    var marks = List<Text>()
    if job.is_done { marks.push("done") }
    if is_first_to_meet_a_line(team, plan, at) { marks.push("required") }
    if not marks.is_empty() { row.push("({marks.join(", ")})") }
    rows.push(row)
  }

  "# Setups\n\n{unicode.format_table(rows, [])}"
}

// If a requirement leaves settings open, several setups may meet it, and only the first is marked.
fn is_first_to_meet_a_line(team: Team, plan: Plan, at: Size) -> Bool {
  require at < plan.jobs.size
  claim result == any required in team.required {
    meets_all(plan.jobs[at].setup, required.pattern)
      and every earlier in plan.jobs[..at] { not meets_all(earlier.setup, required.pattern) }
  }

  team.required.any(required => {
    plan.jobs.find_where(job => matches(job.setup, required.pattern)) == at
  })
}

// There's one table for each two settings.
fn coverage_table(team: Team, plan: Plan) -> Text {
  var text = "# Coverage\n"
  groups = plan.entries.chunks_by(entry => (entry.pair.first.setting, entry.pair.second.setting))
  for group in groups {
    first = team.settings[group[0].pair.first.setting]
    second = team.settings[group[0].pair.second.setting]
    var rows: List<List<Text>> = [[first.name, second.name, "Where"]]
    for entry in group {
      rows.push([
        first.options[entry.pair.first.option],
        second.options[entry.pair.second.option],
        status_text(plan.jobs, entry.status),
      ])
    }

    text.add("\n{unicode.format_table(rows, [])}")
  }

  text
}

fn status_text(jobs: [Job], status: Status) -> Text {
  match status {
    :covered(positions) => {
      noun = if positions.size == 1 { "setup" } else { "setups" }
      "{noun} {positions.map(at => "{jobs[at].number}").join(", ")}"
    }
    :impossible => "impossible"
    :no_machine => "left uncovered"
    :left_out => "left uncovered (limit)"
  }
}
