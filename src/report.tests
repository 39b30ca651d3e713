// Reads the list of setups from a printed plan, and works out from the model what all the rest of
// it has to say.
import big
import ./drawn_file
import ./model
import ./parse

test "all of a drawn file's printed plan agrees with the model" (seed: Int) {
  team = each(model.demanding_team(seed), model.limited_team(seed))
  expect_true_plan(drawn_file.write(team, seed))
}

test "all of the printed plan of a drawn file with a round agrees with the model" (seed: Int) {
  team = each(model.demanding_team(seed), model.limited_team(seed), model.switches_team(seed))
  expect_true_plan(drawn_file.write_with_round(team, seed))
}

fn expect_true_plan(file: drawn_file.File) {
  drawn_file.File { text, team, saved } = file
  read = parse.read_team(text)
  printed = rows_of(whole_plan(read, plan.make_plan(read, parse.read_saved(read, text))))

  // The printed plan shows no comments.
  jobs = listed_jobs(team, printed)
  dropped = model.expect_good_round(team, saved.map(job => Job { ..job, comment: "" }), jobs)
  var expected = expected_summary(team, jobs, dropped) + expected_list(team, jobs)
  for tester in 0..team.testers.size { expected.append(expected_worksheet(team, jobs, tester)) }
  expect printed == expected + expected_coverage(team, jobs)
}

test "done setups are counted, marked and saved, even if their machine is gone" {
  team = parse.read_team("setting A: a, b\nsetting B: x, y\nrequire A = b\nmachine Ann / PC")
  jobs = [
    model.done(2, 0, [0, 0]),
    Job { ..model.done(4, 0, [1, 0]), place: :gone("Bo", "Mac") },
    model.done(5, 0, [0, 0]),
    model.planned(10, 0, [1, 1]),
  ]

  plan = Plan { jobs, entries: coverage.account(team, jobs.map(job => job.setup)), dropped: [] }
  expect summary(team, plan).ends_with("run them\nSetups done: 3 of 4. Pairs tested: 2 of 3.\n")
  expect setup_list(team, plan) == """
    # Setups

    Setup  Tester  Machine  A  B
    2      Ann     PC       a  x  (done)
    4      Bo      Mac      b  x  (done, required)
    5      Ann     PC       a  x  (done)
    10     Ann     PC       b  y

    """

  expect saved_lines(team, jobs[1..]) == """
    done 4 Bo / Mac: A = b, B = x
    done 5 Ann / PC: A = a, B = x
    planned 10 Ann / PC: A = b, B = y

    """
}

test "the third total names the limit only if it left out a pair" {
  totals = Totals { covered: 9, impossible: 6, no_machine: 5, left_out: 0 }
  reason = "because no tester's machine can run them"
  expect uncovered_total(totals) == "5 left uncovered, {reason}"
  expect uncovered_total(Totals { ..totals, left_out: 1 })
    == "6 left uncovered: 1 because of the limit, and 5 {reason}"
  expect uncovered_total(Totals { ..totals, no_machine: 0, left_out: 1200 })
    == "1,200 left uncovered: 1,200 because of the limit, and 0 {reason}"
}

// A line that isn't blank. Two spaces or more separate its cells, and no name has two in a row.
type Row = List<Text>

fn rows_of(printed: Str) -> List<Row> {
  printed.lines().filter(line => not line.is_blank()).map(line => {
    line.split_text("  ").filter(cell => not cell.is_blank()).map(cell => "{cell.trim()}")
  })
}

fn listed_jobs(team: Team, printed: [Row]) -> List<Job> {
  heading = printed.find(["# Setups"]) else panic("no list of setups")
  var jobs = List<Job>()
  for row in printed[heading + 2..] {
    if row.size == 1 { break }
    machine = team.machines.find_where(each => [team.testers[each.tester], each.name] == row[1..3])
    setup = List.filled_by(team.settings.size, at => {
      team.settings[at].options.find(row[3 + at]) else panic("no option {row[3 + at]}")
    })

    jobs.push(Job {
      number: big.Integer.parse_decimal(row[0]) else panic("no number {row[0]}"),
      is_done: row.get(3 + setup.size) is some(marks) and marks.starts_with("(done"),
      place: if machine is some(at) { :listed(at) } else { :gone(row[1], row[2]) },
      setup,
    })
  }

  jobs
}

fn counted(count: Int, noun: Str) -> Text {
  if count == 1 { "1 {noun}" } else { "{count} {noun}s" }
}

fn expected_summary(team: Team, jobs: [Job], dropped: [Text]) -> List<Row> {
  setups = jobs.map(job => job.setup)
  all = model.pairs_in(model.all_workable(Team { ..team, forbidden: [] })).size
  workable = model.pairs_in(model.all_workable(team)).size
  covered = model.pairs_in(setups).size
  left_out = model.pairs_in(setups + model.all_testable(team)).size - covered
  split = if left_out == 0 {
    ","
  } else {
    ": {left_out} because of the limit, and {workable - covered - left_out}"
  }

  var rows: List<Row> = [
    ["# Summary"],
    ["{counted(setups.size, "setup")} for {counted(all, "pair")} of options:"],
    ["{covered} covered"],
    ["{all - workable} impossible, because of the forbidden combinations"],
    ["{workable - covered} left uncovered{split} because no tester's machine can run them"],
  ]

  if team.limit?.to_int() is some(limit) and jobs.size > limit {
    rows.push(["The plan passes its limit of {counted(limit, "setup")}."])
  }

  done = model.done_setups(team, jobs)
  if not done.is_empty() {
    tested = model.pairs_in(done).size
    rows.push(["Setups done: {done.size} of {jobs.size}. Pairs tested: {tested} of {covered}."])
  }

  for line in dropped { rows.push([line]) }

  // Unless the limit left pairs out, an option is missing only if it wasn't tested and can't be.
  available = if left_out > 0 { setups } else { done + model.all_testable(team) }
  for at, setting in team.settings {
    for option, name in setting.options {
      if available.all(setup => setup[at] != option) {
        rows.push(["No setup has {setting.name} = {name}."])
      }
    }
  }

  rows
}

fn expected_list(team: Team, jobs: [Job]) -> List<Row> {
  var rows: List<Row> = [["# Setups"], ["Setup", "Tester", "Machine"]]
  rows[1].append(team.settings.map(setting => setting.name))
  var unmet = copy team.required
  for job in jobs {
    var row: Row = match job.place {
      :listed(at) => [
        "{job.number}",
        team.testers[team.machines[at].tester],
        team.machines[at].name,
      ]
      :gone(tester, machine) => ["{job.number}", tester, machine]
    }

    for index, option in job.setup { row.push(team.settings[index].options[option]) }

    // A setup is marked just if it meets a line that none above it did.
    unmet_before = unmet.size
    unmet.retain(required => not model.fits(job.setup, required.pattern))
    match (job.is_done, unmet.size < unmet_before) {
      (true, true) => row.push("(done, required)")
      (true, false) => row.push("(done)")
      (false, true) => row.push("(required)")
      (false, false) => {}
    }

    rows.push(row)
  }

  rows
}

// This follows the tester through the plan, and remembers what's on each of their machines.
fn expected_worksheet(team: Team, jobs: [Job], tester: Size) -> List<Row> {
  var installed = Map<Int, List<Int>>(), steps = List<Row>(), count = 0, reconfiguring = 0
  for job in jobs {
    if job.is_done and job.place is :listed(machine) { installed[machine] = job.setup }
  }

  for job in jobs {
    if job.is_done { continue }
    machine = team.machines[model.machine_of(job)]
    if machine.tester != tester { continue }
    var options = List<Row>(), minutes = 0
    for index, setting in team.settings {
      var row: Row = [setting.name, setting.options[job.setup[index]]]
      if installed.get(model.machine_of(job)) is some(before)
          and before[index] != job.setup[index] {
        row.push("(change from {setting.options[before[index]]})")
        minutes += setting.change_minutes
      }

      options.push(row)
    }

    changes = if installed.has(model.machine_of(job)) {
      ", after {hours(minutes)} of changes"
    } else {
      ""
    }

    steps.push(["[ ] Setup {job.number} on {machine.name}{changes}"])
    steps.append(options)
    steps.push(["Notes:"])
    installed[model.machine_of(job)] = job.setup
    count += 1
    reconfiguring += minutes
  }

  times =
    "{hours(count * team.test_minutes)} of testing and {hours(reconfiguring)} of reconfiguring"
  total = if count == 0 {
    "There's nothing for you to test in this plan."
  } else {
    "{counted(count, "setup")}: about {times}."
  }

  top: List<Row> = [["# Worksheet for {team.testers[tester]}"], [total]]
  top + steps
}

fn hours(minutes: Int) -> Text {
  match (minutes / 60, minutes % 60) {
    (0, rest) => "{rest} min"
    (whole, 0) => "{whole} h"
    (whole, rest) => "{whole} h {rest} min"
  }
}

fn expected_coverage(team: Team, jobs: [Job]) -> List<Row> {
  workable = model.pairs_in(model.all_workable(team))
  testable = model.pairs_in(model.all_testable(team))
  var rows: List<Row> = [["# Coverage"]]
  for a, first in team.settings {
    for b, second in team.settings {
      if b <= a { continue }
      rows.push([first.name, second.name, "Where"])
      for x, left in first.options {
        for y, right in second.options {
          rows.push([left, right, expected_status(jobs, workable, testable, (a, x, b, y))])
        }
      }
    }
  }

  rows
}

fn expected_status(
  jobs: [Job],
  workable: Set<(Int, Int, Int, Int)>,
  testable: Set<(Int, Int, Int, Int)>,
  pair: (Int, Int, Int, Int),
) -> Text {
  (a, x, b, y) = pair
  var numbers = List<Text>()
  for job in jobs {
    if job.setup[a] == x and job.setup[b] == y { numbers.push("{job.number}") }
  }

  match numbers.size {
    0 if testable.has(pair) => "left uncovered (limit)"
    0 if workable.has(pair) => "left uncovered"
    0 => "impossible"
    1 => "setup {numbers[0]}"
    else => "setups {numbers.join(", ")}"
  }
}
