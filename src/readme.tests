// Runs README.md's examples, as they're written there.
import server/scenarios { CommandResult, run_command }
import ./main { text_for, with_tool }

const readme: [u8] = embed "../README.md"

const example: [u8] = embed "../examples/team.txt"

fn readme_section(heading: Str) -> Text {
  sections = (readme.utf8() else panic("not UTF-8")).split_text("\n## ").list()
  sections.first_where(text => text.starts_with(heading)) else panic("no such heading")
}

// The section's indented blocks.
fn readme_examples(heading: Str) -> List<Text> {
  section = readme_section(heading)
  blocks = section.split_text("\n\n").filter(block => block.starts_with("    "))
  blocks.map(block => "{block.replace("    ", "")}\n")
}

test "README.md's first plan runs as shown" with scenarios {
  section = readme_section("A first plan")
  [_, file, _, command, _, stdout, _] =
    section.split_text("```\n").list() else panic("it has three fenced blocks")

  arguments = command.trim().strip_prefix("tmp/main ") else panic("it runs the built program")
  with_tool(() => {
    scenarios.write_file("team.txt", file)
    expect run_command(arguments) == CommandResult { stdout }
  })
}

test "the example gives the plan that README.md says" {
  expect text_for(example, :whole_plan).contains("\n17 setups for 128 pairs of options:\n")
}

test "a round goes as README.md says" {
  [team, first, progress, second] =
    readme_examples("Keeping a round going") else panic("the walk has four examples")

  expect text_for(team, :saved_lines) == first
  marked = team + first.replace("planned 1", "done 1")
  expect text_for(marked, :whole_plan).contains(progress)
  expect text_for(marked.replace("100%, 200%", "100%, 200%, 400%"), :saved_lines) == second
}

test "a limit cuts the example as README.md says" {
  [total] = readme_examples("Limiting the number of setups") else panic("it has one example")
  expect text_for(concat([example, "limit 12 setups"]), :whole_plan).contains("\n  {total}")
}
