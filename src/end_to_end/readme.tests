// Runs README.md's examples as it shows them.
import server/scenarios { CommandResult, run_command }
import ../main { with_tool }

const readme: Str = embed "../../README.md"

// Returns what README.md has between two texts, without the indentation of its code blocks.
fn readme_between(start: Str, end: Str) -> Text {
  rest = readme.cut_text(start).1 else panic("README.md has its example")
  "\n{rest.cut_text(end).0}".replace("\n    ", "\n").trim()
}

test "README.md's example prints what it says" with scenarios {
  arguments = readme_between("tmp/main ", "That prints this report.")
    .replace("\\\n", "")
    .words()
    .list()
    .join(" ")
  stdout = readme_between("That prints this report.", "\nBearings are") + "\n"
  with_tool(() => { expect run_command(arguments) == CommandResult { stdout } })
}

test "README.md's commands for a map and its exports print what it says" with scenarios {
  command = readme_between("a map program can open.", " > dances.geojson").trim_prefix("tmp/main ")
  arguments = command.replace("\\\n", "").words().list().join(" ")
  with_tool(() => {
    expect run_command(arguments).stdout.count(`"Point"`) == 2
    expect run_command("{arguments} --format csv").stdout
      == readme_between("For the example, it prints this.", "| Column") + "\n"
    expect run_command("{arguments} --format runs").stdout
      .starts_with(readme_between("every run, in order of line:", "The bearing is"))
  })
}
