// The example in README.md.
import server/scenarios
import ../main { run_on_list, storm, with_tool }

const readme: [u8] = embed "../../README.md"

test "README.md shows all that its example prints" with scenarios {
  (command, options) = each<(Str, Str)>(("report", ""), ("trips", "--first"))
  with_tool(() => {
    result = run_on_list(command, storm.utf8_lossy(), options)
    indented = result.stdout.lines().map(line => if line.is_empty() { "" } else { "    {line}" })
    expect result.exit_code == 0 and readme.contains("prints this.\n\n{indented.join("\n")}\n\n")
  })
}
