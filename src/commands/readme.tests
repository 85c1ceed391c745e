// README.md's examples print what it shows.
import server/scenarios { run_command, write_file }
import ./harness { with_tool }

const examples = embed "../../examples/"
const day_log: [u8] = embed "../../examples/log.txt"
const readme: [u8] = embed "../../README.md"

test "README.md shows each example's command, and then what it prints" with scenarios {
  with_tool(() => {
    for (name, bytes) in examples { write_file("examples/{name}", bytes) }
    command = each(
      "suspects examples/week.txt",
      "suspects --list --weak 0 examples/week.txt",
      "report examples/day.txt",
      "repairs --events examples/log.txt examples/day.txt",
    )
    ran = run_command(command)
    expect ran.exit_code == 0
    expect readme.contains("    tmp/sifter {command}\n\n```\n{ran.stdout}```")
  })
}

test "README.md shows its log as it is" { expect readme.contains("```\n{day_log.utf8_lossy()}```") }
