// README.md's examples print what it shows.
import server/scenarios { run_command, write_file }
import ./harness { with_tool }

const day: [u8] = embed "../../examples/day.txt"
const day_log: [u8] = embed "../../examples/log.txt"
const readme: [u8] = embed "../../README.md"

test "README.md shows what its example prints" with scenarios {
  with_tool(() => {
    shown = run_command("report", input: day.utf8_lossy()).stdout
    expect readme.contains("```\n{shown}```")
  })
}

test "README.md shows its log, and the repairs in it" with scenarios {
  with_tool(() => {
    write_file("log", day_log)
    shown = run_command("repairs --events log", input: day.utf8_lossy()).stdout
    expect readme.contains("```\n{day_log.utf8_lossy()}```") and readme.contains("```\n{shown}```")
  })
}
