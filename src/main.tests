// These tests run the real main on a simulated machine.
import server/scenarios { CommandResult, run_command, start_command }

fn with_tool(scene: fn()) { scenarios.run(main, autostart: false, scene) }

fn refused(message: Str) -> CommandResult {
  CommandResult { exit_code: 1, stderr: "sifter: {message}\n" }
}

test "expand prints a name on each line" with scenarios {
  with_tool(() => {
    expect run_command("expand n[09-10] gpu1") == CommandResult { stdout: "n09\nn10\ngpu1\n" }
    expect run_command("expand n1 n[2-1]")
      == refused(`bad node list "n[2-1]": a range runs backward`)
    expect run_command("expand").exit_code == 2
  })
}

test "a reader that goes away ends the tool with 141" with scenarios {
  with_tool(() => {
    process = start_command("expand n1")
    process.close_output()
    expect process.wait_for_exit(1m) == 141
  })
}
