// These tests run the real main on a simulated machine.
import server/scenarios { CommandResult, run_command, start_command }

fn with_tool(scene: fn()) { scenarios.run(main, autostart: false, scene) }

fn refused(message: Str) -> CommandResult {
  CommandResult { exit_code: 1, stderr: "sifter: {message}\n" }
}

test "expand prints a name on each line" with scenarios {
  with_tool(() => {
    expect run_command("expand n[09-10] gpu1") == CommandResult { stdout: "n09\nn10\ngpu1\n" }
    expect run_command("expand n1 n[2-1]")
      == refused(`bad node list "n[2-1]": a range runs backward`)
    expect run_command("expand").exit_code == 2
  })
}

test "compress reads its operands, or else standard input" with scenarios {
  with_tool(() => {
    expect run_command("compress n[01-03] n04 n4") == CommandResult { stdout: "n[4,01-04]\n" }
    expect run_command("compress", input: "n2 n1\r\n\nn3,m")
      == CommandResult { stdout: "m,n[1-3]\n" }
    expect run_command("compress", input: "") == CommandResult {}
    expect run_command("compress", input: "n[1")
      == refused(`bad node list "n[1": a '[' is never closed`)
  })
}

test "a reader that goes away ends the tool with 141" with scenarios {
  with_tool(() => {
    process = start_command("expand n1")
    process.close_output()
    expect process.wait_for_exit(1m) == 141
  })
}
