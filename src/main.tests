// Tests of the command line itself. Those of what each command reads and prints are in commands/.
import server/scenarios { run_command, start_command, write_file }
import ./commands/harness { printed, with_tool }
import ./samples { log }

test "a reader that goes away ends the tool with 141" with scenarios {
  with_tool(() => {
    process = start_command("expand n1")
    process.close_output()
    expect process.wait_for_exit(1m) == 141
  })
}

test "expand and compress take no log" with scenarios {
  with_tool(() => {
    write_file("log", log(List<Str>()))
    ran = run_command("{each("expand", "compress")} --events log n1")
    expect (ran.exit_code, ran.stdout) == (2, "")
  })
}

test "repairs needs a log, which may have none" with scenarios {
  with_tool(() => {
    ran = run_command("repairs monday")
    expect (ran.exit_code, ran.stdout) == (2, "") and ran.stderr.contains("--events")
    write_file("log", log(List<Str>()))
    expect run_command("repairs --events log monday") == printed("No repairs.")
  })
}
