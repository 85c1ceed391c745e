// How the commands read a log, and what they say of one that's damaged.
import server/scenarios { CommandResult, run_command, write_file }
import ../samples { dump, header, log, log_header }
import ./harness { printed, refused, with_tool }

const readers: List<Text> = [
  "report", "suspects", "repairs", "usage", "usage --by node", "timeline", "jobs",
]

test "a log has to exist, and to have a whole header" with scenarios {
  with_tool(() => {
    command = "usage --skip-bad --events log monday"
    expect run_command(command)
      == CommandResult { exit_code: 2, stderr: "sifter: \"log\": no such file or folder\n" }
    write_file("log", "")
    expect run_command(command) == refused("log: it's empty")
    write_file("log", "Event|Start|NodeList\nrepair|2027-01-04T03:00:00|n1\n")
    expect run_command(command)
      == refused("log:1: expected a header with Event, Start, End and NodeList")
    write_file("log", log(["repair|5|9|n01", header]))
    expect run_command(command)
      == refused("log:3: expected a header with Event, Start, End and NodeList")
    write_file("log", log_header)
    expect run_command(command) == run_command("usage monday")
  })
}

test "every command names the logged nodes on which nothing ran" with scenarios {
  with_tool(() => {
    write_file("log", log(["repair|0|9|n[03-05]", "outage|0|9|n1,n04", "outage|0|9|*"]))
    ran = run_command("{each(readers)} --events log monday")
    expect (ran.exit_code, ran.stderr) == (0, "sifter: nothing ran on n[1,04-05]\n")
  })
}

test "a log changes neither usage nor jobs" with scenarios {
  with_tool(() => {
    write_file("log", log(["repair|0|Unknown|n[01-02]", "outage|0|Unknown|*"]))
    command = each("usage", "usage --by node", "jobs")
    expect run_command("{command} --events log monday tuesday")
      == run_command("{command} monday tuesday")
  })
}

test "a bad line in a log stops the run, unless it may be skipped" with scenarios {
  with_tool(() => {
    write_file("good", log(["repair|0|9|n01", "outage|20|30|n02"]))
    write_file("log", log(["repair|0|9|n01", "repair|9|5|n01", "outage|20|30|n02"]))
    (command, complaint) = (each(readers), refused("log:3: it ends before it starts"))
    stdout = run_command("{command} --events good monday").stdout
    expect run_command("{command} --events log monday") == complaint
    expect run_command("{command} --events log --events good monday") == complaint
    expect run_command("{command} --skip-bad --events log monday")
      == CommandResult { ..complaint, stdout }
  })
}

test "repairs can go on without a log's bad lines" with scenarios {
  with_tool(() => {
    write_file("dump", dump([
      "1|ann|FAILED|2027-01-04T01:00:00|2027-01-04T02:00:00|n1",
      "2|bob|FAILED|2027-01-04T02:00:00|2027-01-04T03:00:00|n1",
      "3|cat|COMPLETED|2027-01-04T05:00:00|2027-01-04T06:00:00|n2",
    ]))
    write_file(
      "log",
      log([
        "repair|2027-01-04T03:00:00|2027-01-04T04:00:00|*",
        "reboot|2027-01-04T03:00:00|2027-01-04T04:00:00|n1",
        "repair|2027-01-04T04:00:00|2027-01-04T03:00:00|n1",
        "repair|Unknown|2027-01-04T04:00:00|n1",
        "repair|2027-01-04T03:00:00|2027-01-04T04:00:00|n2",
        "repair|2027-01-04T03:00:00|2027-01-04T04:00:00|n1",
      ]).trim_suffix("\n"),
    )
    expected = """
      REPAIRS  LAST-REPAIR          FAILED  COMPLETED  RESULT  NODES
            1  2027-01-04T04:00:00       0          1  passed  n2
      """
    told = """
      sifter: log:2: only an outage may have * for its nodes
      sifter: log:3: unknown event "reboot"
      sifter: log:4: it ends before it starts
      sifter: log:5: it has no start
      sifter: log:7: it has no newline, so the log may be cut short

      """
    expect run_command("repairs --skip-bad --events log dump")
      == CommandResult { ..printed(expected), exit_code: 1, stderr: told }
  })
}

test "wherever a log is cut, only its whole lines are used, and I'm told" with scenarios {
  with_tool(() => {
    whole =
      log(["repair|5|90|n01,n02", " ", "outage|5|Unknown|*"]).replace("\n", each("\n", "\r\n"))
    for size in log_header.size + 2..=whole.size {
      (lines, some(rest)) = whole[..size].cut_last('\n') else panic("the header is whole")
      write_file("lines", "{lines}\n")
      write_file("cut", "\u{feff}{whole[..size]}")
      stdout = run_command("timeline --events lines monday").stdout
      complaint =
        refused("cut:{lines.count("\n") + 2}: it has no newline, so the log may be cut short")
      expected = if rest.is_blank() { CommandResult {} } else { complaint }
      expect run_command("timeline --skip-bad --events cut monday")
        == CommandResult { ..expected, stdout }
    }
  })
}
