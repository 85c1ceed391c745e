// What `jobs`, `timeline` and `usage` print.
import server/scenarios { CommandResult, run_command, write_file }
import ../samples { dump, log }
import ./harness { monday, printed, tuesday, with_tool }

test "jobs lists the attempts in several dumps" with scenarios {
  with_tool(() => {
    expected = """
      JOB   ATTEMPT  USER  STATE      START                END                  NODES
      7           1  ann   NODE_FAIL  2027-01-04T10:00:00  2027-01-04T11:00:00  n[01-02]
      7           2  ann   COMPLETED  2027-01-04T12:00:00  2027-01-05T00:00:00  n[02-03]
      7.0         2  ann   COMPLETED  2027-01-04T12:00:05  2027-01-05T00:00:09  n03
      70_1        1  bob   FAILED     2027-01-04T23:00:00  2027-01-05T00:30:00  n02
      """
    expect run_command("jobs monday tuesday") == printed(expected)
    expect run_command("jobs tuesday -", input: monday) == printed(expected)
    expect run_command("jobs", input: monday + tuesday) == printed(expected)
    expect not run_command("jobs --job 7 tuesday").stdout.contains("bob")
    expect run_command("jobs --job 70 tuesday").stdout.contains("bob")
    expect run_command("jobs --job 8", input: dump(["8+1|cat|FAILED|5|9|n1"])).stdout
      .contains("cat")
  })
}

// Task 7_2 is restarted, and its step 1 begins between its attempts.
const restarted_task = """
  JobID|User|State|Start|End|NodeList
  7_2|ann|COMPLETED|2027-01-04T03:00:00|2027-01-04T05:00:00|n[2-3]
  7_2.0||COMPLETED|2027-01-04T03:00:00|2027-01-04T05:00:00|n3
  7_2|ann|NODE_FAIL|2027-01-04T01:00:00|2027-01-04T02:00:00|n[1-2]
  7_2.batch||CANCELLED|2027-01-04T01:00:00|2027-01-04T02:00:00|n1
  7_2.0||NODE_FAIL|2027-01-04T01:10:00|2027-01-04T02:00:00|n2
  7_2.1||FAILED|2027-01-04T02:30:00|2027-01-04T02:40:00|n2
  7_10|ann|TIMEOUT|2027-01-04T04:00:00|2027-01-04T06:00:00|n2
  70|bob|FAILED|2027-01-04T07:00:00|2027-01-04T08:00:00|n2

  """

const left_out_step = "sifter: left out 1 step with no matching attempt\n"

test "jobs --job lists an array's tasks, with each step under its own attempt" with scenarios {
  with_tool(() => {
    expected = """
      JOB        ATTEMPT  USER  STATE      START                END                  NODES
      7_2              1  ann   NODE_FAIL  2027-01-04T01:00:00  2027-01-04T02:00:00  n[1-2]
      7_2.batch        1  ann   CANCELLED  2027-01-04T01:00:00  2027-01-04T02:00:00  n1
      7_2.0            1  ann   NODE_FAIL  2027-01-04T01:10:00  2027-01-04T02:00:00  n2
      7_2              2  ann   COMPLETED  2027-01-04T03:00:00  2027-01-04T05:00:00  n[2-3]
      7_2.0            2  ann   COMPLETED  2027-01-04T03:00:00  2027-01-04T05:00:00  n3
      7_10             1  ann   TIMEOUT    2027-01-04T04:00:00  2027-01-04T06:00:00  n2
      """
    expect run_command("jobs --job 7", input: restarted_task)
      == CommandResult { ..printed(expected), stderr: left_out_step }
  })
}

test "a step with no attempt is mentioned, and isn't an error" with scenarios {
  with_tool(() => {
    expect run_command("jobs", input: "{monday}9.0||FAILED|5|9|n01\n") == CommandResult {
      stdout: run_command("jobs monday").stdout,
      stderr: "sifter: left out 1 step with no matching attempt\n",
    }
  })
}

test "timeline shows each node's attempts and the gaps between them" with scenarios {
  with_tool(() => {
    expected = """
      NODE  START                END                  STATE      JOB   ATTEMPT  USER  STEPS
      n02   2027-01-04T10:00:00  2027-01-04T11:00:00  NODE_FAIL  7           1  ann       0
      n02   2027-01-04T11:00:00  2027-01-04T12:00:00  idle
      n02   2027-01-04T12:00:00  2027-01-05T00:00:00  COMPLETED  7           2  ann       0
      n02   2027-01-04T23:00:00  2027-01-05T00:30:00  FAILED     70_1        1  bob       0

      NODE  START                END                  STATE      JOB  ATTEMPT  USER  STEPS
      n03   2027-01-04T12:00:00  2027-01-05T00:00:00  COMPLETED  7          2  ann       1
      """
    expect run_command("timeline --nodes n[02-05],n02 monday tuesday")
      == CommandResult { ..printed(expected), stderr: "sifter: nothing ran on n[04-05]\n" }
    expect run_command("timeline monday tuesday")
      == run_command("timeline --nodes n[01-03] monday tuesday")
    expect run_command("timeline --nodes n[ monday").exit_code == 1
  })
}

test "a timeline counts each attempt's steps, and n02 isn't n2" with scenarios {
  with_tool(() => {
    expected = """
      NODE  START                END                  STATE      JOB   ATTEMPT  USER  STEPS
      n2    2027-01-04T01:00:00  2027-01-04T02:00:00  NODE_FAIL  7_2         1  ann       1
      n2    2027-01-04T02:00:00  2027-01-04T03:00:00  idle
      n2    2027-01-04T03:00:00  2027-01-04T05:00:00  COMPLETED  7_2         2  ann       0
      n2    2027-01-04T04:00:00  2027-01-04T06:00:00  TIMEOUT    7_10        1  ann       0
      n2    2027-01-04T06:00:00  2027-01-04T07:00:00  idle
      n2    2027-01-04T07:00:00  2027-01-04T08:00:00  FAILED     70          1  bob       0
      """
    expect run_command("timeline --nodes n[2,02]", input: restarted_task) == CommandResult {
      ..printed(expected),
      stderr: "{left_out_step}sifter: nothing ran on n02\n",
    }
  })
}

test "a timeline has its node's events, and is idle only where nothing covers it" with scenarios {
  with_tool(() => {
    write_file("dump", dump([
      "1|ann|FAILED|2027-01-04T01:00:00|2027-01-04T02:30:00|n[1-2]",
      "2|bob|COMPLETED|2027-01-04T06:00:00|2027-01-04T07:00:00|n1",
      "3|cat|COMPLETED|2027-01-04T09:00:00|2027-01-04T10:00:00|n2",
    ]))
    write_file("log", log([
      "repair|2027-01-04T04:00:00|Unknown|n[1-2]",
      "outage|2027-01-04T02:00:00|2027-01-04T03:00:00|*",
      "repair|2027-01-04T04:00:00|2027-01-04T05:00:00|n1",
      "repair|2027-01-04T06:00:00|2027-01-04T06:00:00|n1",
      "outage|2027-01-04T06:00:00|2027-01-04T06:30:00|n1",
      "repair|2027-01-04T02:00:00|2027-01-04T03:00:00|n9",
    ]))
    expected = """
      NODE  START                END                  STATE      JOB  ATTEMPT  USER  STEPS
      n1    2027-01-04T01:00:00  2027-01-04T02:30:00  FAILED     1          1  ann       0
      n1    2027-01-04T02:00:00  2027-01-04T03:00:00  outage
      n1    2027-01-04T03:00:00  2027-01-04T04:00:00  idle
      n1    2027-01-04T04:00:00  2027-01-04T05:00:00  repair
      n1    2027-01-04T05:00:00  2027-01-04T06:00:00  idle
      n1    2027-01-04T06:00:00  2027-01-04T06:30:00  outage
      n1    2027-01-04T06:00:00  2027-01-04T06:00:00  repair
      n1    2027-01-04T06:00:00  2027-01-04T07:00:00  COMPLETED  2          1  bob       0

      NODE  START                END                  STATE      JOB  ATTEMPT  USER  STEPS
      n2    2027-01-04T01:00:00  2027-01-04T02:30:00  FAILED     1          1  ann       0
      n2    2027-01-04T02:00:00  2027-01-04T03:00:00  outage
      n2    2027-01-04T03:00:00  2027-01-04T04:00:00  idle
      n2    2027-01-04T04:00:00  Unknown              repair
      n2    2027-01-04T09:00:00  2027-01-04T10:00:00  COMPLETED  3          1  cat       0
      """
    told = "sifter: nothing ran on n9\n"
    expect run_command("timeline --events log dump")
      == CommandResult { ..printed(expected), stderr: told }
    expect run_command("timeline --nodes n2 --events log dump")
      == CommandResult { ..printed(expected.split_text("\n\n").list()[1]), stderr: told }
  })
}

test "usage adds up by user or by node" with scenarios {
  with_tool(() => {
    by_user = """
      USER     JOBS  ATTEMPTS  FAILED  NODE-HOURS  FAILED-HOURS
      ann         1         2       1       26.00          2.00
      bob         1         1       1        1.50          1.50
      (total)     2         3       2       27.50          3.50
      """
    by_node = """
      ATTEMPTS  FAILED  BUSY-HOURS  NODES
             1       1        1.00  n01
             3       2       13.50  n02
             2       0       12.00  n[03-04]
      """
    expect run_command("usage monday tuesday") == printed(by_user)
    brief = dump(["8|cat|COMPLETED|0|0|n[03-04]", "9|cat|COMPLETED|0|43200|n04"])
    expect run_command("usage --by node monday tuesday -", input: brief) == printed(by_node)
  })
}

test "busy time leaves steps out, counts shared time once, and includes a running job"
    with scenarios {
  with_tool(() => {
    input = dump([
      "1|ann|COMPLETED|2027-01-04T01:00:00|2027-01-04T03:00:00|n[1-3]",
      "1.extern||COMPLETED|2027-01-04T01:00:00|2027-01-04T09:00:00|n[1-3]",
      "2|bob|FAILED|2027-01-04T02:00:00|2027-01-04T04:30:00|n3",
      "3|cat|RUNNING|2027-01-04T04:00:00|Unknown|n4",
    ])
    expected = """
      ATTEMPTS  FAILED  BUSY-HOURS  NODES
             1       0        2.00  n[1-2]
             2       1        3.50  n3
             1       0        0.50  n4
      """
    expect run_command("usage --by node", input: input) == printed(expected)
  })
}

test "a run under a name and a number counts once, and blames no node" with scenarios {
  with_tool(() => {
    write_file("named", dump(["1|ann|FAILED|2027-01-04T01:00:00|2027-01-04T02:00:00|n5"]))
    write_file("numbered", dump([
      "1|1001|FAILED|2027-01-04T01:00:00|2027-01-04T02:00:00|n5",
      "2|1001|FAILED|2027-01-04T03:00:00|2027-01-04T05:00:00|n5",
    ]))
    expected = """
      Usage
      USER     JOBS  ATTEMPTS  FAILED  NODE-HOURS  FAILED-HOURS
      ann         2         2       2        3.00          3.00
      (total)     2         2       2        3.00          3.00

      Suspects
      No suspect nodes.
      """
    expect run_command("report named numbered") == printed(expected)
    expect run_command("report numbered named") == printed(expected)
  })
}

test "a number stands for a name only if they share a run" with scenarios {
  with_tool(() => {
    write_file("named", dump(["7|ann|RUNNING|2027-01-04T01:00:00|Unknown|n2,n1"]))
    write_file("numbered", dump([
      "7|1001|NODE_FAIL|2027-01-04T01:00:00|2027-01-04T02:00:00|n[1-2]",
      "7|1001|COMPLETED|2027-01-04T03:00:00|2027-01-04T04:00:00|n[2-3]",
      "8|1002|COMPLETED|2027-01-04T01:00:00|2027-01-04T02:00:00|n4",
      "8|bob|FAILED|2027-01-04T05:00:00|2027-01-04T06:00:00|n4",
    ]))
    expected = """
      JOB  ATTEMPT  USER  STATE      START                END                  NODES
      7          1  ann   NODE_FAIL  2027-01-04T01:00:00  2027-01-04T02:00:00  n[1-2]
      7          2  ann   COMPLETED  2027-01-04T03:00:00  2027-01-04T04:00:00  n[2-3]
      8          1  1002  COMPLETED  2027-01-04T01:00:00  2027-01-04T02:00:00  n4
      8          1  bob   FAILED     2027-01-04T05:00:00  2027-01-04T06:00:00  n4
      """
    expect run_command("jobs numbered named") == printed(expected)
  })
}
