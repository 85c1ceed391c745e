// What a log sets aside from a ranking, and what the commands say of that.
import server/scenarios { CommandResult, run_command, write_file }
import ../samples { dump, log }
import ./harness { crashes, printed, with_tool }

test "an attempt is set aside whole, unless its steps put the failure elsewhere" with scenarios {
  with_tool(() => {
    write_file("dump", dump([
      "1|ann|FAILED|2027-01-04T01:00:00|2027-01-04T02:00:00|n[1-3]",
      "1.0||FAILED|2027-01-04T01:00:00|2027-01-04T02:00:00|n3",
      "2|bob|FAILED|2027-01-04T02:00:00|2027-01-04T03:00:00|n3",
      "3|cat|FAILED|2027-01-04T03:00:00|2027-01-04T04:00:00|n[1,3]",
      "4|dan|FAILED|2027-01-04T07:00:00|2027-01-04T08:00:00|n[3-4]",
      "5|eve|TIMEOUT|2027-01-04T04:00:00|2027-01-04T05:00:00|n1",
    ]))
    write_file("log", log([
      "repair|2027-01-04T05:00:00|2027-01-04T06:00:00|n1",
      "outage|2027-01-04T07:30:00|Unknown|n4",
    ]))
    expected = """
      RANK  SCORE  EVIDENCE  USERS  FAILED  COMPLETED  LAST-FAILURE         NODES
         1   2.00  weak          2       2          0  2027-01-04T03:00:00  n3
      """
    told = "sifter: set aside 2 attempts\n"
    expect run_command("suspects --events log dump")
      == CommandResult { ..printed(expected), stderr: told }
    expect run_command("suspects --list --events log dump")
      == CommandResult { ..printed("n3"), stderr: told }
  })
}

test "a command that ranks only mentions the log if it set something aside" with scenarios {
  with_tool(() => {
    command = "{each("suspects", "repairs", "report")} --events log"
    write_file("log", log(["outage|500|600|*"]))
    expect run_command(command, input: crashes).stderr == ""
    write_file("log", log(["outage|0|1|gpu9"]))
    expect run_command(command, input: crashes).stderr == "sifter: set aside 1 attempt\n"
  })
}

test "report forgets what came before a repair, and ends with the repairs" with scenarios {
  with_tool(() => {
    write_file("dump", dump([
      "1|ann|FAILED|2027-01-04T01:00:00|2027-01-04T02:00:00|n[1-2]",
      "2|bob|FAILED|2027-01-04T02:00:00|2027-01-04T03:00:00|n[1-2]",
      "3|cat|FAILED|2027-01-04T03:00:00|2027-01-04T04:00:00|n1",
      "4|dan|COMPLETED|2027-01-04T05:59:59|2027-01-04T07:00:00|n1",
      "5|ann|COMPLETED|2027-01-04T06:00:00|2027-01-04T08:00:00|n1",
    ]))
    write_file(
      "log",
      """
        NodeList|Note|Event|Start|End
        n1|new memory|repair|2027-01-04T05:00:00|2027-01-04T06:00:00

        """,
    )
    expected = """
      Usage
      USER     JOBS  ATTEMPTS  FAILED  NODE-HOURS  FAILED-HOURS
      ann         2         2       1        4.00          2.00
      bob         1         1       1        2.00          2.00
      dan         1         1       0        1.00          0.00
      cat         1         1       1        1.00          1.00
      (total)     5         5       3        8.00          5.00

      Suspects
      No suspect nodes.

      Repairs
      REPAIRS  LAST-REPAIR          FAILED  COMPLETED  RESULT  NODES
            1  2027-01-04T06:00:00       0          1  passed  n1
      """
    expect run_command("report --events log dump")
      == CommandResult { ..printed(expected), stderr: "sifter: set aside 4 attempts\n" }
  })
}

test "report sets aside what an outage met" with scenarios {
  with_tool(() => {
    write_file("dump", dump([
      "1|ann|FAILED|2027-01-04T01:00:00|2027-01-04T01:59:59|n1",
      "2|bob|FAILED|2027-01-04T01:00:00|2027-01-04T02:00:00|n1",
      "3|cat|FAILED|2027-01-04T03:59:59|2027-01-04T05:00:00|n1",
      "4|dan|FAILED|2027-01-04T04:00:00|2027-01-04T04:30:00|n1",
      "5|eve|COMPLETED|2027-01-04T01:00:00|2027-01-04T06:00:00|n1",
      "6|ann|FAILED|2027-01-04T02:00:00|2027-01-04T03:00:00|n2",
      "7|bob|FAILED|2027-01-04T03:00:00|2027-01-04T04:00:00|n2",
    ]))
    write_file("log", log(["outage|2027-01-04T02:00:00|2027-01-04T04:00:00|*"]))
    expected = """
      Usage
      USER     JOBS  ATTEMPTS  FAILED  NODE-HOURS  FAILED-HOURS
      eve         1         1       0        5.00          0.00
      bob         2         2       2        2.00          2.00
      ann         2         2       2        2.00          2.00
      cat         1         1       1        1.00          1.00
      dan         1         1       1        0.50          0.50
      (total)     7         7       6       10.50          5.50

      Suspects
      RANK  SCORE  EVIDENCE  USERS  FAILED  COMPLETED  LAST-FAILURE         NODES
         1   2.00  weak          2       2          0  2027-01-04T04:30:00  n1

      Repairs
      No repairs.
      """
    expect run_command("report --events log dump")
      == CommandResult { ..printed(expected), stderr: "sifter: set aside 5 attempts\n" }
  })
}
