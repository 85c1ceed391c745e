// What `repairs` prints, and where a relapsed node is named.
import server/scenarios { CommandResult, run_command, write_file }
import ../samples { dump, log }
import ./harness { printed, with_tool }

test "repairs gives each repaired node a result" with scenarios {
  with_tool(() => {
    write_file("dump", dump([
      "1|ann|FAILED|2027-01-04T00:00:00|2027-01-04T01:00:00|n[1-8]",
      "2|bob|FAILED|2027-01-04T06:00:00|2027-01-04T07:00:00|n1",
      "3|cat|FAILED|2027-01-04T07:00:00|2027-01-04T08:00:00|n1",
      "4|dan|FAILED|2027-01-04T08:00:00|2027-01-04T09:00:00|n1",
      "5|eve|FAILED|2027-01-04T06:00:00|2027-01-04T07:00:00|n2",
      "6|fay|FAILED|2027-01-04T07:00:00|2027-01-04T08:00:00|n2",
      "7|gus|COMPLETED|2027-01-04T06:00:00|2027-01-04T07:00:00|n[3,5]",
      "8|hal|FAILED|2027-01-04T06:00:00|2027-01-04T07:00:00|n4",
      "9|hal|COMPLETED|2027-01-04T07:00:00|2027-01-04T08:00:00|n4",
      "10|ida|COMPLETED|2027-01-04T06:00:00|2027-01-04T07:00:00|n6",
    ]))
    write_file("log", log([
      "repair|2027-01-04T02:00:00|2027-01-04T03:00:00|n[1-5]",
      "repair|2027-01-04T02:00:00|Unknown|n[1-6]",
      "repair|2027-01-04T04:00:00|2027-01-04T05:00:00|n1",
      "repair|2027-01-04T04:00:00|2027-01-04T04:30:00|n1",
      "repair|2027-01-04T02:00:00|2027-01-04T03:00:00|n[7,10]",
    ]))
    expected = """
      REPAIRS  LAST-REPAIR          FAILED  COMPLETED  RESULT    NODES
            2  2027-01-04T05:00:00       3          0  strong    n1
            1  2027-01-04T03:00:00       2          0  weak      n2
            1  2027-01-04T03:00:00       0          1  passed    n[3,5]
            1  2027-01-04T03:00:00       1          1  unproven  n4
            1  Unknown                   0          0  open      n6
            1  2027-01-04T03:00:00       0          0  unproven  n[7,10]
      """
    told = "sifter: nothing ran on n10\nsifter: set aside 2 attempts\n"
    expect run_command("repairs --events log dump")
      == CommandResult { ..printed(expected), stderr: told }
    expect run_command("repairs --weak 0 --events log dump")
      == CommandResult { ..printed(expected.replace("weak    ", "unproven")), stderr: told }
  })
}

test "a repaired node keeps the attempts that it shared with a suspect" with scenarios {
  with_tool(() => {
    write_file("log", log(["repair|0|0|z1,n9,n1,a1", "repair|0|1|n09"]))
    lines = [
      "1|ann|FAILED|5|9|n[1-2]", "2|bob|FAILED|5|9|n[1-2]", "3|cat|FAILED|5|9|n2",
      "4|dan|COMPLETED|5|9|n[1-2]", "5|eve|COMPLETED|5|9|z1",
    ]
    expected = """
      REPAIRS  LAST-REPAIR          FAILED  COMPLETED  RESULT    NODES
            1  1970-01-01T00:00:00       0          0  unproven  a1,n9
            1  1970-01-01T00:00:00       2          1  unproven  n1
            1  1970-01-01T00:00:01       0          0  unproven  n09
            1  1970-01-01T00:00:00       0          1  passed    z1
      """
    expect run_command("suspects --list --events log", input: dump(lines)).stdout == "n2\n"
    expect run_command("repairs --events log", input: dump(lines))
      == CommandResult { ..printed(expected), stderr: "sifter: nothing ran on a1,n[9,09]\n" }
  })
}

// Each node but n1 lacks one thing for a relapse.
fn write_five_repairs() {
  write_file("dump", dump([
    "1|ann|FAILED|2027-01-04T03:00:00|2027-01-04T04:00:00|n1",
    "2|bob|FAILED|2027-01-04T04:00:00|2027-01-04T05:00:00|n1",
    "3|ann|NODE_FAIL|2027-01-04T05:00:00|2027-01-04T06:00:00|n1",
    "4|cat|FAILED|2027-01-04T03:00:00|2027-01-04T04:00:00|n2",
    "5|dan|FAILED|2027-01-04T04:00:00|2027-01-04T05:00:00|n2",
    "6|eve|FAILED|2027-01-04T03:00:00|2027-01-04T04:00:00|n3",
    "7|fay|FAILED|2027-01-04T04:00:00|2027-01-04T05:00:00|n3",
    "8|eve|FAILED|2027-01-04T05:00:00|2027-01-04T06:00:00|n3",
    "9|fay|COMPLETED|2027-01-04T06:00:00|2027-01-04T07:00:00|n3",
    "10|gus|FAILED|2027-01-04T03:00:00|2027-01-04T04:00:00|n4",
    "11|hal|FAILED|2027-01-04T04:00:00|2027-01-04T05:00:00|n4",
    "12|ida|FAILED|2027-01-04T05:00:00|2027-01-04T06:00:00|n4",
    "13|jon|FAILED|2027-01-04T03:00:00|2027-01-04T04:00:00|n5",
    "14|kim|FAILED|2027-01-04T04:00:00|2027-01-04T05:00:00|n5",
    "15|jon|FAILED|2027-01-04T05:00:00|2027-01-04T06:00:00|n5",
  ]))
  write_file("log", log([
    "repair|2027-01-04T01:00:00|2027-01-04T02:00:00|n[1-5]",
    "repair|2027-01-04T07:00:00|Unknown|n5",
  ]))
}

test "a node has relapsed after three failures and no success" with scenarios {
  with_tool(() => {
    write_five_repairs()
    expected = """
      REPAIRS  LAST-REPAIR          FAILED  COMPLETED  RESULT    NODES
            1  2027-01-04T02:00:00       3          0  relapsed  n1
            1  2027-01-04T02:00:00       2          0  weak      n2
            1  2027-01-04T02:00:00       3          1  weak      n3
            1  2027-01-04T02:00:00       3          0  strong    n4
            2  Unknown                   0          0  open      n5
      """
    expect run_command("repairs --events log dump")
      == CommandResult { ..printed(expected), stderr: "sifter: set aside 3 attempts\n" }
  })
}

// One failure doesn't count on n1, and one on n3. Nor does n2's success. n5 had no repair.
fn write_near_misses() {
  write_file("dump", dump([
    "1|ann|FAILED|2027-01-04T01:59:59|2027-01-04T03:00:00|n1",
    "2|bob|FAILED|2027-01-04T03:00:00|2027-01-04T04:00:00|n1",
    "3|cat|FAILED|2027-01-04T04:00:00|2027-01-04T05:00:00|n1",
    "4|dan|FAILED|2027-01-04T02:00:00|2027-01-04T03:00:00|n2",
    "5|eve|FAILED|2027-01-04T03:00:00|2027-01-04T04:00:00|n2",
    "6|dan|FAILED|2027-01-04T04:00:00|2027-01-04T05:00:00|n2",
    "7|eve|COMPLETED|2027-01-04T06:00:00|2027-01-04T07:00:00|n2",
    "8|fay|FAILED|2027-01-04T03:00:00|2027-01-04T04:00:00|n3",
    "9|gus|FAILED|2027-01-04T04:00:00|2027-01-04T05:00:00|n3",
    "10|hal|FAILED|2027-01-04T05:00:00|2027-01-04T06:00:00|n[3-4]",
    "10.0||FAILED|2027-01-04T05:00:00|2027-01-04T06:00:00|n4",
    "11|ida|FAILED|2027-01-04T03:00:00|2027-01-04T04:00:00|n5",
    "12|jon|FAILED|2027-01-04T04:00:00|2027-01-04T05:00:00|n5",
    "13|ida|FAILED|2027-01-04T05:00:00|2027-01-04T06:00:00|n5",
  ]))
  write_file("log", log([
    "repair|2027-01-04T01:00:00|2027-01-04T02:00:00|n[1-3]",
    "outage|2027-01-04T06:30:00|2027-01-04T08:00:00|n2",
    "outage|2027-01-04T01:00:00|2027-01-04T02:00:00|n5",
  ]))
}

test "a relapse goes by the attempts that count" with scenarios {
  with_tool(() => {
    write_near_misses()
    expected = """
      REPAIRS  LAST-REPAIR          FAILED  COMPLETED  RESULT    NODES
            1  2027-01-04T02:00:00       2          0  unproven  n[1,3]
            1  2027-01-04T02:00:00       3          0  relapsed  n2
      """
    expect run_command("repairs --weak 0 --events log dump")
      == CommandResult { ..printed(expected), stderr: "sifter: set aside 2 attempts\n" }
    expect run_command("suspects --list --weak 0 --events log dump")
      == CommandResult { ..printed("n2"), stderr: "sifter: set aside 2 attempts\n" }
  })
}

test "one user's failures are no relapse, until a second user's counts" with scenarios {
  with_tool(() => {
    ids = each(["1", "1", "1"], ["1", "2", "3"], ["1_1", "1_2", "1_3"])
    write_file("log", log(["repair|0|10|n1", "outage|90|95|n1"]))
    write_file("dump", dump([
      "{ids[0]}|ann|FAILED|20|21|n1",
      "{ids[1]}|ann|NODE_FAIL|30|31|n1",
      "{ids[2]}|ann|FAILED|40|41|n1",
    ]))

    // None of these is another user's failure that counts against n1.
    write_file(
      "more",
      dump(
        each(
          List<Str>(),
          ["{ids[0]}|1001|FAILED|20|21|n1"],
          ["4|bob|FAILED|9|50|n1"],
          ["4|bob|FAILED|80|90|n1"],
          ["4|bob|TIMEOUT|50|51|n1"],
          ["4|bob|FAILED|50|51|n[1-2]", "4.0||FAILED|50|51|n2"],
        )
      ),
    )
    expect run_command("repairs --events log dump more").stdout
      .ends_with(" 3          0  unproven  n1\n")
    expect run_command("suspects --events log dump more").stdout == "No suspect nodes.\n"
    expect run_command("suspects --list --events log dump more").stdout == ""

    write_file("more", dump(["4|bob|FAILED|{each(10, 25, 50)}|51|n1"]))
    expect run_command("repairs --events log dump more").stdout
      .ends_with(" 4          0  relapsed  n1\n")
    expect run_command("suspects --list --weak 0 --events log dump more").stdout == "n1\n"
  })
}

test "a relapsed node is listed with the suspects, and keeps its row" with scenarios {
  with_tool(() => {
    write_five_repairs()
    expected = """
      RANK  SCORE  EVIDENCE  USERS  FAILED  COMPLETED  LAST-FAILURE         NODES
         1   3.00  strong        3       3          0  2027-01-04T06:00:00  n4
         2   2.00  weak          2       3          0  2027-01-04T06:00:00  n1
         3   2.00  weak          2       2          0  2027-01-04T05:00:00  n2
         4   1.50  weak          2       3          1  2027-01-04T06:00:00  n3
      Relapsed: n1
      """
    told = "sifter: set aside 3 attempts\n"
    expect run_command("suspects --events log dump")
      == CommandResult { ..printed(expected), stderr: told }
    expect run_command("suspects --list --weak 0 --events log dump")
      == CommandResult { ..printed("n[1,4]"), stderr: told }

    // It still counts as a weak suspect, and is listed once.
    expect run_command("suspects --list --weak 1 --events log dump").stdout == "n[1,4]\n"
    expect run_command("suspects --list --weak 2 --events log dump").stdout == "n[1-2,4]\n"
  })
}

test "with no suspects, only the relapsed nodes are printed" with scenarios {
  with_tool(() => {
    write_file("dump", dump([
      "1|cat|COMPLETED|2027-01-04T00:00:00|2027-01-04T01:00:00|cn[009-010]",
      "2|ann|FAILED|2027-01-04T03:00:00|2027-01-04T04:00:00|cn[009-010]",
      "3|cat|TIMEOUT|2027-01-04T04:00:00|2027-01-04T05:00:00|cn[009-010]",
      "4|bob|FAILED|2027-01-04T05:00:00|2027-01-04T06:00:00|cn[009-010]",
      "5|cat|CANCELLED|2027-01-04T06:00:00|2027-01-04T07:00:00|cn009",
      "6|bob|BOOT_FAIL|2027-01-04T07:00:00|2027-01-04T08:00:00|cn[009-010]",
    ]))
    write_file("log", log(["repair|2027-01-04T01:00:00|2027-01-04T02:00:00|cn[009-010]"]))
    told = "sifter: set aside 1 attempt\n"
    expect run_command("suspects --weak 0 --events log dump")
      == CommandResult { ..printed("Relapsed: cn[009-010]"), stderr: told }

    expected = """
      Usage
      USER     JOBS  ATTEMPTS  FAILED  NODE-HOURS  FAILED-HOURS
      cat         3         3       0        5.00          0.00
      bob         2         2       2        4.00          4.00
      ann         1         1       1        2.00          2.00
      (total)     6         6       3       11.00          6.00

      Suspects
      RANK  SCORE  EVIDENCE  USERS  FAILED  COMPLETED  LAST-FAILURE         NODES
         1   0.56  weak          2       3          0  2027-01-04T08:00:00  cn[009-010]
      Relapsed: cn[009-010]

      Repairs
      REPAIRS  LAST-REPAIR          FAILED  COMPLETED  RESULT    NODES
            1  2027-01-04T02:00:00       3          0  relapsed  cn[009-010]
      """
    expect run_command("report --events log dump")
      == CommandResult { ..printed(expected), stderr: told }
  })
}

test "a suspect takes no failures away from a relapsed neighbor" with scenarios {
  with_tool(() => {
    write_file("dump", dump([
      "1|ann|FAILED|2027-01-04T03:00:00|2027-01-04T04:00:00|n1",
      "2|bob|FAILED|2027-01-04T04:00:00|2027-01-04T05:00:00|n1",
      "3|cat|FAILED|2027-01-04T05:00:00|2027-01-04T06:00:00|n1",
      "4|dan|FAILED|2027-01-04T06:00:00|2027-01-04T07:00:00|n1",
      "5|eve|FAILED|2027-01-04T07:00:00|2027-01-04T08:00:00|n[1-2]",
      "6|fay|FAILED|2027-01-04T08:00:00|2027-01-04T09:00:00|n[1-2]",
      "7|gus|FAILED|2027-01-04T09:00:00|2027-01-04T10:00:00|n2",
    ]))
    write_file("log", log(["repair|2027-01-04T01:00:00|2027-01-04T02:00:00|n2"]))
    expected = """
      RANK  SCORE  EVIDENCE  USERS  FAILED  COMPLETED  LAST-FAILURE         NODES
         1   3.53  strong        6       6          0  2027-01-04T09:00:00  n1
      Relapsed: n2
      """
    expect run_command("suspects --events log dump") == printed(expected)
  })
}
