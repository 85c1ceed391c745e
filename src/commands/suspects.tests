// What `suspects` and `report` print, with no log.
import server/scenarios { CommandResult, run_command }
import ../samples { dump, header }
import ./harness { crashes, printed, with_tool }

test "suspects are ranked, and written as node lists" with scenarios {
  with_tool(() => {
    expected = """
      RANK  SCORE  EVIDENCE  USERS  FAILED  COMPLETED  LAST-FAILURE         NODES
         1   3.00  strong        3       3          0  1970-01-01T00:03:00  gpu9
         2   0.70  weak          2       2          1  1970-01-01T00:01:39  n[007-008]
      """
    expect run_command("suspects", input: crashes) == printed(expected)
    expect run_command("suspects --list", input: crashes) == printed("gpu9,n[007-008]")
    expect run_command("suspects --list --weak 0", input: crashes) == printed("gpu9")
    expect run_command("suspects monday") == printed("No suspect nodes.")
    expect run_command("suspects --list monday") == CommandResult {}
    expect run_command("suspects --weak=-1 monday").exit_code == 2
  })
}

test "a suspect's row counts attempts, and has its latest failure" with scenarios {
  with_tool(() => {
    lines = [
      "1|ann|FAILED|2027-01-04T01:00:00|2027-01-04T09:00:00|n1",
      "2|ann|FAILED|2027-01-04T02:00:00|2027-01-04T03:00:00|n1",
      "3|bob|FAILED|2027-01-04T03:00:00|2027-01-04T04:00:00|n1",
      "4|cat|COMPLETED|2027-01-04T04:00:00|2027-01-04T05:00:00|n1",
      "5|cat|COMPLETED|2027-01-04T05:00:00|2027-01-04T10:00:00|n1",
    ]
    alone = """
      RANK  SCORE  EVIDENCE  USERS  FAILED  COMPLETED  LAST-FAILURE         NODES
         1   2.00  weak          2       3          2  2027-01-04T09:00:00  n1
      """
    expect run_command("suspects", input: dump(lines)) == printed(alone)

    // n2 is found first, so the two attempts that n1 shared with it don't count for n1.
    others = [
      "6|dan|FAILED|2027-01-04T11:00:00|2027-01-04T12:00:00|n[1-2]",
      "7|eve|FAILED|2027-01-04T01:00:00|2027-01-04T02:00:00|n2",
      "8|fay|FAILED|2027-01-04T02:00:00|2027-01-04T03:00:00|n2",
      "9|gus|FAILED|2027-01-04T03:00:00|2027-01-04T04:00:00|n2",
      "10|hal|COMPLETED|2027-01-04T04:00:00|2027-01-04T05:00:00|n[1-2]",
    ]
    second = """
      RANK  SCORE  EVIDENCE  USERS  FAILED  COMPLETED  LAST-FAILURE         NODES
         1   2.85  weak          4       4          1  2027-01-04T12:00:00  n2
         2   2.00  weak          2       3          2  2027-01-04T09:00:00  n1
      """
    expect run_command("suspects", input: dump(lines) + dump(others)) == printed(second)
  })
}

// A whole dump with a job for each user, state and node list. They run one after another.
fn dump_of_jobs(jobs: [Text]) -> Text {
  var lines = List<Text>()
  for at, job in jobs {
    [user, state, list] = job.words().list() else panic("a job has three words")
    lines.push("{at + 1}|{user}|{state}|{at * 100 + 100}|{at * 100 + 150}|{list}")
  }

  dump(lines)
}

test "a score of exactly 3 is strong" with scenarios {
  with_tool(() => {
    jobs: List<Text> = [
      "ann FAILED n1", "bob FAILED n1",
      "cat FAILED n1", "cat FAILED n1", "cat COMPLETED n1",
      "dan FAILED n1", "dan COMPLETED n1", "dan COMPLETED n1",
    ]
    expected = """
      RANK  SCORE  EVIDENCE  USERS  FAILED  COMPLETED  LAST-FAILURE         NODES
         1   3.00  strong        4       5          3  1970-01-01T00:10:50  n1
      """
    expect run_command("suspects", input: dump_of_jobs(jobs)) == printed(expected)
    expect run_command("suspects --list --weak 0", input: dump_of_jobs(jobs)) == printed("n1")
    expect run_command("suspects", input: dump_of_jobs(jobs[2..])).stdout.contains(" 1.00  weak ")
  })
}

test "votes that add up to exactly zero make no suspect" with scenarios {
  with_tool(() => {
    input = dump_of_jobs([
      "ann FAILED n1", "ann FAILED n2", "ann COMPLETED n1", "ann COMPLETED n2",
      "bob FAILED n1", "bob FAILED n3", "bob COMPLETED n1", "bob COMPLETED n3",
      "cat FAILED n4", "cat COMPLETED n1", "cat COMPLETED n4",
    ])
    expect run_command("suspects", input: input) == printed("No suspect nodes.")
  })
}

fn drained(jobs: [Text]) -> CommandResult {
  run_command("suspects --list --weak 0", input: dump_of_jobs(jobs))
}

test "two nodes that kill every job are both drained" with scenarios {
  with_tool(() => {
    completed = List.filled_by(120, at => "u{at / 10} COMPLETED n{at % 20}")
    killed = List.filled_by(480, at => "u{at / 40} FAILED bad{at % 2}")
    expect drained(completed + killed) == printed("bad[0-1]")
  })
}

test "three nodes that completed jobs before they broke are all drained" with scenarios {
  with_tool(() => {
    before = List.filled_by(240, at => {
      (user, node) = (at / 20, at % 20)
      "u{user} {if node == user + 3 { "FAILED" } else { "COMPLETED" }} n{node}"
    })

    killed = List.filled_by(540, at => "u{at / 3 % 12} FAILED n{at % 3}")
    expect drained(before + killed) == printed("n[0-2]")
  })
}

// 200 users run one job each on four nodes. One in ten fails, except on n3.
fn class_jobs(tenths_failing_on_n3: Int) -> List<Text> {
  List.filled_by(200, user => {
    has_failed = user % 10 < if user < 150 { 1 } else { tenths_failing_on_n3 }
    "u{user} {if has_failed { "FAILED" } else { "COMPLETED" }} n{user / 50}"
  })
}

test "if each user has one job, only a node that stands out is drained" with scenarios {
  with_tool(() => {
    expect drained(class_jobs(1)) == CommandResult {}
    expect drained(class_jobs(6)) == printed("n3")
  })
}

test "where others fail too, three users who fail their only jobs are weak evidence"
    with scenarios {
  with_tool(() => {
    input = dump([
      "1|u0|FAILED|2027-01-04T01:00:00|2027-01-04T02:00:00|n1",
      "2|u1|FAILED|2027-01-04T02:00:00|2027-01-04T03:00:00|n1",
      "3|u2|FAILED|2027-01-04T03:00:00|2027-01-04T04:00:00|n1",
      "4|u3|FAILED|2027-01-04T05:00:00|2027-01-04T06:00:00|n2",
      "5|u4|FAILED|2027-01-04T05:00:00|2027-01-04T06:00:00|n2",
      "6|u5|COMPLETED|2027-01-04T05:00:00|2027-01-04T06:00:00|n2",
      "7|u6|COMPLETED|2027-01-04T05:00:00|2027-01-04T06:00:00|n2",
      "8|u7|COMPLETED|2027-01-04T05:00:00|2027-01-04T06:00:00|n2",
      "9|u8|COMPLETED|2027-01-04T05:00:00|2027-01-04T06:00:00|n2",
      "10|u9|COMPLETED|2027-01-04T05:00:00|2027-01-04T06:00:00|n2",
      "11|u10|COMPLETED|2027-01-04T05:00:00|2027-01-04T06:00:00|n2",
      "12|u11|COMPLETED|2027-01-04T05:00:00|2027-01-04T06:00:00|n2",
      "13|u12|COMPLETED|2027-01-04T05:00:00|2027-01-04T06:00:00|n2",
      "14|u13|COMPLETED|2027-01-04T05:00:00|2027-01-04T06:00:00|n2",
      "15|u14|COMPLETED|2027-01-04T05:00:00|2027-01-04T06:00:00|n2",
    ])
    expected = """
      RANK  SCORE  EVIDENCE  USERS  FAILED  COMPLETED  LAST-FAILURE         NODES
         1   1.76  weak          3       3          0  2027-01-04T04:00:00  n1
      """
    expect run_command("suspects", input: input) == printed(expected)
  })
}

test "report has the usage and the suspects" with scenarios {
  with_tool(() => {
    input = each(crashes, header)
    totals = run_command("usage", input: input).stdout
    ranking = run_command("suspects", input: input).stdout
    expect run_command("report", input: input)
      == CommandResult { stdout: "Usage\n{totals}\nSuspects\n{ranking}" }
  })
}
