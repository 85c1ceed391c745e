// How the commands read a dump, and what they say of one that's damaged.
import server/scenarios { CommandResult, run_command, write_file }
import ../samples { dump, header }
import ./harness { monday, printed, refused, with_tool }

test "a file has to exist, and to have a header" with scenarios {
  with_tool(() => {
    expect run_command("jobs x")
      == CommandResult { exit_code: 2, stderr: "sifter: \"x\": no such file or folder\n" }
    expect run_command("jobs", input: "") == refused("-: it's empty")
    expect run_command("jobs --skip-bad", input: "1|ann|FAILED|5|9|n1\n")
      == refused("-:1: expected a header with JobID, User, State, Start, End and NodeList")
    expect run_command("jobs", input: header).exit_code == 0
  })
}

test "a header needs no newline, and may follow a byte-order mark" with scenarios {
  with_tool(() => {
    records = dump(["1|ann|FAILED|5|9|n1"])
    expect run_command("jobs", input: each("{records}{header}", "\u{feff}{records}"))
      == CommandResult { stdout: run_command("jobs", input: records).stdout }
  })
}

test "a run counts once in joined dumps that begin with Comment and AdminComment" with scenarios {
  with_tool(() => {
    input = """
      Comment|JobID|User|State|Start|End|NodeList
      first try|1|ann|RUNNING|2027-01-04T01:00:00|Unknown|n[1-2]
      AdminComment|NodeList|End|Start|State|User|JobID
      |n2,n1|2027-01-04T03:00:00|2027-01-04T01:00:00|FAILED|ann|1
      moved|n3|2027-01-04T02:30:00|2027-01-04T02:00:00|COMPLETED|bob|2

      """
    expected = """
      USER     JOBS  ATTEMPTS  FAILED  NODE-HOURS  FAILED-HOURS
      ann         1         1       1        4.00          4.00
      bob         1         1       0        0.50          0.00
      (total)     2         2       1        4.50          4.00
      """
    expect run_command("usage", input: input) == printed(expected)
  })
}

test "a later header with Account in place of User stops the run" with scenarios {
  with_tool(() => {
    input = dump([
      "1|ann|COMPLETED|2027-01-04T01:00:00|2027-01-04T02:00:00|n1",
      "JobID|Account|State|Start|End|NodeList",
      "2|physics|FAILED|2027-01-04T01:00:00|2027-01-04T02:00:00|n2",
    ])
    expect run_command(each("usage --skip-bad", "usage"), input: input)
      == refused("-:3: expected a header with JobID, User, State, Start, End and NodeList")
  })
}

table Heading | text: Str  | value: Str {
  id          | "JobID"    | "2"
  raw_id      | "jobidraw" | "2"
  user        | "User"     | "bob"
  state       | "STATE"    | "FAILED"
  start       | "Start"    | "5"
  end         | "End"      | "9"
  nodes       | "NodeList" | "n2"
  account     | "Account"  | "physics"
}

test "a record is read by its own header, or nothing is printed" with scenarios {
  with_tool(() => {
    first = "1|ann|FAILED|5|9|n1"
    both = run_command("jobs", input: dump([first, "2|bob|FAILED|5|9|n2"]))

    // Every choice of headings but none at all, or Account alone, which make no header.
    for mask in 1..256 {
      headings = Heading.all.filter(heading => ((mask >> Int(heading)) & 1) == 1)
      if headings == [:account] { continue }
      is_whole = (headings.has(:id) or headings.has(:raw_id))
        and [Heading.user, :state, :start, :end, :nodes].all(needed => headings.has(needed))
      later = headings.map(heading => heading.text).join("|")
      record = headings.map(heading => heading.value).join("|")
      expect run_command("jobs --skip-bad", input: dump([first, later, record]))
        == if is_whole {
          both
        } else {
          refused("-:3: expected a header with JobID, User, State, Start, End and NodeList")
        }
    }
  })
}

test "a bad line stops the run, unless it may be skipped" with scenarios {
  with_tool(() => {
    damaged = "{monday}8|bob|FAILED|9|5|n1\n"
    complaint = refused("-:4: it ends before it starts")
    expect run_command("jobs", input: damaged) == complaint
    expect run_command("jobs --skip-bad", input: damaged)
      == CommandResult { ..complaint, stdout: run_command("jobs monday").stdout }
  })
}

test "a job that completed with no start is reported" with scenarios {
  with_tool(() => {
    input = dump([
      "1|ann|CANCELLED by 0|None|2027-01-04T02:00:00|n1",
      "2|bob|FAILED|None|2027-01-04T02:00:00|None assigned",
      "3|cat|COMPLETED|Unknown|2027-01-04T02:00:00|n1",
      "4|dan|COMPLETED|2027-01-04T01:00:00|2027-01-04T02:00:00|n2",
    ])
    expected = """
      USER     JOBS  ATTEMPTS  FAILED  NODE-HOURS  FAILED-HOURS
      dan         1         1       0        1.00          0.00
      (total)     1         1       0        1.00          0.00
      """
    complaint = refused("-:4: it's COMPLETED, but has no start")
    expect run_command("usage", input: input) == complaint
    expect run_command("usage --skip-bad", input: input)
      == CommandResult { ..complaint, stdout: "{expected}\n" }
  })
}

table Line | text: Str                  | reason: Str? {
  good     | "1|ann|FAILED|5|9|n1"      | none
  blank    | " "                        | none
  pending  | "2|bob|PENDING|None|None|" | none
  short    | "3|cat|FAILED|5"           | "expected 6 fields, but found 4"
  bad_step | "1.0||FAILED|9|5|n1"       | "it ends before it starts"
}

type Lines = List<Line> where it.size <= 4

fn dump_of(lines: [Line]) -> Text { dump(lines.map(line => line.text)) }

fn complaints(file: Str, lines: [Line]) -> List<Text> {
  var found = List<Text>()
  for at, line in lines {
    if line.reason is some(reason) { found.push("sifter: {file}:{at + 2}: {reason}\n") }
  }

  found
}

test "every command reports each bad line" (first: Lines, second: Lines) with scenarios {
  with_tool(() => {
    write_file("a", dump_of(first))
    write_file("b", dump_of(second))
    good = dump_of((first + second).filter(line => line.reason is none))
    told = complaints("a", first) + complaints("b", second)
    for command in ["report", "suspects", "usage", "usage --by node", "timeline", "jobs"] {
      stdout = run_command(command, input: good).stdout
      expect run_command("{command} --skip-bad a b")
        == CommandResult { exit_code: Int(not told.is_empty()), stdout, stderr: told.join("") }
      if told.first() is some(stderr) {
        expect run_command("{command} a b") == CommandResult { exit_code: 1, stderr }
      }
    }
  })
}

test "a dump that stops inside a node's name invents no node" with scenarios {
  with_tool(() => {
    whole = dump([
      "1|ann|COMPLETED|2027-01-04T01:00:00|2027-01-04T02:00:00|cn0122",
      "2|bob|FAILED|2027-01-04T01:00:00|2027-01-04T03:00:00|cn0123",
    ])
    write_file("whole", whole)
    write_file("cut", whole.trim_suffix("23\n"))
    expected = """
      JOB  ATTEMPT  USER  STATE      START                END                  NODES
      1          1  ann   COMPLETED  2027-01-04T01:00:00  2027-01-04T02:00:00  cn0122
      2          1  bob   FAILED     2027-01-04T01:00:00  2027-01-04T03:00:00  cn0123
      """
    complaint = refused("cut:3: it has no newline, so the dump may be cut short")
    expect run_command("jobs cut whole") == complaint
    expect run_command("jobs --skip-bad cut whole")
      == CommandResult { ..complaint, stdout: "{expected}\n" }
  })
}

test "wherever a dump is cut, only its whole lines are used, and I'm told" with scenarios {
  with_tool(() => {
    whole = dump([
      "12|ann|FAILED|5|90|n[10-11],n12", " ", "12.0||FAILED|5|90|n10", "3|bob|PENDING|None|None|",
    ]).replace("\n", each("\n", "\r\n"))
    for size in header.size + 2..=whole.size {
      (lines, some(rest)) = whole[..size].cut_last('\n') else panic("the header is whole")
      stdout = run_command("jobs", input: "{lines}\n").stdout
      complaint =
        refused("-:{lines.count("\n") + 2}: it has no newline, so the dump may be cut short")
      expected = if rest.is_blank() { CommandResult {} } else { complaint }
      expect run_command("jobs --skip-bad", input: whole[..size])
        == CommandResult { ..expected, stdout }
    }
  })
}
