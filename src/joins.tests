// Cuts dumps and logs at every byte, and joins them to others, as `cat` would.
import server/scenarios { CommandResult, run_command, write_file }
import ./commands/harness { refused, with_tool }
import ./samples { dump, header, log, log_header }

// A whole file with these columns, and two records.
fn file_of(headings: Str, first_id: Int) -> Text {
  var text = "{headings}\n"
  for id in first_id..first_id + 2 {
    fields = headings.split('|').map(heading => match heading {
      "JobID" | "JobIDRaw" => "{id}"
      "Event" => "repair"
      "User" => "ann"
      "State" => "FAILED"
      "Start" => "{id}0"
      "End" => "99"
      "NodeList" => "n{id}"
      "" => ""
      else => "Big run"
    })

    text.add("{fields.join("|")}\n")
  }

  text
}

const dump_headers: List<Text> = [
  "JobID|User|State|Start|End|NodeList",
  "JobID|NodeList|State|Start|End|User|",
  "JobName|JobID|User|State|Start|End|NodeList",
  "Account|JobName|User|JobIDRaw|State|NodeList|Start|End",
  "User|State|NodeList|JobID|Start|End",
  "JobID|User|State|Start|End|NodeList|Account|Partition|QOS|Cluster|JobName",
]

const log_headers: List<Text> = [
  "Event|Start|End|NodeList|Note",
  "Note|Event|Start|End|NodeList",
  "NodeList|Note|End|Start|Event",
]

const dump_command = "jobs --skip-bad a"
const log_command = "repairs --skip-bad --events a ran"

// The log's commands read the dump `ran`.
fn with_dump(scene: fn()) {
  with_tool(() => {
    write_file("ran", file_of(dump_headers[0], 1))
    scene()
  })
}

fn expect_stop_at(line_number: Int, command: Str, text: Str) {
  write_file("a", text)
  ran = run_command(command)
  expect (ran.exit_code, ran.stdout, ran.stderr.lines().size) == (1, "", 1)
  expect ran.stderr.starts_with("sifter: a:{line_number}: ")
}

fn expect_each_cut_to_stop(command: Str, first_header: Str, next: Str) {
  whole = file_of(first_header, 1)
  start = whole.size - whole.lines()[2].size
  for size in start..whole.size { expect_stop_at(3, command, whole[..size] + next) }
}

test "wherever a dump's record is cut, a header that follows stops the run" with scenarios {
  with_tool(() => {
    next = each(dump_headers + ["JobID|Account|State|Start|End|NodeList"])
    expect_each_cut_to_stop(dump_command, each(dump_headers), file_of(next, 3))
  })
}

test "wherever a log's event is cut, a header that follows stops the run" with scenarios {
  with_dump(() => {
    next = each(log_headers + ["Event|Start|NodeList"])
    expect_each_cut_to_stop(log_command, each(log_headers), file_of(next, 3))
  })
}

test "a header that's cut after its first column, and runs into another, stops the run"
    with scenarios {
  with_tool(() => {
    (first, next) = (each(dump_headers), file_of(each(dump_headers), 3))
    for size in first.cut('|').0.size + 1..=first.size {
      expect_stop_at(1, dump_command, first[..size] + next)
    }
  })
}

test "blank lines, CR LF and a byte-order mark don't hide a join" with scenarios {
  with_tool(() => {
    headings = dump_headers[2]
    next = each("", "\u{feff}") + file_of(headings, 3).replace("\n", each("\r\n", "\n\n \n"))
    expect_each_cut_to_stop(dump_command, headings, next)
  })
}

fn expect_joined_as_apart(command: Str, apart: Str, first: Str, next: Str) {
  write_file("b", file_of(first, 1))
  write_file("c", file_of(next, 3))
  write_file("a", file_of(first, 1) + file_of(next, 3))
  expect run_command(command) == CommandResult { ..run_command(apart), exit_code: 0 }
}

// Several of these end in another heading, or put a column in front of another header.
test "whole dumps read the same joined or apart" with scenarios {
  with_tool(() => {
    leads: List<Text> = [
      "", "JobName|", "Name|", "Comment|", "AdminComment|", "ExitCode|", "DerivedExitCode|",
      "site|JobName|", "ArrayJobID|", "Backend|", "JobID|",
    ]
    (first, next) = (each(leads) + dump_headers[0], each(leads) + dump_headers[0])
    expect_joined_as_apart(dump_command, "jobs b c", first, next)
  })
}

test "whole logs read the same joined or apart" with scenarios {
  with_dump(() => {
    headers = log_headers + ["Who|{log_headers[1]}", "Footnote|Event|Start|End|NodeList"]
    apart = "repairs --events b --events c ran"
    expect_joined_as_apart(log_command, apart, each(headers), each(headers))
    expect_joined_as_apart(log_command, apart, log_headers[0], "Long{log_headers[1]}")
  })
}

test "a heading is no join if no line before it could begin that way" with scenarios {
  with_tool(() => {
    expect_joined_as_apart(dump_command, "jobs b c", dump_headers[5], "Old{dump_headers[2]}")
    expect_joined_as_apart(dump_command, "jobs b c", dump_headers[2], "\u{feff}{dump_headers[2]}")
  })
}

test "a heading of your own stops the run if it could be a cut line and a heading" with scenarios {
  with_dump(() => {
    (job_name, note) = (dump_headers[2], log_headers[1])
    expect_stop_at(4, dump_command, file_of(job_name, 1) + file_of("Old{job_name}", 3))
    expect_stop_at(4, log_command, file_of(note, 1) + file_of("Repair{note}", 3))
  })
}

test "a record whose words are headings is read, and a bad line can be skipped" with scenarios {
  with_tool(() => {
    headings = "JobName|JobID|State|Start|End|User|NodeList|Account|Comment"
    lines = [
      "a|1|FAILED|5", "2|FAILED|5|9|user", "JobID|3|FAILED|5|9|user|end|start|State",
      "4|FAILED|5|9|ann|n1|a|b",
    ]
    write_file("a", "{headings}\n{lines.join("\n")}\n")
    ran = run_command(dump_command)
    expect ran.stdout.lines().size == 2 and ran.stdout.ends_with(" end\n")
    expect (ran.exit_code, ran.stderr.count("expected 9 fields")) == (1, 3)
  })
}

const join_complaint = "a line that's cut short runs into a header"

test "a cut line that runs into a header with other columns stops the run" with scenarios {
  with_tool(() => {
    cut = dump(["1|ann|FAILED|100|150|n1"]) + "2|ann|FAI"
    write_file("joined", "{cut}JobID|NodeList|State|Start|End|User\n3|n1|FAILED|200|250|bob\n")
    expect run_command("jobs --skip-bad joined") == refused("joined:3: {join_complaint}")
  })
}

test "a line that's cut inside a job's name, and joined to a header, stops the run" with scenarios {
  with_tool(() => {
    cut = "JobName|{header}\nrelax|1|ann|FAILED|100|150|n1\nrel"
    write_file("joined", "{cut}JobName|{header}\nanneal|3|bob|FAILED|200|250|n1\n")
    expect run_command("usage joined") == refused("joined:3: {join_complaint}")
  })
}

test "a log's cut line that runs into a header stops the run" with scenarios {
  with_tool(() => {
    cut = "Note|{log_header}\nfans|repair|5|9|n01\n{each("new mem", "new memory|repair|5")}"
    write_file("log", "{cut}Note|{log_header}\npower|outage|5|9|n02\n")
    expect run_command("repairs --skip-bad --events log monday")
      == refused("log:3: {join_complaint}")
  })
}

test "a log that's cut inside a time, and joined to the next, stops the run" with scenarios {
  with_tool(() => {
    cut = log(["repair|2027-01-04T01:00:00|2027-01-04T02:00:00|n1"]) + "repair|2027-01-04T0"
    write_file("log", cut + log(["outage|2027-01-04T05:00:00|2027-01-04T06:00:00|*"]))
    write_file("dump", dump(["1|ann|COMPLETED|2027-01-04T03:00:00|2027-01-04T04:00:00|n1"]))
    expect run_command("repairs --skip-bad --events log dump") == refused("log:3: {join_complaint}")
  })
}
