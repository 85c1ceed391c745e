// Cuts dumps and logs at every byte, and joins them to others, as `cat` would.
import server/scenarios { CommandResult, run_command, write_file }
import ./main

// A whole file with these columns, and two records.
fn file_of(header: Str, first_id: Int) -> Text {
  var text = "{header}\n"
  for id in first_id..first_id + 2 {
    fields = header.split('|').map(heading => match heading {
      "JobID" | "JobIDRaw" => "{id}"
      "Event" => "repair"
      "User" => "ann"
      "State" => "FAILED"
      "Start" => "{id}0"
      "End" => "99"
      "NodeList" => "n{id}"
      "" => ""
      else => "Big run"
    })

    text.add("{fields.join("|")}\n")
  }

  text
}

const dump_headers: List<Text> = [
  "JobID|User|State|Start|End|NodeList",
  "JobID|NodeList|State|Start|End|User|",
  "JobName|JobID|User|State|Start|End|NodeList",
  "Account|JobName|User|JobIDRaw|State|NodeList|Start|End",
  "User|State|NodeList|JobID|Start|End",
  "JobID|User|State|Start|End|NodeList|Account|Partition|QOS|Cluster|JobName",
]

const log_headers: List<Text> = [
  "Event|Start|End|NodeList|Note",
  "Note|Event|Start|End|NodeList",
  "NodeList|Note|End|Start|Event",
]

const dump_command = "jobs --skip-bad a"
const log_command = "repairs --skip-bad --events a dump"

fn with_tool(scene: fn()) {
  scenarios.run(main.main, autostart: false, files: [("dump", file_of(dump_headers[0], 1))], scene)
}

fn expect_stop_at(line_number: Int, command: Str, text: Str) {
  write_file("a", text)
  ran = run_command(command)
  expect (ran.exit_code, ran.stdout, ran.stderr.lines().size) == (1, "", 1)
  expect ran.stderr.starts_with("sifter: a:{line_number}: ")
}

fn expect_each_cut_to_stop(command: Str, first_header: Str, next: Str) {
  whole = file_of(first_header, 1)
  start = whole.size - whole.lines()[2].size
  for size in start..whole.size { expect_stop_at(3, command, whole[..size] + next) }
}

test "wherever a dump's record is cut, a header that follows stops the run" with scenarios {
  with_tool(() => {
    next = each(dump_headers + ["JobID|Account|State|Start|End|NodeList"])
    expect_each_cut_to_stop(dump_command, each(dump_headers), file_of(next, 3))
  })
}

test "wherever a log's event is cut, a header that follows stops the run" with scenarios {
  with_tool(() => {
    next = each(log_headers + ["Event|Start|NodeList"])
    expect_each_cut_to_stop(log_command, each(log_headers), file_of(next, 3))
  })
}

test "a header that's cut after its first column, and runs into another, stops the run"
    with scenarios {
  with_tool(() => {
    (first, next) = (each(dump_headers), file_of(each(dump_headers), 3))
    for size in first.cut('|').0.size + 1..=first.size {
      expect_stop_at(1, dump_command, first[..size] + next)
    }
  })
}

test "blank lines, CR LF and a byte-order mark don't hide a join" with scenarios {
  with_tool(() => {
    header = dump_headers[2]
    next = each("", "\u{feff}") + file_of(header, 3).replace("\n", each("\r\n", "\n\n \n"))
    expect_each_cut_to_stop(dump_command, header, next)
  })
}

fn expect_joined_as_apart(command: Str, apart: Str, first: Str, next: Str) {
  write_file("b", file_of(first, 1))
  write_file("c", file_of(next, 3))
  write_file("a", file_of(first, 1) + file_of(next, 3))
  expect run_command(command) == CommandResult { ..run_command(apart), exit_code: 0 }
}

// Several of these end in another heading, or put a column in front of another header.
test "whole dumps read the same joined or apart" with scenarios {
  with_tool(() => {
    leads: List<Text> = [
      "", "JobName|", "Name|", "Comment|", "AdminComment|", "ExitCode|", "DerivedExitCode|",
      "site|JobName|", "ArrayJobID|", "Backend|", "JobID|",
    ]
    (first, next) = (each(leads) + dump_headers[0], each(leads) + dump_headers[0])
    expect_joined_as_apart(dump_command, "jobs b c", first, next)
  })
}

test "whole logs read the same joined or apart" with scenarios {
  with_tool(() => {
    headers = log_headers + ["Who|{log_headers[1]}", "Footnote|Event|Start|End|NodeList"]
    apart = "repairs --events b --events c dump"
    expect_joined_as_apart(log_command, apart, each(headers), each(headers))
    expect_joined_as_apart(log_command, apart, log_headers[0], "Long{log_headers[1]}")
  })
}

test "a heading is no join if no line before it could begin that way" with scenarios {
  with_tool(() => {
    expect_joined_as_apart(dump_command, "jobs b c", dump_headers[5], "Old{dump_headers[2]}")
    expect_joined_as_apart(dump_command, "jobs b c", dump_headers[2], "\u{feff}{dump_headers[2]}")
  })
}

test "a heading of your own stops the run if it could be a cut line and a heading" with scenarios {
  with_tool(() => {
    (dump, log) = (dump_headers[2], log_headers[1])
    expect_stop_at(4, dump_command, file_of(dump, 1) + file_of("Old{dump}", 3))
    expect_stop_at(4, log_command, file_of(log, 1) + file_of("Repair{log}", 3))
  })
}

test "a record whose words are headings is read, and a bad line can be skipped" with scenarios {
  with_tool(() => {
    header = "JobName|JobID|State|Start|End|User|NodeList|Account|Comment"
    lines = [
      "a|1|FAILED|5", "2|FAILED|5|9|user", "JobID|3|FAILED|5|9|user|end|start|State",
      "4|FAILED|5|9|ann|n1|a|b",
    ]
    write_file("a", "{header}\n{lines.join("\n")}\n")
    ran = run_command(dump_command)
    expect ran.stdout.lines().size == 2 and ran.stdout.ends_with(" end\n")
    expect (ran.exit_code, ran.stderr.count("expected 9 fields")) == (1, 3)
  })
}
