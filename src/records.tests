import time
import ./reader { Reader }
import ./samples { header, read_lines, read_text }

fn refusal(line: Str) -> Text {
  _ = read_lines([line]) catch bad { return bad.reason }
  "accepted"
}

test "jobs and steps are told apart" {
  found = read_lines([
    "7_2|ann|CANCELLED by 1001|1970-01-01T00:01:00|1970-01-02T00:00:00|n[1-2]",
    "7_2.batch||RUNNING|60|Unknown|n1",
  ])
  job = Run { job: "7_2", state: :cancelled, start: 60, end: 86_400, node_list: "n[1-2]" }
  step = Run { job: "7_2", state: :running, start: 60, end: none, node_list: "n1" }
  expect found.jobs == [JobRecord { user: "ann", run: job }]
  expect found.steps == [StepRecord { name: "batch", run: step }]
}

test "columns are found by name, and a later header replaces an earlier one" {
  plain = "{header}\n1|ann|FAILED|5|9|n1\n"
  shuffled = "nodelist|JobName|End|Start|State|User|JobIDRaw|\r\n\r\nn1|é|9|5|FAILED| ann |1|\r\n"
  expect read_text(shuffled) == read_text(plain)
  expect read_text(plain + shuffled) == read_text(plain + plain)
  expect read_text("JobID|User|State\n") fails BadLine { .. }
  expect read_text("1|ann|FAILED|5|9|n1\n") fails BadLine { .. }
}

test "a job that never ran leaves no record" {
  line = each(
    "8_[1-9%2]|ann|PENDING|Unknown|Unknown|None assigned",
    "8|ann|PENDING|2030-01-01T00:00:00|Unknown|n1",
    "8|ann|CANCELLED by 0|None|50|n1",
    "8|ann|CANCELLED by 0|50|50|None assigned",
  )
  expect read_lines([line]) == Records {}
}

test "a line with no start is bad just if it completed or failed on some nodes" {
  (word, list) = (each(State.all).word, each("n1", "", "None assigned"))
  line = "{each("8", "8.0")}|ann|{word}|{each("Unknown", "None")}|{each("50", "Unknown")}|{list}"
  if word is "COMPLETED" | "FAILED" | "NODE_FAIL" | "BOOT_FAIL" and list == "n1" {
    expect refusal(line) == "it's {word}, but has no start"
  } else {
    expect read_lines([line]) == Records {}
  }
}

fn outcome_of(word: Str) -> Outcome {
  read_lines(["1|ann|{word}|5|9|n1"]).jobs[0].run.state.outcome
}

test "each of sacct's states has its outcome" {
  expect outcome_of("COMPLETED") == :success
  expect outcome_of(each("FAILED", "NODE_FAIL", "BOOT_FAIL")) == :failure
  expect outcome_of(each("RUNNING", "SUSPENDED")) == :unfinished
  expect outcome_of(each("REQUEUED", "RESIZING", "REVOKED", "PREEMPTED")) == :neutral
  expect outcome_of(each("CANCELLED", "DEADLINE", "TIMEOUT", "OUT_OF_MEMORY")) == :neutral
}

test "each kind of bad line says what's wrong" {
  expect refusal("1|ann|FAILED|5|9") == "expected 6 fields, but found 5"
  expect refusal("1|ann|FAILED|5|9|n1|n2") == "expected 6 fields, but found 7"
  expect refusal("x|ann|FAILED|5|9|n1") == `bad job id "x"`
  expect refusal("1.||FAILED|5|9|n1") == `bad step name ""`
  expect refusal("1||FAILED|5|9|n1") == `bad user ""`
  expect refusal("1|a\tb|FAILED|5|9|n1") == "bad user \"a\tb\""
  expect refusal("1|a\u{fffd}|FAILED|5|9|n1") == "bad user \"a\u{fffd}\""
  expect refusal("1|ann|CANCELLED+|5|9|n1") == `unknown state "CANCELLED+"`
  expect refusal("1|ann|FAILED|9|5|n1") == "it ends before it starts"
  expect refusal("1|ann|FAILED|9|8|n1") == "it ends before it starts"
  expect refusal("1|ann|FAILED|5|Unknown|n1") == "it's FAILED, but has no end"
  expect refusal("1|ann|FAILED|5|9|n[1-") == `bad node list "n[1-": a '[' is never closed`

  when = each("", "-1", "2027-02-29T00:00:00", "1969-12-31T23:59:59", "253402300800", "2027-01-01")
  expect refusal("1|ann|FAILED|{when}|9|n1") == "bad time \"{when}\""
}

test "a record whose list has too many names is a bad line" {
  list = each("n[1-99999999999]", "r[1-1000]n[1-1000],x", "n[1-4294967296]m[1-4294967296]")
  expect refusal(each("2|bob|FAILED|0|3600|{list}", "1.0||FAILED|0|3600|{list}"))
    == "bad node list \"{list}\": it stands for more than 1000000 names"
}

test "a line that has a record in it is never taken for a header" {
  text = each(
    "{header}|JobName\n1|ann|FAILED|5|9|n1|{header}",  // a job that's named after the columns
    "{header}|\n1|ann|FAILED|5|9|n1|{header}|",        // a dump that lost its last newline
    "{header}|JobName\r1|ann|FAILED|5|9|n1|x\r",       // lines that end in CR alone
  )
  expect read_text(text) fails BadLine { .. }
}

fn is_time(field: Str, instant: Instant?) -> Bool {
  seconds = instant else return field is "Unknown" | "None"
  field.to_int() == seconds or time.format(Moment.from_seconds(seconds)) == "{field}.000Z"
}

// A line has to be refused, or else give one record that says just what the line does.
fn expect_read_or_refused(line: [u8]) {
  var reader = Reader<DumpColumns>.new(), found = Records {}
  reader.read_line(header, true, edit found)
  reader.read_line(line, true, edit found) catch _ {
    expect found == Records {}
    return
  }

  expect found.jobs.size + found.steps.size == Int(not line.is_empty())
  text = line.utf8_lossy()
  [id, user, state, start, end, list] = text.split('|').map(field => field.trim()) else return
  for job in found.jobs { expect job.run.job == id and job.user == user }
  for step in found.steps { expect "{step.run.job}.{step.name}" == id }
  for run in found.jobs.map(job => job.run) + found.steps.map(step => step.run) {
    expect run.state.word == state and run.node_list == list
    expect is_time(start, run.start) and is_time(end, run.end)
  }
}

table Sample | line: Str {
  step       | "12_3.0|ann|NODE_FAIL|2027-01-04T10:00:00|1900000000|r[1-2]n[08-11,3],x"
  job        | "12+1|ann|FAILED|1700000000|2027-01-04T10:00:00|n1"
  running    | "7|bob|RUNNING|5|Unknown|n[1-2]"
}

test "each sample is accepted before it's damaged" {
  expect refusal(each(Sample.all).line) == "accepted"
}

test "a damaged line is read or refused" (sample: Sample, position: u8, new_byte: u8?) {
  var line = copy sample.line.bytes
  at = Int(position) % line.size
  if new_byte is some(byte) { line[at] = byte } else { line.truncate(at) }
  expect_read_or_refused(line)
}

test "a line with any one byte lost or changed is read or refused" {
  line = each(Sample.all).line.bytes
  for at in 0..line.size {
    expect_read_or_refused(line[..at])
    for other in ["", " ", "|", ".", "0", "9", "x", "[", ",", "\0", "é"] {
      expect_read_or_refused(concat([line[..at], other, line[at + 1..]]))
    }
  }
}
