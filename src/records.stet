// What the lines of a dump mean. A dump is what `sacct --parsable2 --duplicates` prints.
import ./instants { Instant }
import ./reader { Columns }
import ./syntax {
  BadLine, Headings, check_field_count, check_node_list, check_time_order, find_column, has_heading,
  parse_time,
}

// What an attempt's end says about its nodes. A time limit, a lack of memory or a cancellation
// comes from the job or from a person, so it says nothing either way.
pub type Outcome = success | failure | neutral | unfinished

// If two records of one attempt differ only in their state, the state that's lower here wins.
pub table State | word: Str       | outcome: Outcome {
  pending       | "PENDING"       | :unfinished
  running       | "RUNNING"       | :unfinished
  suspended     | "SUSPENDED"     | :unfinished
  requeued      | "REQUEUED"      | :neutral
  resizing      | "RESIZING"      | :neutral
  revoked       | "REVOKED"       | :neutral
  cancelled     | "CANCELLED"     | :neutral
  preempted     | "PREEMPTED"     | :neutral
  deadline      | "DEADLINE"      | :neutral
  timeout       | "TIMEOUT"       | :neutral
  out_of_memory | "OUT_OF_MEMORY" | :neutral
  completed     | "COMPLETED"     | :success
  failed        | "FAILED"        | :failure
  boot_fail     | "BOOT_FAIL"     | :failure
  node_fail     | "NODE_FAIL"     | :failure
}

// So a failure is never lost to another record that ends in the same second.
claim every a: State {
  every b: State {
    if a.outcome is :failure and b.outcome is not :failure { Int(a) > Int(b) }
  }
}

// What the line of a job and the line of a step both say. `end` is none while it's still running.
pub data Run { job: Text, state: State, start: Instant, end: Instant?, node_list: Text }

pub data JobRecord { user: Text, run: Run }
pub data StepRecord { name: Text, run: Run }
pub data Records { jobs: List<JobRecord> = [], steps: List<StepRecord> = [] }

// Where each column is in a line of `count` fields.
pub type DumpColumns {
  count: Size,
  id: Size,
  user: Size,
  state: Size,
  start: Size,
  end: Size,
  nodes: Size,
}

fn parse_state(text: Str) -> State {
  word = if text.starts_with("CANCELLED by ") { "CANCELLED" } else { text }
  State.all.first_where(state => state.word == word)
    else fail BadLine { reason: "unknown state \"{text}\"" }
}

fn is_job_id(text: Str) -> Bool {
  text.get(0) is some('0'..='9') and text.bytes.all(c => c.is_digit() or c is '_' | '+')
}

// A replacement character stands for bytes that aren't UTF-8, and could make two names look alike.
fn is_name(text: Str) -> Bool {
  not text.is_empty() and text.chars.all(c => not c.is_unsafe_to_print() and c != '\u{fffd}')
}

// The line is whole, and says that its job is pending, was assigned no nodes or has no start. But a
// job that completed or failed on some nodes did run, whatever its start says.
spec fn DumpColumns.says_never_ran(self, fields: [[u8]]) -> Bool {
  state = fields.get(@state)
  has_result =
    state == "COMPLETED" or state == "FAILED" or state == "NODE_FAIL" or state == "BOOT_FAIL"
  has_no_start = fields.get(@start) == "Unknown" or fields.get(@start) == "None"
  fields.size == @count
    and (state == "PENDING"
      or fields.get(@nodes) == "None assigned"
      or has_no_start and (not has_result or fields.get(@nodes) == ""))
}

// `after` is `before` and one more record, which has the line's id, user and node list.
spec fn DumpColumns.is_recorded(self, fields: [[u8]], before: Records, after: Records) -> Bool {
  is_new_job = after.jobs.last() is some(job)
    and after.jobs == before.jobs + [job]
    and after.steps == before.steps
    and fields.get(@id) == job.run.job.bytes
    and fields.get(@user) == job.user.bytes
    and fields.get(@nodes) == job.run.node_list.bytes
  is_new_step = after.steps.last() is some(step)
    and after.steps == before.steps + [step]
    and after.jobs == before.jobs
    and fields.get(@id) == step.run.job.bytes + "." + step.name.bytes
    and fields.get(@nodes) == step.run.node_list.bytes
  is_new_job or is_new_step
}

// Returns none if the job never ran.
fn DumpColumns.parse_run(self, job: Str, fields: [Str]) -> Run? {
  state = parse_state(fields[@state])
  start_if_any = parse_time(fields[@start])
  end = parse_time(fields[@end])
  node_list = fields[@nodes]
  if state is :pending or node_list == "None assigned" { return none }
  start = start_if_any else {
    if state.outcome is :neutral | :unfinished or node_list.is_empty() { return none }
    fail BadLine { reason: "it's {state.word}, but has no start" }
  }

  if not is_job_id(job) { fail BadLine { reason: "bad job id \"{job}\"" } }
  check_time_order(start, end)
  if end is none and state.outcome is not :unfinished {
    fail BadLine { reason: "it's {state.word}, but has no end" }
  }

  check_node_list(node_list)
  Run { job, state, start, end, node_list }
}

pub DumpColumns is Columns {
  Records = Records
  noun = "dump"

  spec fn is_heading(field: [u8]) -> Bool {
    field.equals_no_case_ascii("JobID")
      or field.equals_no_case_ascii("JobIDRaw")
      or field.equals_no_case_ascii("User")
      or field.equals_no_case_ascii("State")
      or field.equals_no_case_ascii("Start")
      or field.equals_no_case_ascii("End")
      or field.equals_no_case_ascii("NodeList")
  }

  fn headings() -> Headings {
    Headings {
      required: ["JobID", "User", "State", "Start", "End", "NodeList"],
      stand_ins: ["JobIDRaw"],
    }
  }

  spec fn are_named_by(self, header: [[u8]]) -> Bool {
    @count == header.size
      and (has_heading(header, @id, "JobID") or has_heading(header, @id, "JobIDRaw"))
      and has_heading(header, @user, "User")
      and has_heading(header, @state, "State")
      and has_heading(header, @start, "Start")
      and has_heading(header, @end, "End")
      and has_heading(header, @nodes, "NodeList")
  }

  fn from_header(fields: [Str]) -> DumpColumns? {
    DumpColumns {
      count: fields.size,
      id: try (find_column(fields, "JobID") else find_column(fields, "JobIDRaw")),
      user: try find_column(fields, "User"),
      state: try find_column(fields, "State"),
      start: try find_column(fields, "Start"),
      end: try find_column(fields, "End"),
      nodes: try find_column(fields, "NodeList"),
    }
  }

  fn no_records() -> Records { Records {} }

  // A line adds one record, unless its job never ran.
  spec fn is_read(self, fields: [[u8]], before: Records, after: Records) -> Bool {
    if @says_never_ran(fields) { after == before } else { @is_recorded(fields, before, after) }
  }

  fn add_record(self, fields: [Str], edit records: Records) {
    check_field_count(fields, @count)
    (job, step) = fields[@id].cut('.')
    run = @parse_run(job, fields) else return
    if step is some(name) {
      if not is_name(name) { fail BadLine { reason: "bad step name \"{name}\"" } }
      records.steps.push(StepRecord { name, run })
    } else {
      user = fields[@user]
      if not is_name(user) { fail BadLine { reason: "bad user \"{user}\"" } }
      records.jobs.push(JobRecord { user, run })
    }
  }

  // Every job id begins with a digit.
  fn could_begin(self, _text: Str) -> Bool { @id > 0 }
}
