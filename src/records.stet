// Reads the lines that `sacct --parsable2 --duplicates` prints. A header names the columns.
import ./instants { Instant }
import ./joins { Joins }
import ./syntax { BadLine, check_node_list, fields_in, find_column, has_heading, parse_time }

// What an attempt's end says about its nodes. A time limit, a lack of memory or a cancellation
// comes from the job or from a person, so it says nothing either way.
pub type Outcome = success | failure | neutral | unfinished

// If two records of one attempt differ only in their state, the state that's lower here wins.
pub table State | word: Str       | outcome: Outcome {
  pending       | "PENDING"       | :unfinished
  running       | "RUNNING"       | :unfinished
  suspended     | "SUSPENDED"     | :unfinished
  requeued      | "REQUEUED"      | :neutral
  resizing      | "RESIZING"      | :neutral
  revoked       | "REVOKED"       | :neutral
  cancelled     | "CANCELLED"     | :neutral
  preempted     | "PREEMPTED"     | :neutral
  deadline      | "DEADLINE"      | :neutral
  timeout       | "TIMEOUT"       | :neutral
  out_of_memory | "OUT_OF_MEMORY" | :neutral
  completed     | "COMPLETED"     | :success
  failed        | "FAILED"        | :failure
  boot_fail     | "BOOT_FAIL"     | :failure
  node_fail     | "NODE_FAIL"     | :failure
}

// So a failure is never lost to another record that ends in the same second.
claim every a: State {
  every b: State {
    if a.outcome is :failure and b.outcome is not :failure { Int(a) > Int(b) }
  }
}

// What the line of a job and the line of a step both say. `end` is none while it's still running.
pub data Run { job: Text, state: State, start: Instant, end: Instant?, node_list: Text }

pub data JobRecord { user: Text, run: Run }
pub data StepRecord { name: Text, run: Run }
pub data Records { jobs: List<JobRecord> = [], steps: List<StepRecord> = [] }

// Where each column is in a line of `count` fields.
data Columns { count: Size, id: Size, user: Size, state: Size, start: Size, end: Size, nodes: Size }

// Reads one file. Each file has a header of its own.
pub type Reader { columns: Columns?, joins: Joins }

const column_names: List<Text> = ["JobID", "JobIDRaw", "User", "State", "Start", "End", "NodeList"]

// No column's name begins with a digit, and every job id does. So a record is never taken for a
// header, even if its job is named after the columns, or its line has run into a header's.
fn is_header(fields: [Str]) -> Bool {
  claim result == looks_like_header(fields)

  not fields.any(field => field.get(0) is some('0'..='9'))
    and column_names.any(name => find_column(fields, name) is not none)
}

// Returns none if the header lacks a column.
fn parse_header(fields: [Str]) -> Columns? {
  claim if result is some(columns) { columns.are_named_by(fields) }

  Columns {
    count: fields.size,
    id: try (find_column(fields, "JobID") else find_column(fields, "JobIDRaw")),
    user: try find_column(fields, "User"),
    state: try find_column(fields, "State"),
    start: try find_column(fields, "Start"),
    end: try find_column(fields, "End"),
    nodes: try find_column(fields, "NodeList"),
  }
}

fn no_header() -> BadLine {
  BadLine { reason: "expected a header with JobID, User, State, Start, End and NodeList" }
}

fn parse_state(text: Str) -> State {
  word = if text.starts_with("CANCELLED by ") { "CANCELLED" } else { text }
  State.all.first_where(state => state.word == word)
    else fail BadLine { reason: "unknown state \"{text}\"" }
}

fn is_job_id(text: Str) -> Bool {
  text.get(0) is some('0'..='9') and text.bytes.all(c => c.is_digit() or c is '_' | '+')
}

// A replacement character stands for bytes that aren't UTF-8, and could make two names look alike.
fn is_name(text: Str) -> Bool {
  not text.is_empty() and text.chars.all(c => not c.is_unsafe_to_print() and c != '\u{fffd}')
}

// The line is whole, and says that its job is pending, was assigned no nodes or has no start. But a
// job that completed or failed on some nodes did run, whatever its start says.
spec fn Columns.says_never_ran(self, fields: [[u8]]) -> Bool {
  state = fields.get(@state)
  has_result =
    state == "COMPLETED" or state == "FAILED" or state == "NODE_FAIL" or state == "BOOT_FAIL"
  has_no_start = fields.get(@start) == "Unknown" or fields.get(@start) == "None"
  fields.size == @count
    and (state == "PENDING"
      or fields.get(@nodes) == "None assigned"
      or has_no_start and (not has_result or fields.get(@nodes) == ""))
}

// `after` is `before` and one more record, which has the line's id, user and node list.
spec fn Columns.is_recorded(self, fields: [[u8]], before: Records, after: Records) -> Bool {
  is_new_job = after.jobs.last() is some(job)
    and after.jobs == before.jobs + [job]
    and after.steps == before.steps
    and fields.get(@id) == job.run.job.bytes
    and fields.get(@user) == job.user.bytes
    and fields.get(@nodes) == job.run.node_list.bytes
  is_new_step = after.steps.last() is some(step)
    and after.steps == before.steps + [step]
    and after.jobs == before.jobs
    and fields.get(@id) == step.run.job.bytes + "." + step.name.bytes
    and fields.get(@nodes) == step.run.node_list.bytes
  is_new_job or is_new_step
}

// Returns none if the job never ran.
fn Columns.parse_run(self, job: Str, fields: [Str]) -> Run? {
  state = parse_state(fields[@state])
  start_if_any = parse_time(fields[@start])
  end = parse_time(fields[@end])
  node_list = fields[@nodes]
  if state is :pending or node_list == "None assigned" { return none }
  start = start_if_any else {
    if state.outcome is :neutral | :unfinished or node_list.is_empty() { return none }
    fail BadLine { reason: "it's {state.word}, but has no start" }
  }

  if not is_job_id(job) { fail BadLine { reason: "bad job id \"{job}\"" } }
  if end is some(ended) and ended < start { fail BadLine { reason: "it ends before it starts" } }
  if end is none and state.outcome is not :unfinished {
    fail BadLine { reason: "it's {state.word}, but has no end" }
  }

  check_node_list(node_list)
  Run { job, state, start, end, node_list }
}

fn Columns.add_record(self, fields: [Str], edit records: Records) {
  claim if fails { records == old records }
  claim if succeeds {
    if @says_never_ran(fields) {
      records == old records
    } else {
      @is_recorded(fields, old records, records)
    }
  }

  if fields.size != @count {
    fail BadLine { reason: "expected {@count} fields, but found {fields.size}" }
  }

  (job, step) = fields[@id].cut('.')
  run = @parse_run(job, fields) else return
  if step is some(name) {
    if not is_name(name) { fail BadLine { reason: "bad step name \"{name}\"" } }
    records.steps.push(StepRecord { name, run })
  } else {
    user = fields[@user]
    if not is_name(user) { fail BadLine { reason: "bad user \"{user}\"" } }
    records.jobs.push(JobRecord { user, run })
  }
}

fn reads_under(headings: [Str], fields: [Str]) -> Bool {
  columns = parse_header(headings) else return false
  var unused = Records {}
  columns.add_record(fields, edit unused) catch _ { return false }
  true
}

pub fn Reader.new() -> Reader { Reader { columns: none, joins: Joins.new(column_names, 6) } }

// It has none before the first header, after one that lacks a column, or after a join.
pub fn Reader.has_header(self) -> Bool { @columns is not none }

// It names a column that's read, and has nothing that could be a job id.
spec fn looks_like_header(fields: [[u8]]) -> Bool {
  (any field in fields {
    field.equals_no_case_ascii("JobID")
      or field.equals_no_case_ascii("JobIDRaw")
      or field.equals_no_case_ascii("User")
      or field.equals_no_case_ascii("State")
      or field.equals_no_case_ascii("Start")
      or field.equals_no_case_ascii("End")
      or field.equals_no_case_ascii("NodeList")
  }) and every field in fields { field.size == 0 or not ('0' <= field[0] <= '9') }
}

// Each column is where this header has its name.
spec fn Columns.are_named_by(self, header: [[u8]]) -> Bool {
  @count == header.size
    and (has_heading(header, @id, "JobID") or has_heading(header, @id, "JobIDRaw"))
    and has_heading(header, @user, "User")
    and has_heading(header, @state, "State")
    and has_heading(header, @start, "Start")
    and has_heading(header, @end, "End")
    and has_heading(header, @nodes, "NodeList")
}

// A header may come again, as it does when several dumps are joined into one stream.
pub fn Reader.read_line(edit self, line: [u8], has_newline: Bool, edit records: Records) {
  // A line that isn't refused adds one record, unless it's blank, a header or a job that never ran.
  claim if succeeds {
    if not line.utf8_lossy().is_blank() and not looks_like_header(fields_in(line)) {
      @columns is some(columns)
        and (columns.says_never_ran(fields_in(line))
          or columns.is_recorded(fields_in(line), old records, records))
    }
  }

  // A line that may be cut short adds no record, and is refused unless it's blank or a header.
  claim if not has_newline {
    records == old records
      and (fails or line.utf8_lossy().is_blank() or looks_like_header(fields_in(line)))
  }

  // A line is only ever read by the latest header, so after one that's refused, none can be read.
  claim if not line.utf8_lossy().is_blank() and looks_like_header(fields_in(line)) {
    records == old records
      and if @columns is some(columns) {
        succeeds and columns.are_named_by(fields_in(line))
      } else {
        fails
      }
  } else {
    @columns == old @columns or fails and @columns is none
  }

  // No line removes or changes an earlier record, and a refused one adds none.
  claim (old records.jobs).is_prefix_of(records.jobs)
  claim (old records.steps).is_prefix_of(records.steps)
  claim if fails { records == old records }

  text = line.utf8_lossy()
  if text.is_blank() { return @joins.skip_blank_line() }

  fields = text.split('|').map(field => field.trim())
  if is_header(fields) {
    // A line that begins with its job's id isn't taken for a header.
    previous = @columns.take()
    @joins.check_header(fields, _ => previous is some(columns) and columns.id > 0)
    @columns = parse_header(fields)
    if @columns is none { fail no_header() }
    return
  }

  @joins.check_record(fields, headings => reads_under(headings, fields)) catch join {
    @columns = none
    fail join
  }

  // What's left of a node list may still be well formed, as cn01 is of cn0123.
  if not has_newline {
    fail BadLine { reason: "it has no newline, so the dump may be cut short" }
  }

  columns = @columns else fail no_header()
  columns.add_record(fields, edit records)
}
