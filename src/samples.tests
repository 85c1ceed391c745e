// Helpers that several modules' tests share.
import ./event_log { EventLog }
import ./events { EventRecord, LogColumns }
import ./history { History }
import ./reader { Columns, Reader }
import ./records { DumpColumns, Records }

pub const header = "JobID|User|State|Start|End|NodeList"

fn read_all<C: Columns>(text: Str) -> C.Records {
  var reader = Reader<C>.new(), found = C.no_records()
  for line in text.lines() { reader.read_line(line, true, edit found) }
  found
}

pub fn read_text(text: Str) -> Records { read_all<DumpColumns>(text) }

fn table_of(headings: Str, lines: [any Shown]) -> Text {
  "{headings}\n{lines.map(line => "{line}\n").join("")}"
}

// A whole dump of these records.
pub fn dump(lines: [any Shown]) -> Text { table_of(header, lines) }

pub fn read_lines(lines: [any Shown]) -> Records { read_text(dump(lines)) }

pub fn history_of(lines: [any Shown]) -> History { History.new(read_lines(lines)) }

// Adds the line of a job that has an id of its own, and runs for a second.
pub fn add_job(edit lines: List<Text>, user: Str, nodes: Str, has_failed: Bool) {
  (id, state) = (lines.size, if has_failed { "FAILED" } else { "COMPLETED" })
  lines.push("{id}|{user}|{state}|0|1|{nodes}")
}

pub const log_header = "Event|Start|End|NodeList"

pub fn read_log_text(text: Str) -> List<EventRecord> { read_all<LogColumns>(text) }

// A whole log of these events.
pub fn log(lines: [any Shown]) -> Text { table_of(log_header, lines) }

pub fn read_log_lines(lines: [any Shown]) -> List<EventRecord> { read_log_text(log(lines)) }

pub fn log_of(lines: [any Shown], history: History) -> EventLog {
  EventLog.new(read_log_lines(lines), history.nodes)
}

// A printed table's rows, without its headings and its padding.
pub fn rows_of(printed: Str) -> List<Text> {
  printed.lines()[1..].map(line => line.words().list().join(" "))
}
