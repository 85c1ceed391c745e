// Helpers that several modules' tests share.
import ./event_log { EventLog }
import ./events { EventRecord, LogColumns }
import ./history { History }
import ./reader { Columns, Reader }
import ./records { DumpColumns, Records }

pub const header = "JobID|User|State|Start|End|NodeList"

fn read_all<C: Columns>(text: Str) -> C.Records {
  var reader = Reader<C>.new(), found = C.no_records()
  for line in text.lines() { reader.read_line(line, true, edit found) }
  found
}

pub fn read_text(text: Str) -> Records { read_all<DumpColumns>(text) }

pub fn read_lines(lines: [Str]) -> Records { read_text("{header}\n{lines.join("\n")}") }

pub fn history_of(lines: [Str]) -> History { History.new(read_lines(lines)) }

pub const log_header = "Event|Start|End|NodeList"

pub fn read_log_text(text: Str) -> List<EventRecord> { read_all<LogColumns>(text) }

pub fn read_log_lines(lines: [Str]) -> List<EventRecord> {
  read_log_text("{log_header}\n{lines.join("\n")}")
}

pub fn log_of(lines: [Str], history: History) -> EventLog {
  EventLog.new(read_log_lines(lines), history.nodes)
}
