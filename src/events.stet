// Reads the lines of the operators' log of repairs and outages. As in a dump, a header names the
// columns.
import ./instants { Instant, last_instant }
import ./joins { Joins }
import ./syntax { BadLine, check_node_list, fields_in, find_column, has_heading, parse_time }

// A timeline shows the events of one second in this order.
pub type Kind = outage | repair

// With no end it's open, and lasts forever.
pub data Event { kind: Kind, start: Instant, end: Instant? }

// Its end, or else a time that's later than any in a record.
pub fn Event.until(self) -> Int { @end else (last_instant + 1) }

// What one line says. `node_list` is none for `*`.
pub data EventRecord { event: Event, node_list: Text? }

// Where each column is in a line of `count` fields.
data Columns { count: Size, kind: Size, start: Size, end: Size, nodes: Size }

pub type LogReader { columns: Columns?, joins: Joins }

const column_names: List<Text> = ["Event", "Start", "End", "NodeList"]

// An event's start begins with a digit, so it's never taken for a header, whatever its note says.
fn is_header(fields: [Str]) -> Bool {
  claim result == looks_like_header(fields)

  not fields.any(field => field.get(0) is some('0'..='9'))
    and column_names.any(name => find_column(fields, name) is not none)
}

// Returns none if the header lacks a column.
fn parse_header(fields: [Str]) -> Columns? {
  claim if result is some(columns) { columns.are_named_by(fields) }

  Columns {
    count: fields.size,
    kind: try find_column(fields, "Event"),
    start: try find_column(fields, "Start"),
    end: try find_column(fields, "End"),
    nodes: try find_column(fields, "NodeList"),
  }
}

fn no_header() -> BadLine {
  BadLine { reason: "expected a header with Event, Start, End and NodeList" }
}

// The record has the line's kind and node list, and only an outage has `*`.
spec fn Columns.is_recorded(self, fields: [[u8]], record: EventRecord) -> Bool {
  fields.size == @count
    and fields.get(@kind)
      == (if record.event.kind is :repair { "repair".bytes } else { "outage".bytes })
    and if record.node_list is some(list) {
      fields.get(@nodes) == list.bytes and list != "*"
    } else {
      fields.get(@nodes) == "*" and record.event.kind is :outage
    }
}

fn Columns.parse_record(self, fields: [Str]) -> EventRecord {
  claim if succeeds { @is_recorded(fields, result) }

  if fields.size != @count {
    fail BadLine { reason: "expected {@count} fields, but found {fields.size}" }
  }

  kind = Kind.from_name(fields[@kind])
    else fail BadLine { reason: "unknown event \"{fields[@kind]}\"" }
  start = parse_time(fields[@start]) else fail BadLine { reason: "it has no start" }
  end = parse_time(fields[@end])
  if end is some(ended) and ended < start { fail BadLine { reason: "it ends before it starts" } }

  event = Event { kind, start, end }
  node_list = fields[@nodes]
  if node_list == "*" {
    if kind is not :outage {
      fail BadLine { reason: "only an outage may have * for its nodes" }
    }

    return EventRecord { event, node_list: none }
  }

  check_node_list(node_list)
  EventRecord { event, node_list }
}

fn reads_under(headings: [Str], fields: [Str]) -> Bool {
  columns = parse_header(headings) else return false
  _ = columns.parse_record(fields) catch _ { return false }
  true
}

// Whether a line could begin with this text, which doesn't begin with a digit.
fn Columns.could_begin(self, text: Str) -> Bool {
  if @kind == 0 { Kind.all.any(kind => kind.name.starts_with(text)) } else { @start > 0 }
}

pub fn LogReader.new() -> LogReader {
  LogReader { columns: none, joins: Joins.new(column_names, 4) }
}

// It has none before the first header, after one that lacks a column, or after a join.
pub fn LogReader.has_header(self) -> Bool { @columns is not none }

// It names a column that's read, and has nothing that could be a time.
spec fn looks_like_header(fields: [[u8]]) -> Bool {
  (any field in fields {
    field.equals_no_case_ascii("Event")
      or field.equals_no_case_ascii("Start")
      or field.equals_no_case_ascii("End")
      or field.equals_no_case_ascii("NodeList")
  }) and every field in fields { field.size == 0 or not ('0' <= field[0] <= '9') }
}

// Each column is where this header has its name.
spec fn Columns.are_named_by(self, header: [[u8]]) -> Bool {
  @count == header.size
    and has_heading(header, @kind, "Event")
    and has_heading(header, @start, "Start")
    and has_heading(header, @end, "End")
    and has_heading(header, @nodes, "NodeList")
}

pub fn LogReader.read_line(
  edit self,
  line: [u8],
  has_newline: Bool,
  edit records: List<EventRecord>,
) {
  // A line that's neither blank nor a header is refused, or else it's whole and adds one record.
  claim if fails or line.utf8_lossy().is_blank() or looks_like_header(fields_in(line)) {
    records == old records
  } else {
    has_newline
      and @columns is some(columns)
      and records.last() is some(record)
      and records == old records + [record]
      and columns.is_recorded(fields_in(line), record)
  }

  // A line is only ever read by the latest header, so after one that's refused, none can be read.
  claim if not line.utf8_lossy().is_blank() and looks_like_header(fields_in(line)) {
    if @columns is some(columns) {
      succeeds and columns.are_named_by(fields_in(line))
    } else {
      fails
    }
  } else {
    @columns == old @columns or fails and @columns is none
  }

  text = line.utf8_lossy()
  if text.is_blank() { return @joins.skip_blank_line() }

  fields = text.split('|').map(field => field.trim())
  if is_header(fields) {
    previous = @columns.take()
    @joins.check_header(fields, cut => previous is some(columns) and columns.could_begin(cut))
    @columns = parse_header(fields)
    if @columns is none { fail no_header() }
    return
  }

  @joins.check_record(fields, headings => reads_under(headings, fields)) catch join {
    @columns = none
    fail join
  }

  if not has_newline {
    fail BadLine { reason: "it has no newline, so the log may be cut short" }
  }

  columns = @columns else fail no_header()
  records.push(columns.parse_record(fields))
}
