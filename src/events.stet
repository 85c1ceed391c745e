// What the lines of the operators' log of repairs and outages mean.
import ./instants { Instant, last_instant }
import ./reader { Columns }
import ./syntax {
  BadLine, Headings, check_field_count, check_node_list, check_time_order, find_column, has_heading,
  parse_time,
}

// A timeline shows the events of one second in this order.
pub type Kind = outage | repair

// With no end it's open, and lasts forever.
pub data Event { kind: Kind, start: Instant, end: Instant? }

// Its end, or else a time that's later than any in a record.
pub fn Event.until(self) -> Int { @end else (last_instant + 1) }

// What one line says. `node_list` is none for `*`.
pub data EventRecord { event: Event, node_list: Text? }

// Where each column is in a line of `count` fields.
pub type LogColumns { count: Size, kind: Size, start: Size, end: Size, nodes: Size }

// The record has the line's kind and node list, and only an outage has `*`.
spec fn LogColumns.is_recorded(self, fields: [[u8]], record: EventRecord) -> Bool {
  fields.size == @count
    and fields.get(@kind)
      == (if record.event.kind is :repair { "repair".bytes } else { "outage".bytes })
    and if record.node_list is some(list) {
      fields.get(@nodes) == list.bytes and list != "*"
    } else {
      fields.get(@nodes) == "*" and record.event.kind is :outage
    }
}

fn LogColumns.parse_record(self, fields: [Str]) -> EventRecord {
  claim if succeeds { @is_recorded(fields, result) }

  check_field_count(fields, @count)
  kind = Kind.from_name(fields[@kind])
    else fail BadLine { reason: "unknown event \"{fields[@kind]}\"" }
  start = parse_time(fields[@start]) else fail BadLine { reason: "it has no start" }
  end = parse_time(fields[@end])
  check_time_order(start, end)

  event = Event { kind, start, end }
  node_list = fields[@nodes]
  if node_list == "*" {
    if kind is not :outage {
      fail BadLine { reason: "only an outage may have * for its nodes" }
    }

    return EventRecord { event, node_list: none }
  }

  check_node_list(node_list)
  EventRecord { event, node_list }
}

pub LogColumns is Columns {
  Records = List<EventRecord>
  noun = "log"

  spec fn is_heading(field: [u8]) -> Bool {
    field.equals_no_case_ascii("Event")
      or field.equals_no_case_ascii("Start")
      or field.equals_no_case_ascii("End")
      or field.equals_no_case_ascii("NodeList")
  }

  fn headings() -> Headings { Headings { required: ["Event", "Start", "End", "NodeList"] } }

  spec fn are_named_by(self, header: [[u8]]) -> Bool {
    @count == header.size
      and has_heading(header, @kind, "Event")
      and has_heading(header, @start, "Start")
      and has_heading(header, @end, "End")
      and has_heading(header, @nodes, "NodeList")
  }

  fn from_header(fields: [Str]) -> LogColumns? {
    LogColumns {
      count: fields.size,
      kind: try find_column(fields, "Event"),
      start: try find_column(fields, "Start"),
      end: try find_column(fields, "End"),
      nodes: try find_column(fields, "NodeList"),
    }
  }

  fn no_records() -> List<EventRecord> { [] }

  // Each line adds one record.
  spec fn is_read(
    self,
    fields: [[u8]],
    before: List<EventRecord>,
    after: List<EventRecord>,
  ) -> Bool {
    after.last() is some(record) and after == before + [record] and @is_recorded(fields, record)
  }

  fn add_record(self, fields: [Str], edit records: List<EventRecord>) {
    records.push(@parse_record(fields))
  }

  fn could_begin(self, text: Str) -> Bool {
    if @kind == 0 { Kind.all.any(kind => kind.name.starts_with(text)) } else { @start > 0 }
  }
}
