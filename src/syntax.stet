// The parts of a line that dumps and logs have in common.
import ./instants { Instant, parse_instant }
import ./nodelist

// What's wrong with a line may only show at a later one, which then says how far above it is.
pub data BadLine { reason: Text, lines_above: Int = 0 }

pub const byte_order_mark = "\u{feff}"

pub fn find_column(fields: [Str], name: Str) -> Size? {
  fields.find_where(field => field.equals_no_case_ascii(name))
}

// Returns none for a time that hasn't come.
pub fn parse_time(text: Str) -> Instant? {
  if text is "Unknown" | "None" { return none }
  instant = parse_instant(text) else fail BadLine { reason: "bad time \"{text}\"" }
  instant
}

pub fn check_node_list(text: Str) {
  _ = nodelist.parse(text) catch problem {
    fail BadLine { reason: "bad node list \"{text}\": {problem.message}" }
  }
}

pub spec fn fields_in(line: [u8]) -> [[u8]] {
  line.utf8_lossy().parts('|').map(field => field.trim())
}

pub spec fn has_heading(header: [[u8]], at: Int, name: [u8]) -> Bool {
  header.get(at) is some(field) and field.equals_no_case_ascii(name)
}
