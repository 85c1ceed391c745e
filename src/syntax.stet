// The parts of a line that dumps and logs have in common.
import ./instants { Instant, parse_instant }
import ./nodelist

// What's wrong with a line may only show at a later one, which then says how far above it is.
pub data BadLine { reason: Text, lines_above: Int = 0 }

pub const byte_order_mark = "\u{feff}"

// The names of the columns that are read. A header needs each of `required`, but may have one of
// `stand_ins` in its place.
pub data Headings { required: List<Text>, stand_ins: List<Text> = [] }

pub fn Headings.has(self, field: [u8]) -> Bool {
  @required.any(name => field.equals_no_case_ascii(name))
    or @stand_ins.any(name => field.equals_no_case_ascii(name))
}

// The required ones, as in "Start, End and NodeList".
pub fn Headings.listed(self) -> Text {
  last = @required.size - 1
  "{@required[..last].join(", ")} and {@required[last]}"
}

pub fn find_column(fields: [Str], name: Str) -> Size? {
  fields.find_where(field => field.equals_no_case_ascii(name))
}

pub fn check_field_count(fields: [Str], count: Size) {
  if fields.size != count {
    fail BadLine { reason: "expected {count} fields, but found {fields.size}" }
  }
}

// Returns none for a time that hasn't come.
pub fn parse_time(text: Str) -> Instant? {
  if text is "Unknown" | "None" { return none }
  instant = parse_instant(text) else fail BadLine { reason: "bad time \"{text}\"" }
  instant
}

pub fn check_time_order(start: Instant, end: Instant?) {
  if end is some(ended) and ended < start { fail BadLine { reason: "it ends before it starts" } }
}

pub fn check_node_list(text: Str) {
  _ = nodelist.parse(text) catch problem {
    fail BadLine { reason: "bad node list \"{text}\": {problem.message}" }
  }
}

pub spec fn fields_in(line: [u8]) -> [[u8]] {
  line.utf8_lossy().parts('|').map(field => field.trim())
}

pub spec fn has_heading(header: [[u8]], at: Int, name: [u8]) -> Bool {
  header.get(at) is some(field) and field.equals_no_case_ascii(name)
}
