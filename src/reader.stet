// Reads a dump or a log a line at a time. Each is a table, with a header that names its columns.
import ./joins { Joins }
import ./syntax { BadLine, Headings, fields_in }

// Where a header has put the columns of one kind of file, and what the lines under it mean.
pub trait Columns: Owned {
  type Records

  // What a complaint calls the file.
  const noun: Str

  spec is_heading(field: [u8]) -> Bool

  headings() -> Headings uses nothing
    claim every field: [u8] { Self.is_heading(field) == result.has(field) }

  // Each column is where this header has its name.
  spec are_named_by(self, header: [[u8]]) -> Bool

  // Returns none if the header lacks a column.
  from_header(fields: [Str]) -> Self? uses nothing
    claim if result is some(columns) { columns.are_named_by(fields) }

  no_records() -> Self.Records uses nothing

  // `after` is `before` and what this line says.
  spec is_read(self, fields: [[u8]], before: Self.Records, after: Self.Records) -> Bool

  add_record(self, fields: [Str], edit records: Self.Records) fails BadLine uses nothing
    claim if fails {
      identical(records, old records)
    } else {
      @is_read(fields, old records, records)
    }

  // Whether a line could begin with this text, which doesn't begin with a digit.
  could_begin(self, text: Str) -> Bool uses nothing
}

// Reads one file. Each file has a header of its own.
pub type Reader<C: Columns> { columns: C?, joins: Joins }

pub fn Reader.new() -> Reader<C> { Reader { columns: none, joins: Joins.new(C.headings()) } }

// It has none before the first header, after one that lacks a column, or after a join.
pub fn Reader.has_header(self) -> Bool { @columns is not none }

// It names a column that's read, and has nothing that could be a job id or a time.
spec fn looks_like_header<C: Columns>(fields: [[u8]]) -> Bool {
  (any field in fields { C.is_heading(field) })
    and every field in fields { field.size == 0 or not ('0' <= field[0] <= '9') }
}

// No heading begins with a digit, and every job id and event's start does. So a record is never
// taken for a header, even if its words are headings, or its line has run into a header's.
fn is_header<C: Columns>(fields: [Str]) -> Bool {
  claim result == looks_like_header<C>(fields)

  if fields.any(field => field.get(0) is some('0'..='9')) { return false }
  headings = C.headings()
  fields.any(field => headings.has(field))
}

fn no_header<C: Columns>() -> BadLine {
  BadLine { reason: "expected a header with {C.headings().listed()}" }
}

fn reads_under<C: Columns>(headings: [Str], fields: [Str]) -> Bool {
  columns = C.from_header(headings) else return false
  var unused = C.no_records()
  columns.add_record(fields, edit unused) catch _ { return false }
  true
}

// A header may come again, as it does when several files are joined into one stream.
pub fn Reader.read_line(edit self, line: [u8], has_newline: Bool, edit records: C.Records) {
  // A line that's blank, a header or refused changes no record. Any other is whole, and is read.
  claim if fails or line.utf8_lossy().is_blank() or looks_like_header<C>(fields_in(line)) {
    identical(records, old records)
  } else {
    has_newline
      and @columns is some(columns)
      and columns.is_read(fields_in(line), old records, records)
  }

  // A line is only ever read by the latest header, so after one that's refused, none can be read.
  claim if not line.utf8_lossy().is_blank() and looks_like_header<C>(fields_in(line)) {
    if @columns is some(columns) {
      succeeds and columns.are_named_by(fields_in(line))
    } else {
      fails
    }
  } else {
    identical(@columns, old @columns) or fails and @columns is none
  }

  text = line.utf8_lossy()
  if text.is_blank() { return @joins.skip_blank_line() }

  fields = text.split('|').map(field => field.trim())
  if is_header<C>(fields) {
    previous = @columns.take()
    @joins.check_header(fields, cut => previous is some(columns) and columns.could_begin(cut))
    @columns = C.from_header(fields)
    if @columns is none { fail no_header<C>() }
    return
  }

  @joins.check_record(fields, headings => reads_under<C>(headings, fields)) catch join {
    @columns = none
    fail join
  }

  // What's left of a node list may still be well formed, as cn01 is of cn0123.
  if not has_newline {
    fail BadLine { reason: "it has no newline, so the {C.noun} may be cut short" }
  }

  columns = @columns else fail no_header<C>()
  columns.add_record(fields, edit records)
}
