// Notices a line that's cut short and runs into the next file's header, as `cat` would leave it.
//
// If the cut line got as far as a number, the two look like a record that ends in headings. If not,
// they look like a header, with a longer first heading or with more columns than its records have.
import ./syntax { BadLine, Headings, byte_order_mark, find_column }

// These can follow a cut, and are no sign of one, though AdminComment ends in Comment.
const sacct_headings: List<Text> = """
  Account AdminComment AllocCPUS AllocNodes AllocTRES AssocID AveCPU AveCPUFreq AveDiskRead
  AveDiskWrite AvePages AveRSS AveVMSize BlockID Cluster Comment Constraints ConsumedEnergy
  ConsumedEnergyRaw Container CPUTime CPUTimeRAW DBIndex DerivedExitCode Elapsed ElapsedRaw Eligible
  End ExitCode Extra FailedNode Flags GID Group JobID JobIDRaw JobName Layout Licenses MaxDiskRead
  MaxDiskWrite MaxPages MaxRSS MaxVMSize McsLabel MinCPU NCPUS NNodes NodeList NTasks OriginalSLUID
  Partition Planned Priority QOS QOSRAW Reason ReqCPUFreq ReqCPUS ReqMem ReqNodes ReqReservation
  ReqTRES Reservation ReservationId Restarts SLUID Start State StdErr StdIn StdOut Submit SubmitLine
  Suspended SystemComment SystemCPU Timelimit TimelimitRaw TotalCPU UID User UserCPU WCKey WCKeyID
  WorkDir
  """.words()
  .map(word => "{word}")

// Follows one file's lines. `names` are the headings that are read, and a header has `needed` of
// them. The rest is about the latest header.
pub type Joins {
  names: List<Text>,
  needed: Int,
  headings: List<Text> = [],
  lines_below: Int = 0,
  has_fitted_line: Bool = false,
}

pub fn Joins.new(wanted: Headings) -> Joins {
  Joins { names: wanted.required + wanted.stand_ins, needed: wanted.required.size }
}

fn joined(lines_above: Int) -> BadLine {
  BadLine { reason: "a line that's cut short runs into a header", lines_above }
}

// Refuses a header whose first heading is some text and then another heading. `could_begin` says
// whether a line under the previous header could begin with that text.
pub fn Joins.check_header(edit self, fields: [Str], could_begin: fn(Str) -> Bool) {
  first = fields[0].trim_prefix(byte_order_mark)
  known = (sacct_headings + @headings).filter(heading => not heading.is_empty())
  is_joined = not known.any(heading => first.equals_no_case_ascii(heading))
    and known.any(
      heading => first.strip_suffix(heading) is some(cut)
        and could_begin(cut)
        and find_column(fields, heading) is none
    )
  if is_joined { fail joined(0) }

  @headings = fields.map(field => "{field.trim_prefix(byte_order_mark)}")
  @lines_below = 0
  @has_fitted_line = false
}

pub fn Joins.skip_blank_line(edit self) { @lines_below += 1 }

// How many of the names the line ends with. No heading begins with a digit, but the first of them
// has the end of the cut line in front.
fn Joins.names_at_end(self, fields: [Str]) -> Int {
  last_number = fields.find_last_where(field => field.get(0) is some('0'..='9'))
  rest = fields[(last_number else 0)..]
  @names.count(name => rest.any(field => field.equals_no_case_ascii(name) or field.ends_with(name)))
}

// Tries the header's last `count` headings, with and without any text that has run into the first.
fn Joins.any_ending(self, count: Int, fits: fn([Str]) -> Bool) -> Bool {
  ending = @headings.last_items(count).map(heading => heading[..])
  fits(ending)
    or @names.any(
      name => ending[0].ends_with_no_case_ascii(name) and fits([name[..]] + ending[1..])
    )
}

// Refuses a line that ends in a header, or shows that the header above it begins with a cut line.
// `reads_under` says whether the line can be read as a record under some headings.
pub fn Joins.check_record(edit self, fields: [Str], reads_under: fn([Str]) -> Bool) {
  @lines_below += 1

  // The header may lack a column. But a job or a user may be named after one, so a line with just a
  // few of the names is a record if it can be.
  named = @names_at_end(fields)
  if named >= @needed - 1 or named >= 2 and not reads_under(@headings.map(heading => heading[..])) {
    fail joined(0)
  }

  if fields.size == @headings.size { @has_fitted_line = true }
  if not @has_fitted_line
      and fields.size < @headings.size
      and @any_ending(fields.size, reads_under) {
    fail joined(@lines_below)
  }
}
