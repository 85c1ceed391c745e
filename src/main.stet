// The command line. This is the only module that reads or writes anything.
import cli
import io
import system
import ./event_log { EventLog }
import ./events { EventRecord, LogColumns }
import ./history { History }
import ./nodelist
import ./nodes { NodeId }
import ./notation { are_names }
import ./ranking { Ranking }
import ./reader { Columns, Reader }
import ./records { DumpColumns, Records }
import ./report
import ./syntax { BadLine, byte_order_mark }
import ./timeline { NodeEvents, StepCounts, Timelines }

// Sifts a cluster's job accounting records, from the files or else from standard input.
data Options {
  skip_bad: Bool,          // report each line that can't be read, go on without it, and exit with 1
  events: List<cli.File>,  // a log of repairs and outages, for a command that reads records
  command: Command,
}
  where events.is_empty() or command is not (:expand(_) | :compress(_)),
    "--events is only for a command that reads records",
    not events.is_empty() or command is not :repairs(_, _), "repairs needs --events"

type Command =
  | report(files: Files)  // usage by user, the suspects, and any log's repairs
  // the nodes that different users' failures have in common
  | suspects(files: Files, SuspectsOptions)
  | repairs(files: Files, RepairsOptions)  // whether each repair in the log worked
  | usage(files: Files, UsageOptions)  // the time used, by user or by node
  | timeline(files: Files, TimelineOptions)  // what ran on each node, in order
  | jobs(files: Files, JobsOptions)  // each job's attempts, with their steps
  | expand(lists: Lists)  // print each name in some node lists
  | compress(lists: List<Text>)  // merge names or node lists (or standard input's) into one list

const default_weak = 10

data SuspectsOptions {
  weak: WeakCount = default_weak,  // list at most N weak suspects, after all the strong ones
  list: Bool,                      // print only one node list, with them and any relapsed nodes
}

data RepairsOptions {
  // call a node weak if `suspects --weak N` would, unless it relapsed
  weak: WeakCount = default_weak,
}

type WeakCount = Int where it >= 0

data UsageOptions {
  by: Grouping = :user,  // what each row adds up
}

type Grouping = user | node

data TimelineOptions {
  nodes: Text?,  // only these nodes, such as 'cn[001-004]'
}

data JobsOptions {
  job: Text?,  // only this job, or this array's tasks
}

type Files = List<cli.FileOrDash>
type Lists = List<Text> where it.size > 0

Options is cli.Cli { events as "--events FILE", command as "COMMAND" }
SuspectsOptions is cli.Cli { weak as "--weak N" }
RepairsOptions is cli.Cli { weak as "--weak N" }
UsageOptions is cli.Cli { by as "--by" }
TimelineOptions is cli.Cli { nodes as "--nodes LIST" }
JobsOptions is cli.Cli { job as "--job ID" }

// A mistake in the records or in a node list.
type BadInput { message: Text }

fn complain(message: Str) {
  claim Log.line called

  Log.line("sifter: {system.unquoted_line(message)}")
}

// Reads the records and any log, and remembers whether it left any line out.
type Loader { skips_bad_lines: Bool, log_files: List<cli.File>, has_skipped: Bool = false }

data Input { history: History, log: EventLog? }

// Passes on each line with its number, and whether it had a newline, which `each_line` doesn't say.
fn for_each_line<E>(path: Path?, handle: fn(Int, [u8], Bool) fails E) {
  var input = io.reader_or_stdin(path), line_number = 0
  loop {
    start = input.position()
    line = input.read_until('\n') else return
    has_newline = input.position() - start > line.size
    line_number += 1
    has_mark = start == 0 and line.starts_with(byte_order_mark)
    handle(line_number, if has_mark { line[byte_order_mark.size..] } else { line }, has_newline)
  }
}

// With no header the lines that follow can't be read either, so that always stops the run.
fn Loader.skip_or_stop(edit self, message: Str, has_header: Bool) {
  if not @skips_bad_lines or not has_header { fail BadInput { message } }
  complain(message)
  @has_skipped = true
}

fn Loader.read_file<C: Columns>(edit self, name: Str, path: Path?, edit records: C.Records) {
  claim if succeeds {
    @has_skipped == (old @has_skipped or Reader.read_line failed _)
      and after Reader.read_line(_, _, _, _) failed _ { complain called }
  }

  var reader = Reader<C>.new()
  for_each_line(path, (line_number, line, has_newline) => {
    reader.read_line(line, has_newline, edit records) catch BadLine(bad) {
      @skip_or_stop("{name}:{line_number - bad.lines_above}: {bad.reason}", reader.has_header())
    }
  })

  // sacct prints a header even if no job matches, so an empty file means that it failed.
  if not reader.has_header() { fail BadInput { message: "{name}: it's empty" } }
}

// A node that no record names is mentioned in case it's a typo.
fn mention_unknown(names: [Text]) {
  proved require are_names(names)

  if not names.is_empty() { complain("nothing ran on {nodelist.compress(names)}") }
}

fn Loader.load(edit self, files: Files) -> Input {
  claim if succeeds {
    @has_skipped == (old @has_skipped or Reader.read_line failed _)
      and after Reader.read_line(_, _, _, _) failed _ { complain called }
  }

  var logged = List<EventRecord>()
  for file in copy @log_files {
    @read_file<LogColumns>(file.text(), file.path(), edit logged)
  }

  var records = Records {}
  if files.is_empty() { @read_file<DumpColumns>("-", none, edit records) }
  for file in files {
    @read_file<DumpColumns>(file.text(), file.path(), edit records)
  }

  history = History.new(records)
  if history.stray_steps > 0 {
    complain("left out {history.stray_steps.with_noun("step", "steps")} with no matching attempt")
  }

  if @log_files.is_empty() { return Input { history, log: none } }
  log = EventLog.new(logged, history.nodes)
  mention_unknown(log.nodes.names[history.nodes.names.size..])
  Input { history, log }
}

fn print(text: Str) { io.with_stdout(add => add(text)) }

fn names_in(list: Str) -> List<Text> {
  nodelist.expand(list) catch problem {
    fail BadInput { message: "bad node list \"{list}\": {problem.message}" }
  }
}

fn print_lines(lines: [Text]) {
  io.with_stdout(add => for line in lines { add("{line}\n") })
}

fn print_compressed(lists: [Text]) {
  var names = lists.flat_map(list => names_in(list))
  if lists.is_empty() {
    io.each_stdin_line(
      line => for word in line.utf8_lossy().words() { names.append(names_in(word)) }
    )
  }

  if not names.is_empty() { print_lines([nodelist.compress(names)]) }
}

// Also says how many attempts the log set aside.
fn rank(input: Input, max_weak: WeakCount) -> Ranking {
  ranking = Ranking.new(input.history, input.log, max_weak)
  if not ranking.aside.is_empty() {
    complain("set aside {ranking.aside.size.with_noun("attempt", "attempts")}")
  }

  ranking
}

fn print_suspects(input: Input, options: SuspectsOptions) {
  ranking = rank(input, options.weak)
  print(if options.list { report.suspect_list(ranking) } else { report.suspect_table(ranking) })
}

// A node that no record names has no timeline.
fn chosen_nodes(history: History, wanted: List<Text>?) -> List<NodeId> {
  proved require if wanted is some(listed) { are_names(listed) }

  names = wanted else return List.filled_by(history.nodes.names.size, id => NodeId(id))
  mention_unknown(names.filter(name => history.nodes.id_of(name) is none))
  Set.of(names.filter_map(name => history.nodes.id_of(name))).keys()
}

fn print_timelines(history: History, log: EventLog?, nodes: [NodeId]) {
  events = NodeEvents.new(log, nodes)
  (timelines, steps) = (Timelines.new(history), StepCounts.new(history, nodes))
  io.with_stdout(
    add => for at, node in nodes {
      if at > 0 { add("\n") }
      add(report.node_timeline(history, timelines, steps, node, events.get(node)))
    }
  )
}

fn run(command: Command, edit loader: Loader) {
  match command {
    :report(files) => print(report.summary(rank(loader.load(files), default_weak)))
    :suspects(files, options) => print_suspects(loader.load(files), options)
    :repairs(files, options) => print(report.repair_table(rank(loader.load(files), options.weak)))
    :usage(files, options) => match options.by {
      :user => print(report.usage_by_user(loader.load(files).history))
      :node => print(report.usage_by_node(loader.load(files).history))
    }
    :timeline(files, options) => {
      wanted = options.nodes.map(list => names_in(list))
      Input { history, log } = loader.load(files)
      print_timelines(history, log, chosen_nodes(history, wanted))
    }
    :jobs(files, options) => print(report.jobs(loader.load(files).history, options.job))
    :expand(lists) => print_lines(lists.flat_map(list => names_in(list)))
    :compress(lists) => print_compressed(lists)
  }
}

fn main() -> u8 {
  // A line that can't be read is followed by a complaint, and the exit code isn't 0.
  claim after Reader.read_line(_, _, _, _) failed _ { complain called }
  claim if result == 0 { Reader.read_line never failed }

  options = cli.read<Options>("sifter") catch e { return cli.report(e) }
  var loader = Loader { skips_bad_lines: options.skip_bad, log_files: options.events }
  run(options.command, edit loader) catch failure {
    match failure {
      BadInput(bad) => {
        complain(bad.message)
        return 1
      }
      io.Error(e) => {
        complain("{e}")
        return 2
      }
    }
  }

  if loader.has_skipped { 1 } else { 0 }
}
