// Compares the program with a slow model, on a cluster so small that jobs often meet.
import random
import ./event_log { EventLog }
import ./evidence { Evidence, is_strong }
import ./history { History }
import ./nodelist
import ./ranking { Ranking }
import ./rates { whole }
import ./report
import ./samples { add_job, history_of, log_of, rows_of }
import ./suspects { Suspect }
import ./timeline { NodeEvents, StepCounts, Timelines }
import ./trials { Trials }
import ./usage

// Some of these differ only in their zeros. They're in the order that the program sorts them.
const names: List<Text> = ["n1", "n2", "n01", "n02", "n001"]

type User = ann | bob | cat | dan
type Ending = completed | failed | node_fail | timeout
type Seconds = Int where 0 <= it < 20
type Mask = Int where 1 <= it < 32

// Bit i of `nodes` says whether it ran on names[i]. Its step ends as it does, on `step_nodes`.
data Job {
  user: User,
  ending: Ending,
  start: Seconds,
  length: Seconds,
  nodes: Mask,
  step_nodes: Mask,
}

fn nodes_in(mask: Int) -> List<Int> { [0, 1, 2, 3, 4].filter(node => ((mask >> node) & 1) == 1) }

fn Job.line(self, id: Str, extra_time: Int, mask: Int) -> Text {
  list = nodes_in(mask).map(node => names[node]).join(",")
  "{id}|{@user.name}|{@ending.name.upper_ascii()}|{@start}|{@start + @length + extra_time}|{list}"
}

fn Job.has_failed(self) -> Bool { @ending is :failed | :node_fail }

fn lines_of(jobs: [Job], with_steps: Bool) -> List<Text> {
  var lines = List<Text>()
  for id, job in jobs {
    lines.push(job.line("{id}", 0, job.nodes))
    if with_steps { lines.push(job.line("{id}.0", 5, job.step_nodes)) }
  }

  lines
}

test "usage agrees with counting each second on each node" (jobs: List<Job>) {
  history = history_of(lines_of(jobs, true))
  for (user, used) in usage.by_user(history.attempts) {
    own = jobs.filter(job => job.user.name == user)
    expect (used.jobs, used.failures) == (own.size, own.count(job => job.has_failed()))
    expect used.node_seconds == own.sum(job => job.length * nodes_in(job.nodes).size)
  }

  var busy = Map<Text, Int>(), expected = Map<Text, Int>()
  for used, ids in usage.by_node(history) {
    for id in ids { busy[history.nodes.names[id]] = used.busy_seconds }
  }

  for node, name in names {
    here = jobs.filter(job => nodes_in(job.nodes).has(node))
    if here.is_empty() { continue }
    expected[name] = List
      .filled_by(40, second => second)
      .count(second => here.any(job => job.start <= second < job.start + job.length))
  }

  expect busy == expected
}

// With no log.
fn suspects_in(history: History, max_weak: Int) -> List<Suspect> {
  Ranking.new(history, none, max_weak).suspects
}

fn everything(history: History) -> Text {
  report.summary(Ranking.new(history, none, 10))
    + report.jobs(history, none)
    + report.usage_by_node(history)
}

test "repeating or reordering lines changes nothing" (jobs: List<Job>, cut: u8) {
  lines = lines_of(jobs, true)
  overlap = copy lines.last_items(Int(cut) % (lines.size + 1))
  expect everything(history_of(overlap + lines.reversed())) == everything(history_of(lines))
}

// Which dumps have a job: the one with names, the one with numbers, or both.
type Dump = named | numbered | both

test "a user whose number is in some dumps is still one user" (jobs: List<(Job, Dump)>) {
  var lines = List<Text>(), known = Set<User>()
  for id, (job, dump) in jobs {
    line = job.line("{id}", 0, job.nodes)

    // Each user's first job is in both dumps, or nothing would say whose number it is.
    is_in_both = dump is :both or not known.has(job.user)
    known.add(job.user)
    if is_in_both or dump is :named { lines.push(line) }
    if is_in_both or dump is :numbered {
      lines.push(line.replace(job.user.name, "{999 + Int(job.user)}"))
    }
  }

  expected = everything(history_of(lines_of(jobs.map(((job, _)) => job), false)))
  expect everything(history_of(lines)) == expected
  expect everything(history_of(lines.reversed())) == expected
}

// The nodes that a job is evidence about, as README.md describes them.
fn Job.judged(self) -> List<Int> {
  if @ending is :timeout { return [] }
  is_narrowed = @has_failed() and (@step_nodes & @nodes) == @step_nodes
  nodes_in(if is_narrowed { @step_nodes } else { @nodes })
}

data Verdict { score: F64, users: Int }

// Whether each of the user's jobs on the node failed.
fn results(jobs: [Job], user: User, node: Int) -> List<Bool> {
  jobs.filter(job => job.user == user and job.judged().has(node)).map(job => job.has_failed())
}

// Returns none for a node that can't be blamed.
fn model_verdict(jobs: [Job], node: Int) -> Verdict? {
  var observed = 0.0, expected = 0.0, witnesses = 0
  for user in User.all {
    here = results(jobs, user, node)
    if here.is_empty() { continue }

    // With so few users, each node counts in full, and the extra attempt is a success.
    // rates.tests has a model for more users.
    others = [0, 1, 2, 3, 4]
      .filter(other => other != node)
      .map(other => results(jobs, user, other))
      .filter(flags => not flags.is_empty())
    runs = F64(others.sum(flags => flags.size))
    average = others.sum(flags => share(flags) / F64(others.size))
    (rate_here, rate_elsewhere) = (share(here), average * runs / (runs + 1.0))
    observed += rate_here
    expected += rate_elsewhere
    if rate_here > rate_elsewhere + 1e-12 { witnesses += 1 }
  }

  score = ((observed - expected) / (expected + 1.0).sqrt() * 1e9).round() / 1e9
  if witnesses < 2 or score <= 0.0 { return none }
  Verdict { score, users: witnesses }
}

fn share(flags: [Bool]) -> F64 { F64(flags.count(flag => flag)) / F64(flags.size) }

// USERS, FAILED, COMPLETED and LAST-FAILURE for a node that these jobs blame.
fn model_figures(jobs: [Job], node: Int) -> Text {
  verdict = model_verdict(jobs, node) else panic("the node is blamed")
  here = jobs.filter(job => job.judged().has(node))
  ends = here.filter(job => job.has_failed()).map(job => job.start + job.length)
  latest = ends.max() else panic("a blamed node has failures")
  "{verdict.users} {ends.size} {here.size - ends.size} 1970-01-01T00:00:{latest.zero_pad(2)}"
}

// The ranking is sorted at the end, so this looks for the suspect that has each round's best score.
fn expect_model_ranking(jobs: [Job], log: [Logged]) {
  history = history_of(lines_of(jobs, true))
  events = merged(log, history)
  ranking = Ranking.new(history, events, 10)
  var rows = copy report.suspect_table(ranking).lines()[1..]
  var unseen = copy ranking.suspects, left = kept(jobs, log), weak_scores = List<F64>()
  while [0, 1, 2, 3, 4].filter_map(node => model_verdict(left, node)?.score).max_by(score => score)
      is some(best) {
    shown = (weak_scores + [best]).min() else panic("it has the best score")
    if shown < 3.0 { weak_scores.push(shown) }
    found = unseen.find_where(suspect => suspect.nodes.all(id => {
      score = model_verdict(left, position_of(history, id))?.score else return false
      (score - best).abs() < 1e-9 and (suspect.score - shown).abs() < 1e-9
    })) else panic("no suspect has the best score")

    listed = unseen.remove(found).nodes.map(id => position_of(history, id))
    figures = rows.remove(found).words().list()[3..7].join(" ")
    for node in listed { expect figures == model_figures(left, node) }
    left.retain(job => not job.judged().any(node => listed.has(node)))
  }

  expect unseen.is_empty()
}

test "the suspects agree with scoring every node afresh" (jobs: List<Job>) {
  expect_model_ranking(jobs, [])
}

// Drawn jobs are wide, so the first suspect usually takes every failure with it. Here most jobs
// have one node.
fn narrow_jobs(edit rng: random.Rng) -> List<Job> {
  var jobs = List<Job>()
  for _ in 0..40 {
    nodes = Mask(if rng.below(5) == 0 { 1 + rng.below(31) } else { 1 << rng.below(5) })
    jobs.push(Job {
      user: User.all[rng.below(4)],
      ending: Ending.all[rng.below(4)],
      start: Seconds(rng.below(20)),
      length: Seconds(rng.below(20)),
      nodes,
      step_nodes: Mask(1 + rng.below(31)),
    })
  }

  jobs
}

test "the suspects agree with the model after an earlier one takes its attempts away" (seed: u64) {
  var rng = random.new(seed)
  expect_model_ranking(narrow_jobs(edit rng), [])
}

fn position_of(history: History, id: Size) -> Int {
  names.find(history.nodes.names[id]) else panic("the model has every node")
}

test "a node is never blamed unless two users failed on it" (jobs: List<Job>, with_steps: Bool) {
  history = history_of(lines_of(jobs, with_steps))
  for suspect in suspects_in(history, 10) {
    for id in suspect.nodes {
      here =
        jobs.filter(job => job.has_failed() and nodes_in(job.nodes).has(position_of(history, id)))
      expect Set.of(here.map(job => job.user)).size >= 2
    }
  }
}

// What `suspects` prints is read back by name, so this doesn't rely on how nodes are numbered.
test "the printed suspects have the failures that their rows say" (jobs: List<Job>) {
  history = history_of(lines_of(jobs, true))
  ranking = Ranking.new(history, none, 10)
  var listed = List<Text>()
  for line in report.suspect_table(ranking).lines()[1..] {
    [_, score, strength, users, _, _, _, list] = line.words().list() else panic("a row is short")
    for name in nodelist.expand(list) {
      here = jobs.filter(job => job.has_failed() and job.judged().any(node => names[node] == name))
      count = users.to_int() else panic("USERS is a number")
      expect 2 <= count <= Set.of(here.map(job => job.user)).size
      expect score.to_float() is some(shown) and shown <= F64(count)
      expect strength == "weak" or count >= 3
      listed.push(name)
    }
  }

  as_one_list = report.suspect_list(ranking)
  expect as_one_list.words().list().flat_map(list => nodelist.expand(list)).sorted()
    == listed.sorted()
}

type Repeat = new_job | array_task | restart
data Retry { how: Repeat, times: u8, has_failed: Bool, nodes: Mask }
type Retries = List<Retry> where it.size <= 4

fn evidence_against(name: Str, history: History) -> Evidence {
  node = history.nodes.id_of(name) else return Evidence {}
  Trials.new(history, Set()).evidence(node)
}

test "one more user adds at most one vote, however they retry" (jobs: List<Job>, retries: Retries) {
  var lines = lines_of(jobs, true)
  without = history_of(lines)
  for Retry { how, times, has_failed, nodes } in retries {
    state = if has_failed { "NODE_FAIL" } else { "COMPLETED" }
    list = nodes_in(nodes).map(node => names[node]).join(",")
    for _ in 0..=times % 32 {
      at = lines.size
      id = match how {
        :new_job => "{at}"
        :array_task => "9000_{at}"
        :restart => "9001"
      }

      lines.push("{id}|eve|{state}|{at}|{at + 1}|{list}")
    }
  }

  with_eve = history_of(lines)
  for name in names {
    (before, after) = (evidence_against(name, without), evidence_against(name, with_eve))
    expect after.witnesses <= before.witnesses + 1
    expect after.observed - after.expected <= before.observed - before.expected + whole
    if before.witnesses == 0 { expect not after.blames_node() }
    if before.witnesses <= 1 { expect not is_strong(after.score()) }
  }
}

// How one user's jobs end on each node, whichever node it is.
type Runs = Int where 0 <= it <= 3
data Habit { failures: Runs, successes: Runs }
type Habits = List<Habit> where it.size <= 8
type NodeCount = Int where 2 <= it <= 12

test "if it makes no difference where a job runs, no node is strong" (
  habits: Habits,
  node_count: NodeCount,
) {
  var lines = List<Text>()
  for node in 0..node_count {
    for user, Habit { failures, successes } in habits {
      for run in 0..failures + successes {
        add_job(edit lines, "u{user}", "n{node}", has_failed: run < failures)
      }
    }
  }

  expect suspects_in(history_of(lines), node_count).all(suspect => not suspect.is_strong())
}

// Bit i says whether a job of this user's failed on names[i].
type Failures = List<Mask> where it.size <= 8

test "room for one more weak suspect adds just that, at the end" (
  jobs: List<Job>,
  failures: Failures,
) {
  var lines = lines_of(jobs, true)
  for user, mask in failures {
    for node in nodes_in(mask) {
      add_job(edit lines, "u{user}", names[node], has_failed: true)
    }
  }

  history = history_of(lines)
  for max_weak in 0..names.size {
    (fewer, more) = (suspects_in(history, max_weak), suspects_in(history, max_weak + 1))
    expect more.first_items(fewer.size) == fewer
    added = more[fewer.size..]
    expect added.size <= 1 and added.all(suspect => not suspect.is_strong())
  }
}

type Kind = outage | repair

// One line of a log. With no `length` its end is Unknown, and an outage with no `nodes` has `*`.
// There are few starts, so that lines often belong to one event.
data Logged { kind: Kind, start: Start, length: Length?, nodes: Mask? }
  where kind is :outage or nodes is not none

type Start = Int where it is 0 | 3 | 4 | 15 | 30
type Length = Int where 0 <= it <= 6
type Lines = List<Logged> where it.size <= 8

const forever = 99

fn Logged.line(self) -> Text {
  end = @length.map(length => "{@start + length}") else "Unknown"
  list = @nodes.map(mask => nodes_in(mask).map(node => names[node]).join(",")) else "*"
  "{@kind.name}|{@start}|{end}|{list}"
}

fn merged(log: [Logged], history: History) -> EventLog {
  log_of(log.map(one => one.line()), history)
}

// A few events, mostly on one node each, so that some of `narrow_jobs` are left.
fn short_log(edit rng: random.Rng) -> List<Logged> {
  var log = List<Logged>()
  for _ in 0..rng.below(8) {
    kind = Kind.all[rng.below(2)]
    log.push(Logged {
      kind,
      start: Start([0, 3, 4, 15, 30][rng.below(5)]),
      length: if rng.below(6) == 0 { none } else { Length(rng.below(7)) },
      nodes: if kind is :outage and rng.below(6) == 0 { none } else { Mask(1 << rng.below(5)) },
    })
  }

  log
}

// The start, kind and end of each event on a node where something ran, or of each repair on any.
fn events_on(node: Int, log: [Logged]) -> List<(Int, Kind, Int)> {
  here =
    log.filter(one => one.nodes is none or one.nodes is some(mask) and nodes_in(mask).has(node))
  Set.of(here.map(one => (Int(one.start), one.kind))).map(((start, kind)) => {
    same = here.filter(one => one.start == start and one.kind == kind)
    (
      start,
      kind,
      same.filter_map(one => one.length.map(length => start + length)).max() else forever,
    )
  })
}

fn Job.is_set_aside(self, log: [Logged]) -> Bool {
  @judged().any(
    node => events_on(node, log)
      .any(((start, kind, end)) => end > @start and (kind is :repair or start <= @start + @length))
  )
}

fn kept(jobs: [Job], log: [Logged]) -> List<Job> { jobs.filter(job => not job.is_set_aside(log)) }

fn time_text(second: Int) -> Text {
  if second == forever { "Unknown" } else { "1970-01-01T00:00:{second.zero_pad(2)}" }
}

// README.md's four conditions for a relapse.
fn has_relapsed(node: Int, jobs: [Job], log: [Logged]) -> Bool {
  ends = events_on(node, log).filter(event => event.1 is :repair).map(event => event.2)
  left = kept(jobs, log)
  here = left.filter(job => job.judged().has(node))
  history = history_of(lines_of(left, true))
  strong = suspects_in(history, names.size).filter(suspect => suspect.is_strong())
  not ends.is_empty()
    and not ends.has(forever)
    and here.size >= 3
    and here.all(job => job.has_failed())
    and Set.of(here.map(job => job.user)).size >= 2
    and not strong.any(suspect => suspect.nodes.any(id => position_of(history, id) == node))
}

fn model_repairs(jobs: [Job], log: [Logged], max_weak: Int) -> List<Text> {
  left = kept(jobs, log)
  history = history_of(lines_of(left, true))
  listed = rows_of(report.suspect_table(Ranking.new(history, none, max_weak)))
    .map(row => row.words().map(word => "{word}"))

  var rows = Map<Text, List<Text>>()
  for node, name in names {
    ends = events_on(node, log).filter(event => event.1 is :repair).map(event => event.2)
    last = ends.max() else continue
    here = left.filter(job => job.judged().has(node))
    failed = here.count(job => job.has_failed())
    result = if last == forever {
      "open"
    } else if has_relapsed(node, jobs, log) {
      "relapsed"
    } else if listed.first_where(row => nodelist.expand(row[7]).has(name)) is some(row) {
      row[2][..]
    } else if here.size - failed > failed {
      "passed"
    } else {
      "unproven"
    }

    cells = "{ends.size} {time_text(last)} {failed} {here.size - failed} {result}"
    rows.get_or_insert(cells, []).push(name)
  }

  rows.map((cells, group) => "{cells} {nodelist.compress(group)}")
}

// The table and the list. But for the relapsed nodes, they're those of the jobs that the log
// leaves.
fn model_suspects(jobs: [Job], log: [Logged], max_weak: Int) -> (Text, Text) {
  history = history_of(lines_of(kept(jobs, log), true))
  plain = report.suspect_table(Ranking.new(history, none, max_weak))
  relapsed = [0, 1, 2, 3, 4].filter(node => has_relapsed(node, jobs, log)).map(node => names[node])
  listed = rows_of(plain).flat_map(row => nodelist.expand(row.words().list()[7])) + relapsed
  list = if listed.is_empty() { "" } else { "{nodelist.compress(listed)}\n" }
  if relapsed.is_empty() { return (plain, list) }
  ("{plain.trim_prefix("No suspect nodes.\n")}Relapsed: {nodelist.compress(relapsed)}\n", list)
}

// Each row's start, end and state.
fn model_timeline(node: Int, jobs: [Job], log: [Logged]) -> List<Text> {
  var rows =
    events_on(node, log).map(((start, kind, end)) => (start, Int(kind), end, "{kind.name}"))
  for job in jobs.filter(one => nodes_in(one.nodes).has(node)) {
    rows.push((job.start, 2, job.start + job.length, job.ending.name.upper_ascii()))
  }

  // It's idle from any end to any later start, if no row is in between.
  covered = rows.map(row => (row.0, row.2))
  for from in Set.of(covered.map(span => span.1)) {
    for to in Set.of(covered.map(span => span.0)) {
      is_idle = from < to and covered.all(((start, end)) => end <= from or to <= start)
      if is_idle { rows.push((from, 3, to, "idle")) }
    }
  }

  rows.sort_by(row => (row.0, row.1, row.2))
  rows.map(((start, _, end, state)) => "{time_text(start)} {time_text(end)} {state}")
}

fn timelines_of(history: History, log: EventLog) -> List<Text> {
  all = List.filled_by(history.nodes.names.size, id => Size(id))
  (timelines, steps) = (Timelines.new(history), StepCounts.new(history, all))
  events = NodeEvents.new(log, all)
  all.map(id => report.node_timeline(history, timelines, steps, id, events.get(id)))
}

fn expect_model_tables(jobs: [Job], lines: [Logged]) {
  expect_model_ranking(jobs, lines)

  history = history_of(lines_of(jobs, true))
  log = merged(lines, history)
  for max_weak in [0, 1, 10] {
    ranking = Ranking.new(history, log, max_weak)
    for at, job in jobs { expect ranking.aside.has(at) == job.is_set_aside(lines) }
    expect rows_of(report.repair_table(ranking)) == model_repairs(jobs, lines, max_weak)
    expect (report.suspect_table(ranking), report.suspect_list(ranking))
      == model_suspects(jobs, lines, max_weak)
  }

  for id, printed in timelines_of(history, log) {
    expect rows_of(printed).map(row => row.words().list()[1..4].join(" "))
      == model_timeline(position_of(history, id), jobs, lines)
  }
}

test "with a log, suspects, repairs and timelines agree with the model" (
  jobs: List<Job>,
  log: Lines,
) {
  expect_model_tables(jobs, log)
}

test "the tables agree with the model when the log leaves many attempts" (seed: u64) {
  var rng = random.new(seed)
  jobs = narrow_jobs(edit rng)
  expect_model_tables(jobs, short_log(edit rng))
}

// Few of `narrow_jobs` leave a node with no success. Here nearly every job fails, and there may be
// few users.
fn failing_jobs(edit rng: random.Rng) -> List<Job> {
  user_count = 1 + rng.below(4)
  var jobs = narrow_jobs(edit rng)
  jobs.truncate(8 + rng.below(24))
  for edit job in jobs {
    job.user = User.all[rng.below(user_count)]
    if job.ending is :completed and rng.below(4) > 0 { job.ending = :failed }
  }

  jobs
}

fn early_repair(edit rng: random.Rng) -> Logged {
  Logged { kind: :repair, start: 0, length: Length(rng.below(4)), nodes: Mask(1 + rng.below(31)) }
}

test "the tables agree with the model when repaired nodes go on failing" (seed: u64) {
  var rng = random.new(seed)
  jobs = failing_jobs(edit rng)
  log = short_log(edit rng)
  expect_model_tables(jobs, log + [early_repair(edit rng)])
}

// The suspects and the repairs.
fn verdicts(jobs: [Job], lines: [Logged]) -> Text {
  history = history_of(lines_of(jobs, true))
  log = merged(lines, history)
  ranking = Ranking.new(history, log, 10)
  report.suspect_table(ranking) + report.repair_table(ranking)
}

test "repeating or reordering a log's events changes no table" (seed: u64, log: Lines) {
  var rng = random.new(seed)
  jobs = narrow_jobs(edit rng)
  var shuffled = log + log.filter(_ => rng.below(2) == 0)
  rng.shuffle(edit shuffled)
  expect verdicts(jobs, shuffled) == verdicts(jobs, log)

  history = history_of(lines_of(jobs, true))
  expect timelines_of(history, merged(shuffled, history))
    == timelines_of(history, merged(log, history))
}

test "failures from before a repair's end blame no node" (seed: u64, earlier: List<Job>) {
  var rng = random.new(seed)
  jobs = narrow_jobs(edit rng)
  log = short_log(edit rng) + [Logged { kind: :repair, start: 4, length: 6, nodes: 1 }]

  // Each is on the repaired node and any others, and may outlast the repair.
  failures = earlier.map(job => Job {
    ..job,
    ending: :node_fail,
    start: Seconds(job.start % 10),
    nodes: Mask(job.nodes | 1),
    step_nodes: Mask(job.step_nodes | 1),
  })

  expect verdicts(jobs + failures, log) == verdicts(jobs, log)
}
