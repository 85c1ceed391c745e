// Draws dumps that overlap, and compares what's printed with a slow model of NOTES.md's rules.
// There are so few ids, times and nodes that restarts, ties and reused ids are common.
import ./report
import ./samples { history_of, rows_of }
import ./timeline { StepCounts, Timelines }

// Each set of three nodes, written as the program prints it and in two other ways. They're in the
// order of their nodes, in which n9 comes first, then n09, and then n10.
table Nodes | mask: Int | printed: Str | spelled_out: Str | reordered: Str {
  a         | 0b001     | "n9"         | "n9"             | "n[9,9]"
  ab        | 0b011     | "n[9,09]"    | "n9,n09"         | "n09,n[9-9]"
  abc       | 0b111     | "n[9,09-10]" | "n9,n09,n10"     | "n[09-10],n[9-10]"
  ac        | 0b101     | "n[9-10]"    | "n9,n10"         | "n[10,9]"
  b         | 0b010     | "n09"        | "n09"            | "n0[9]"
  bc        | 0b110     | "n[09-10]"   | "n09,n10"        | "n[1]0,n09"
  c         | 0b100     | "n10"        | "n10"            | "n[1][0]"
}

fn Nodes.has_all(self, other: Nodes) -> Bool { (@mask & other.mask) == other.mask }

// In the order that jobs are listed.
table Job | id: Str {
  task    | "9_2"
  plain   | "10"
}

// In byte order.
table User  | text: Str | is_name: Bool {
  uid       | "101"     | false
  other_uid | "102"     | false
  ann       | "ann"     | true
  bob       | "bob"     | true
}

type Name = User where it.is_name
type Uid = User where not it.is_name

// Of two that end in the same second, the later one here wins.
type State = running | suspended | requeued | completed | failed | node_fail

type Second = Int where 0 <= it <= 5
type Spelling = printed | spelled_out | reordered

// What one dump says about an attempt or a step. `place` decides where its line comes in the input.
// If it has a `uid`, the dump shows that in place of the name.
data Sighting {
  state: State,
  length: Second,
  shows_end: Bool,
  spelling: Spelling,
  place: u8,
  uid: Uid?,
}

type Sightings = List<Sighting> where 1 <= it.size <= 3

data DrawnAttempt { job: Job, user: Name, start: Second, nodes: Nodes, seen: Sightings }
type Attempts = List<DrawnAttempt> where it.size <= 6

// In the order that an attempt's steps are listed, if they start together.
table StepName | text: Str {
  second       | "2"
  tenth        | "10"
  batch        | "batch"
}

type StepStart = Int where 0 <= it <= 8
data DrawnStep { job: Job, name: StepName, start: StepStart, nodes: Nodes, seen: Sightings }
type Steps = List<DrawnStep> where it.size <= 6

data Dumps { attempts: Attempts, steps: Steps }

fn Sighting.word(self) -> Text { @state.name.upper_ascii() }

fn Sighting.is_finished(self) -> Bool { @state is not (:running | :suspended) }

fn Sighting.end(self, start: Int) -> Int? {
  if @is_finished() or @shows_end { start + @length } else { none }
}

fn Sighting.fields(self, start: Int, nodes: Nodes, unit: Int) -> Text {
  list = match @spelling {
    :printed => nodes.printed
    :spelled_out => nodes.spelled_out
    :reordered => nodes.reordered
  }

  end = @end(start).map(second => "{second * unit}") else "Unknown"
  "{@word()}|{start * unit}|{end}|{list}"
}

// With a `unit` of 3600, each of the model's seconds is written as an hour.
fn Dumps.lines(self, unit: Int = 1) -> List<Text> {
  var lines = List<(u8, Text)>()
  for DrawnAttempt { job, user, start, nodes, seen } in @attempts {
    for one in seen {
      shown: User = one.uid else user
      lines.push((one.place, "{job.id}|{shown.text}|{one.fields(start, nodes, unit)}"))
    }
  }

  for DrawnStep { job, name, start, nodes, seen } in @steps {
    for one in seen {
      lines.push((one.place, "{job.id}.{name.text}||{one.fields(start, nodes, unit)}"))
    }
  }

  lines.sorted_by(line => line.0).map(line => line.1)
}

// A finished record wins, then the later end, and then the state.
fn winner(seen: [Sighting]) -> Sighting? {
  try seen.max_by(one => (one.is_finished(), one.end(0) else -1, Int(one.state)))
}

data Try { job: Job, user: User, start: Int, nodes: Nodes, last: Sighting, number: Int, end: Int }

const no_end = 99

// A number stands for the first name that any of its runs was also given to.
fn Dumps.user_behind(self, uid: User) -> User {
  numbered = @attempts.filter(one => one.seen.any(sighting => sighting.uid == uid))
  named = @attempts.filter(one => one.seen.any(sighting => sighting.uid is none))
  met = named.filter(a => numbered.any(b => (a.job, a.start, a.nodes) == (b.job, b.start, b.nodes)))
  met.min_by(one => one.user.text)?.user else uid
}

fn Dumps.tries(self) -> List<Try> {
  var seen = Map<(Job, User, Int, Nodes), List<Sighting>>()
  for one in @attempts {
    for sighting in one.seen {
      user = sighting.uid.map(uid => @user_behind(uid)) else one.user
      seen.get_or_insert((one.job, user, one.start, one.nodes), []).push(sighting)
    }
  }

  var tries = List<Try>()
  for (job, user, start, nodes), all in seen {
    last = winner(all) else panic("each has a sighting")
    tries.push(Try { job, user, start, nodes, last, number: 1, end: last.end(start) else no_end })
  }

  tries.sort_by(one => (Int(one.job), one.start, one.end, -Int(one.user), -Int(one.nodes)))
  latest = tries.map(one => one.last.end(one.start) else one.start).max() else 0
  for at in 0..tries.size {
    Try { job, user, number, end, .. } = tries[at]
    is_restarted = tries.get(at + 1) is some(next) and next.job == job and next.user == user
    if is_restarted { tries[at + 1].number = number + 1 }
    if end == no_end {
      tries[at].end = if is_restarted { tries[at + 1].start } else { latest }
    }
  }

  tries
}

// `owner` is the position of its attempt among the tries, and none for a stray.
data Part { name: StepName, start: Int, nodes: Nodes, last: Sighting, owner: Int? }

// An unfinished attempt that nothing restarted may have run on after the last that's known of it.
fn was_running(tries: [Try], at: Int, second: Int) -> Bool {
  is_open = not tries[at].last.is_finished() and (tries.get(at + 1)?.number else 1) == 1
  tries[at].start <= second and (second <= tries[at].end or is_open)
}

fn Dumps.parts(self) -> List<Part> {
  var seen = Map<(Job, StepName, Int, Nodes), List<Sighting>>()
  for one in @steps {
    seen.get_or_insert((one.job, one.name, one.start, one.nodes), []).extend(one.seen)
  }

  tries = @tries()
  var parts = List<Part>()
  for (job, name, start, nodes), all in seen {
    var owner: Int? = none
    for at, one in tries {
      if one.job == job and was_running(tries, at, start) and one.nodes.has_all(nodes) {
        owner = at
      }
    }

    last = winner(all) else panic("each has a sighting")
    parts.push(Part { name, start, nodes, last, owner })
  }

  parts.sorted_by(part => (part.start, Int(part.name), Int(part.nodes)))
}

fn time_text(second: Int) -> Text { "1970-01-01T00:00:{second.zero_pad(2)}" }

fn Dumps.job_rows(self) -> List<Text> {
  var rows = List<Text>()
  parts = @parts()
  for at, Try { job, user, start, nodes, last, number, end } in @tries() {
    times = "{time_text(start)} {time_text(end)}"
    rows.push("{job.id} {number} {user.text} {last.word()} {times} {nodes.printed}")
    for part in parts.filter(one => one.owner == at) {
      part_end = part.last.end(part.start).map(second => time_text(second)) else "Unknown"
      rows.push(
        "{job.id}.{part.name.text} {number} {user.text} {part.last.word()} "
          + "{time_text(part.start)} {part_end} {part.nodes.printed}"
      )
    }
  }

  rows
}

test "jobs lists each attempt and step once, whatever the order of its records" (dumps: Dumps) {
  lines = dumps.lines()
  for input in [lines, lines.reversed(), lines + lines] {
    history = history_of(input)
    expect rows_of(report.jobs(history, none)) == dumps.job_rows()
    expect history.stray_steps == dumps.parts().count(part => part.owner is none)
  }
}

// The single nodes that some attempt had, in order.
fn Dumps.used_nodes(self) -> List<Nodes> {
  [Nodes.a, :b, :c].filter(node => @attempts.any(one => one.nodes.has_all(node)))
}

fn Dumps.timeline_rows(self, node: Nodes) -> List<Text> {
  var rows = List<(Int, Int, Text)>()
  (tries, parts) = (@tries(), @parts())
  for at, Try { job, user, start, nodes, last, number, end } in tries {
    if not nodes.has_all(node) { continue }
    steps = parts.count(part => part.owner == at and part.nodes.has_all(node))
    rows.push((start, end, "{last.word()} {job.id} {number} {user.text} {steps}"))
  }

  // It's idle from any end to any later start, if nothing ran in between.
  here = tries.filter(one => one.nodes.has_all(node))
  for from in Set.of(here.map(one => one.end)) {
    for to in Set.of(here.map(one => one.start)) {
      is_idle = from < to and here.all(one => one.end <= from or to <= one.start)
      if is_idle { rows.push((from, to, "idle")) }
    }
  }

  rows.sort_by(row => (row.0, row.1))
  rows.map(((start, end, rest)) => "{node.printed} {time_text(start)} {time_text(end)} {rest}")
}

test "a node's timeline has its attempts, their steps and the gaps between them" (dumps: Dumps) {
  history = history_of(dumps.lines())
  timelines = Timelines.new(history)
  expect history.nodes.names == dumps.used_nodes().map(node => "{node.printed}")
  for id, node in dumps.used_nodes() {
    printed = report.node_timeline(history, timelines, StepCounts.new(history, [id]), id, [])
    expect rows_of(printed) == dumps.timeline_rows(node)
  }
}

fn Try.has_failed(self) -> Bool { @last.state is :failed | :node_fail }

fn node_hours(tries: [Try]) -> Int {
  tries.sum(one => (one.end - one.start) * [Nodes.a, :b, :c].count(node => one.nodes.has_all(node)))
}

fn usage_row(name: Str, tries: [Try]) -> Text {
  failed = tries.filter(one => one.has_failed())
  "{name} {tries.count(one => one.number == 1)} {tries.size} {failed.size} "
    + "{node_hours(tries)}.00 {node_hours(failed)}.00"
}

test "usage has a row for each user, which no step or repeated record changes" (dumps: Dumps) {
  tries = dumps.tries()
  var users = tries.group_by(one => one.user).map((user, own) => (user, own))
  users.sort_by(((user, own)) => (-node_hours(own), Int(user)))
  expect rows_of(report.usage_by_user(history_of(dumps.lines(3600))))
    == users.map(((user, own)) => usage_row(user.text, own)) + [usage_row("(total)", tries)]
}

test "usage has each node in one row, which no step or repeated record changes" (dumps: Dumps) {
  var masks = Map<Text, Int>()
  for node in dumps.used_nodes() {
    here = dumps.tries().filter(one => one.nodes.has_all(node))
    hours = List.filled_by(12, hour => here.any(one => one.start <= hour < one.end))
    totals = "{here.size} {here.count(one => one.has_failed())} {hours.count(busy => busy)}.00"
    masks.get_or_insert(totals, 0) += node.mask
  }

  expect rows_of(report.usage_by_node(history_of(dumps.lines(3600))))
    == masks.map((totals, mask) => {
      nodes = Nodes.all.first_where(one => one.mask == mask) else panic("every set is in the table")
      "{totals} {nodes.printed}"
    })
}
