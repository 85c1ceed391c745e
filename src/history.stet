// Rebuilds what ran on the cluster from records that may repeat, and may come in any order.
part proofs/history

import ./instants { Instant }
import ./nodelist { is_number }
import ./nodes { NodeSet, NodeTable, has_node, has_one_set, is_rising, recompressed, stands_for }
import ./notation { has_just, is_digits, names_in }
import ./records { JobRecord, Records, Run, State, StepRecord }

// A part of an attempt. Its times are only shown, and nothing adds them up.
pub data Step { name: Text, state: State, start: Instant, end: Instant?, nodes: NodeSet }

// One run of a job, which has several if it was restarted. `number` counts them from 1.
pub data Attempt {
  job: Text,
  number: Int,
  user: Text,
  state: State,
  start: Instant,
  end: Instant,
  nodes: NodeSet,
  steps: List<Step> = [],
} where start <= end

pub fn Attempt.has_failed(self) -> Bool { @state.outcome is :failure }

// The attempts are sorted by job, and then by start. A stray step is one that fits none of them.
pub type History {
  pub readonly nodes: NodeTable,
  pub readonly attempts: List<Attempt>,
  pub readonly stray_steps: Int = 0,
}
  claim every attempt in @attempts { is_rising(attempt.nodes.value) }
  claim is_in_job_order(@attempts)

// A record, with its node list expanded. `label` is a job's user, or a step's name.
data Allocation { label: Str, run: read Run, nodes: NodeSet }

// Sorts ids as numbers, so that 9_2 comes before 9_10, and both come before 10.
fn job_order(job: Str) -> (Int, Str, Int, Str) {
  number = job[..job.bytes.find_where(c => not c.is_digit()) else job.size]
  (number.size, number, job.size, job)
}

// A finished record wins over an unfinished one, then the later end, and then the state.
spec fn is_later(a: Run, b: Run) -> Bool {
  a_is_over = a.state is not (:pending | :running | :suspended)
  b_is_over = b.state is not (:pending | :running | :suspended)
  if a_is_over != b_is_over { return a_is_over }
  if a.end == b.end { return Int(a.state) > Int(b.state) }
  a.end is some(a_end) and if b.end is some(b_end) { a_end > b_end }
}

// Of two records of one run, the one that has got further is from the later dump. Records only tie
// if they say the same, or else the order of the dumps would decide.
fn progress(run: Run) -> (Bool, Int, Int) {
  (run.state.outcome is not :unfinished, run.end else -1, Int(run.state))
}

// It has the nodes and not their list, since two dumps may write one list in different ways.
fn Allocation.identity(self) -> (Str, Instant, Int, Str, [Size]) {
  (@run.job[..], @run.start, @label.size, @label, @nodes.value[..])
}

// Keeps the latest record of each run, from the greatest identity down.
fn keep_latest(edit all: List<Allocation>) {
  claim is_latest_of(all, old all)

  all.sort_by(one => (one.identity(), progress(one.run)))
  all.reverse()
  proof sorting_groups(all)
  proof keeps_first_of_each(all)
  all.dedup_by(one => one.identity())
}

// What the records of one run have in common, whichever user they give it to.
fn Allocation.run_key(self) -> (Str, Instant, [Size]) {
  (@run.job[..], @run.start, @nodes.value[..])
}

// Finds the record of this run that has the first label.
fn find_run(sorted: [Allocation], one: Allocation) -> Size? {
  proved require are_by_run(sorted)
  claim if result is some(at) { at < sorted.size and sorted[at].shares_run(one) }
  claim every other in sorted {
    if other.shares_run(one) { result is some(at) and sorted[at].label <= other.label }
  }

  first = sorted.partition_point(other => other.run_key() < one.run_key())
  if sorted.get(first) is some(found) and found.run_key() == one.run_key() { first } else { none }
}

// A dump has a user's number if their name couldn't be looked up. For each number, this finds the
// first name that one of its runs is also given to.
fn names_by_number(all: [Allocation]) -> Map<Str, Str> {
  claim are_names_met(result, all) and are_first_names(result, all, all)

  var names = Map<Str, Str>()
  numbered = all.filter(one => is_number(one.label))
  if numbered.is_empty() { return names }

  var named = all.filter(one => not is_number(one.label))
  named.sort_by(one => (one.run_key(), one.label))
  for done, one in numbered {
    invariant are_names_met(names, all) and are_first_names(names, numbered[..done], all)

    first = find_run(named, one) else continue
    name = named[first].label
    names[one.label] = min(name, names.get(one.label) else name)
  }

  names
}

// Keeps the latest record of each attempt, in the order of a History.
fn distinct_allocations(jobs: [JobRecord], edit nodes: NodeTable) -> List<Allocation> {
  claim nodes.names == old nodes.names
  claim are_allocations_of(result, jobs, nodes.names)
  claim are_in_order(result)

  var all = List<Allocation>()
  for at, job in jobs {
    invariant nodes.names == old nodes.names and all.size == at
    invariant are_as_written(all, jobs, nodes.names)

    set = nodes.set_of(job.run.node_list) else panic("the table has every job's nodes")
    all.push(Allocation { label: job.user, run: job.run, nodes: set })
  }

  names = names_by_number(all)
  proof finds_users_behind(names, all, jobs, nodes)
  for edit one in all { one.label = names.get(one.label) else one.label }
  prove every at in 0..jobs.size { all[at].is_from(jobs[at], jobs, nodes.names) }

  keep_latest(edit all)
  all.sort_by(one => run_order(one.run))
  prove are_in_order(all)
  all
}

// An attempt with no end comes after any other that started in the same second.
fn run_order(run: Run) -> ((Int, Str, Int, Str), Instant, Int) {
  (job_order(run.job), run.start, run.end else Int.max_value())
}

// When the same job's next attempt started, if it has one.
fn restart_after(allocations: [Allocation], at: Size) -> Instant? {
  next = try allocations.get(at + 1)
  if next.run.job != allocations[at].run.job or next.label != allocations[at].label { return none }
  next.run.start
}

fn attempts_of(allocations: [Allocation]) -> List<Attempt> {
  claim are_attempts_of(result, allocations)

  // The dump was made no earlier than this. Steps have no say, or they could lengthen a job.
  last_seen = allocations.map(one => one.run.end else one.run.start).max() else return []

  var attempts = List<Attempt>(), number = 1
  for at, Allocation { label: user, run, nodes } in allocations {
    restart = restart_after(allocations, at)
    end = run.end else restart else last_seen
    attempts.push(Attempt {
      job: run.job,
      number,
      user,
      state: run.state,
      start: run.start,
      end,
      nodes,
    })

    number = if restart is none { 1 } else { number + 1 }
  }

  attempts
}

// Keeps the latest record of each step, from the latest start down. A step with a node that no job
// had can't fit any attempt, so those are only counted.
fn distinct_steps(steps: [StepRecord], edit nodes: NodeTable) -> (List<Allocation>, Int) {
  claim nodes.names == old nodes.names
  claim every one in result.0 {
    any record in steps { one.is_step_in(record, nodes.names) }
  }

  var all = List<Allocation>(), elsewhere = Set<(Str, Instant, Str, Text)>()
  for StepRecord { name, run } in steps {
    if nodes.set_of(run.node_list) is some(set) {
      all.push(Allocation { label: name, run, nodes: set })
    } else {
      elsewhere.add((run.job[..], run.start, name[..], recompressed(run.node_list)))
    }
  }

  keep_latest(edit all)
  (all, elsewhere.size)
}

// A step may outlast its attempt while it's cleaned up, so only its start has to be inside. An
// unfinished attempt may have run on after the last that's known of it, but not after its restart.
fn Attempt.can_hold(self, step: Step, is_restarted: Bool) -> Bool {
  is_open = @state.outcome is :unfinished and not is_restarted
  is_in_time = @start <= step.start and (step.start <= @end or is_open)
  is_in_time and step.nodes.value.all(node => has_node(@nodes.value, node))
}

// It's one of the job's attempts, it was running when the step began, and it had all its nodes.
spec fn could_have_run(attempts: [Attempt], at: Int, job: Str, step: Step) -> Bool {
  attempt = attempts.get(at) else return false
  is_last = if attempts.get(at + 1) is some(next) { next.number <= 1 }
  attempt.job == job
    and attempt.start <= step.start
    and (step.start <= attempt.end or is_last and attempt.state is :pending | :running | :suspended)
    and every node in step.nodes.value { attempt.nodes.value.has(node) }
}

// Finds the latest attempt of the job that could have run the step.
fn find_attempt(attempts: [Attempt], job: Str, step: Step) -> Size? {
  proved require is_in_job_order(attempts), every one in attempts { is_rising(one.nodes.value) }
  claim if result is some(at) { could_have_run(attempts, at, job, step) }
  claim every other in 0..attempts.size {
    if could_have_run(attempts, other, job, step) { result is some(at) and other <= at }
  }

  key = (job_order(job), step.start)
  for at in reverse 0..attempts.partition_point(one => (job_order(one.job), one.start) <= key) {
    invariant every later in at..attempts.size { not could_have_run(attempts, later, job, step) }

    if attempts[at].job != job { break }
    is_restarted = attempts.get(at + 1) is some(next) and next.number > 1
    if attempts[at].can_hold(step, is_restarted) { return at }
  }

  none
}

// In node-seconds.
pub spec fn time_held(attempts: [Attempt]) -> Int {
  attempts.sum(attempt => (attempt.end - attempt.start) * attempt.nodes.value.size)
}

pub spec fn same_but_for_steps(a: [Attempt], b: [Attempt]) -> Bool {
  a.size == b.size
    and every at in 0..a.size { identical(a[at], Attempt { ..b[at], steps: a[at].steps }) }
}

// The record has the step's job, name, state and times, and its list names just the step's nodes.
spec fn is_recorded_in(step: Step, job: Str, record: StepRecord, names: [Text]) -> Bool {
  record.run.job == job
    and record.name == step.name
    and (record.run.state, record.run.start, record.run.end) == (step.state, step.start, step.end)
    and stands_for(record.run.node_list, step.nodes.value, names)
}

spec fn has_recorded_steps(attempts: [Attempt], steps: [StepRecord], names: [Text]) -> Bool {
  every attempt in attempts {
    every step in attempt.steps {
      any record in steps { is_recorded_in(step, attempt.job, record, names) }
    }
  }
}

// Returns false if the step fits no attempt.
fn History.attach(edit self, record: Allocation) -> Bool {
  claim same_but_for_steps(@attempts, old @attempts) and @nodes.names == old @nodes.names
  claim every steps: List<StepRecord> {
    if has_recorded_steps(old @attempts, steps, @nodes.names)
        and (any one in steps { record.is_step_in(one, @nodes.names) }) {
      has_recorded_steps(@attempts, steps, @nodes.names)
    }
  }

  Allocation { label: name, run, nodes } = record
  step = Step { name, state: run.state, start: run.start, end: run.end, nodes }
  at = find_attempt(@attempts, run.job, step) else return false
  @attempts[at].steps.push(step)
  true
}

// The records give one run to a number and to a name.
spec fn meets(numbered: JobRecord, named: JobRecord) -> Bool {
  is_digits(numbered.user)
    and not is_digits(named.user)
    and numbered.run.job == named.run.job
    and numbered.run.start == named.run.start
    and has_just(names_in(numbered.run.node_list), names_in(named.run.node_list))
}

// A number stands for the first name that it meets. Any other user stands for themselves.
spec fn user_behind(user: [u8], jobs: [JobRecord]) -> [u8] {
  opaque
  met = jobs.filter(named => any own in jobs { own.user == user and meets(own, named) })
  met.map(named => named.user.bytes).min() else user
}

// The record has the attempt's job, user and start, and its list names just the attempt's nodes.
spec fn is_about(record: JobRecord, attempt: Attempt, jobs: [JobRecord], names: [Text]) -> Bool {
  record.run.job == attempt.job
    and user_behind(record.user, jobs) == attempt.user
    and record.run.start == attempt.start
    and stands_for(record.run.node_list, attempt.nodes.value, names)
}

spec fn has_each_once(attempts: [Attempt], jobs: [JobRecord], names: [Text]) -> Bool {
  every record in jobs {
    (any attempt in attempts { is_about(record, attempt, jobs, names) })
      and every j in 0..attempts.size {
        every i in 0..j {
          not (is_about(record, attempts[i], jobs, names)
            and is_about(record, attempts[j], jobs, names))
        }
      }
  }
}

// The attempt has this record's state and any end, and no record of it is later.
spec fn follows(attempt: Attempt, record: JobRecord, jobs: [JobRecord], names: [Text]) -> Bool {
  is_about(record, attempt, jobs, names)
    and attempt.state == record.run.state
    and (record.run.end is none or record.run.end == attempt.end)
    and every other in jobs {
      if is_about(other, attempt, jobs, names) { not is_later(other.run, record.run) }
    }
}

spec fn follows_latest(attempts: [Attempt], jobs: [JobRecord], names: [Text]) -> Bool {
  every attempt in attempts {
    any record in jobs { follows(attempt, record, jobs, names) }
  }
}

fn History.without_steps(jobs: [JobRecord]) -> History {
  claim has_each_once(result.attempts, jobs, result.nodes.names)
  claim follows_latest(result.attempts, jobs, result.nodes.names)
  claim every attempt in result.attempts { attempt.steps.size == 0 }

  var nodes = NodeTable.new(jobs.map(job => job.run.node_list[..]))
  allocations = distinct_allocations(jobs, edit nodes)
  attempts = attempts_of(allocations)
  proof counts_each_once(attempts, allocations, jobs, nodes)
  History { nodes, attempts }
}

pub fn History.new(records: Records) -> History {
  // Each job's record is about exactly one attempt, however often it comes and in whatever order.
  claim has_each_once(result.attempts, records.jobs, result.nodes.names)

  // No attempt is made up, and each is as its latest record has it.
  claim follows_latest(result.attempts, records.jobs, result.nodes.names)

  // Each step is as one of its job's records has it.
  claim has_recorded_steps(result.attempts, records.steps, result.nodes.names)

  // Steps never add an attempt, or change one's user, state, times or nodes.
  claim same_but_for_steps(result.attempts, History.without_steps(records.jobs).attempts)
  claim result.nodes.names == History.without_steps(records.jobs).nodes.names
  claim time_held(result.attempts) == time_held(History.without_steps(records.jobs).attempts)

  var history = History.without_steps(records.jobs)
  (steps, elsewhere) = distinct_steps(records.steps, edit history.nodes)
  history.stray_steps = elsewhere
  for step in reverse steps {
    if not history.attach(step) { history.stray_steps += 1 }
  }

  history
}
