// Rebuilds what ran on the cluster from records that may repeat, and may come in any order.
import ./nodes { NodeSet, NodeTable, has_node, recompressed }
import ./records { Instant, JobRecord, Records, Run, State, StepRecord }

// A part of an attempt. Its times are only shown, and nothing adds them up.
pub data Step { name: Text, state: State, start: Instant, end: Instant?, nodes: NodeSet }

// One run of a job, which has several if it was restarted. `number` counts them from 1.
pub data Attempt {
  job: Text,
  number: Int,
  user: Text,
  state: State,
  start: Instant,
  end: Instant,
  nodes: NodeSet,
  steps: List<Step> = [],
} where start <= end

pub fn Attempt.has_failed(self) -> Bool { @state.outcome is :failure }

// The attempts are sorted by job, and then by start. A stray step is one that fits none of them.
pub data History { nodes: NodeTable, attempts: List<Attempt>, stray_steps: Int = 0 }

// A record, with its node list expanded. `label` is a job's user, or a step's name.
data Allocation { label: Str, run: read Run, nodes: NodeSet }

// Sorts ids as numbers, so that 9_2 comes before 9_10, and both come before 10.
fn job_order(job: Str) -> (Int, Str, Int, Str) {
  number = job[..job.bytes.find_where(c => not c.is_digit()) else job.size]
  (number.size, number, job.size, job)
}

// Of two records of one run, the one that has got further is from the later dump. Records only tie
// if they say the same, or else the order of the dumps would decide.
fn progress(run: Run) -> (Bool, Int, Int) {
  (run.state.outcome is not :unfinished, run.end else -1, Int(run.state))
}

// It has the nodes and not their list, since two dumps may write one list in different ways.
fn Allocation.identity(self) -> (Str, Instant, Int, Str, [Size]) {
  (@run.job[..], @run.start, @label.size, @label, @nodes.value[..])
}

// Keeps the latest record of each run, from the greatest identity down.
fn keep_latest(edit all: List<Allocation>) {
  all.sort_by(one => (one.identity(), progress(one.run)))
  all.reverse()
  all.dedup_by(one => one.identity())
}

// Keeps the latest record of each attempt, in the order of a History.
fn distinct_allocations(jobs: [JobRecord], edit nodes: NodeTable) -> List<Allocation> {
  var all = List<Allocation>()
  for job in jobs {
    set = nodes.set_of(job.run.node_list) else panic("the table has every job's nodes")
    all.push(Allocation { label: job.user, run: job.run, nodes: set })
  }

  keep_latest(edit all)
  all.sort_by(one => (job_order(one.run.job), one.run.start, end_order(one.run)))
  all
}

// An attempt with no end comes after any other that started in the same second.
fn end_order(run: Run) -> Int { run.end else Int.max_value() }

fn attempts_of(allocations: [Allocation]) -> List<Attempt> {
  // The dump was made no earlier than this. Steps have no say, or they could lengthen a job.
  last_seen = allocations.map(one => one.run.end else one.run.start).max() else return []

  var attempts = List<Attempt>()
  for tries in allocations.chunks_by(one => (one.run.job[..], one.label)) {
    for at, Allocation { label: user, run, nodes } in tries {
      end = run.end else tries.get(at + 1)?.run.start else last_seen
      attempts.push(Attempt {
        job: run.job,
        number: at + 1,
        user,
        state: run.state,
        start: run.start,
        end,
        nodes,
      })
    }
  }

  attempts
}

// Keeps the latest record of each step, from the latest start down. A step with a node that no job
// had can't fit any attempt, so those are only counted.
fn distinct_steps(steps: [StepRecord], edit nodes: NodeTable) -> (List<Allocation>, Int) {
  var all = List<Allocation>(), elsewhere = Set<(Str, Instant, Str, Text)>()
  for StepRecord { name, run } in steps {
    if nodes.set_of(run.node_list) is some(set) {
      all.push(Allocation { label: name, run, nodes: set })
    } else {
      elsewhere.add((run.job[..], run.start, name[..], recompressed(run.node_list)))
    }
  }

  keep_latest(edit all)
  (all, elsewhere.size)
}

// A step may outlast its attempt while it's cleaned up, so only its start has to be inside. An
// unfinished attempt may have run on after the last that's known of it, but not after its restart.
fn Attempt.can_hold(self, step: Step, is_restarted: Bool) -> Bool {
  is_open = @state.outcome is :unfinished and not is_restarted
  is_in_time = @start <= step.start and (step.start <= @end or is_open)
  is_in_time and step.nodes.value.all(node => has_node(@nodes.value, node))
}

// Finds the latest attempt of the job that could have run the step.
fn find_attempt(attempts: [Attempt], job: Str, step: Step) -> Size? {
  key = (job_order(job), step.start)
  for at in reverse 0..attempts.partition_point(one => (job_order(one.job), one.start) <= key) {
    if attempts[at].job != job { break }
    is_restarted = attempts.get(at + 1) is some(next) and next.number > 1
    if attempts[at].can_hold(step, is_restarted) { return at }
  }

  none
}

// In node-seconds.
pub spec fn time_held(attempts: [Attempt]) -> Int {
  attempts.sum(attempt => (attempt.end - attempt.start) * attempt.nodes.value.size)
}

spec fn same_but_for_steps(a: [Attempt], b: [Attempt]) -> Bool {
  a.size == b.size
    and every at in 0..a.size { identical(a[at], Attempt { ..b[at], steps: a[at].steps }) }
}

// Returns false if the step fits no attempt.
fn History.attach(edit self, record: Allocation) -> Bool {
  claim same_but_for_steps(@attempts, old @attempts)

  Allocation { label: name, run, nodes } = record
  step = Step { name, state: run.state, start: run.start, end: run.end, nodes }
  at = find_attempt(@attempts, run.job, step) else return false
  @attempts[at].steps.push(step)
  true
}

fn History.without_steps(jobs: [JobRecord]) -> History {
  var nodes = NodeTable.new(jobs.map(job => job.run.node_list[..]))
  attempts = attempts_of(distinct_allocations(jobs, edit nodes))
  History { nodes, attempts }
}

pub fn History.new(records: Records) -> History {
  // Steps never add an attempt, or change one's user, state, times or nodes.
  claim same_but_for_steps(result.attempts, History.without_steps(records.jobs).attempts)
  claim time_held(result.attempts) == time_held(History.without_steps(records.jobs).attempts)

  var history = History.without_steps(records.jobs)
  (steps, elsewhere) = distinct_steps(records.steps, edit history.nodes)
  history.stray_steps = elsewhere
  for step in reverse steps {
    if not history.attach(step) { history.stray_steps += 1 }
  }

  history
}
