// Rebuilds what ran on the cluster from records that may repeat, and may come in any order.
import ./nodes { NodeSet, NodeTable }
import ./records { Instant, JobRecord, Records, Run, State }

// One run of a job, which has several if it was restarted. `number` counts them from 1.
pub data Attempt {
  job: Text,
  number: Int,
  user: Text,
  state: State,
  start: Instant,
  end: Instant,
  nodes: NodeSet,
} where start <= end

// The attempts are sorted by job, and then by start.
pub data History { nodes: NodeTable, attempts: List<Attempt> }

// A job's record, with its node list expanded.
data Allocation { user: Str, run: read Run, nodes: NodeSet }

// Sorts ids as numbers, so that 9_2 comes before 9_10, and both come before 10.
fn job_order(job: Str) -> (Int, Str, Int, Str) {
  number = job[..job.bytes.find_where(c => not c.is_digit()) else job.size]
  (number.size, number, job.size, job)
}

// Of two records of one run, the one that has got further is from the later dump.
fn progress(run: Run) -> (Bool, Int, Int) {
  (run.state.outcome is not :unfinished, run.end else run.start, Int(run.state))
}

fn Allocation.identity(self) -> (Str, Instant, Str, [Size]) {
  (@run.job[..], @run.start, @user, @nodes.value[..])
}

// Keeps the latest record of each attempt, in the order of a History.
fn distinct_allocations(jobs: [JobRecord], edit nodes: NodeTable) -> List<Allocation> {
  var all = List<Allocation>()
  for job in jobs {
    set = nodes.set_of(job.run.node_list) else panic("the table has every job's nodes")
    all.push(Allocation { user: job.user, run: job.run, nodes: set })
  }

  all.sort_by(one => (one.identity(), progress(one.run)))
  all.reverse()
  all.dedup_by(one => one.identity())
  all.sort_by(one => (job_order(one.run.job), one.run.start, end_order(one.run)))
  all
}

// An attempt with no end comes after any other that started in the same second.
fn end_order(run: Run) -> Int { run.end else Int.max_value() }

fn attempts_of(allocations: [Allocation]) -> List<Attempt> {
  // The dump was made no earlier than this. Steps have no say, or they could lengthen a job.
  last_seen = allocations.map(one => one.run.end else one.run.start).max() else return []

  var attempts = List<Attempt>()
  for tries in allocations.chunks_by(one => (one.run.job[..], one.user)) {
    for at, Allocation { user, run, nodes } in tries {
      end = run.end else tries.get(at + 1)?.run.start else last_seen
      attempts.push(Attempt {
        job: run.job,
        number: at + 1,
        user,
        state: run.state,
        start: run.start,
        end,
        nodes,
      })
    }
  }

  attempts
}

pub fn History.new(records: Records) -> History {
  var nodes = NodeTable.new(records.jobs.map(job => job.run.node_list[..]))
  attempts = attempts_of(distinct_allocations(records.jobs, edit nodes))
  History { nodes, attempts }
}
