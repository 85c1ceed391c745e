// Checks which nodes are strong on clusters whose health is known. Nothing here knows how a score
// is worked out. The seeds are fixed, since any rule is sometimes fooled by chance.
import random
import ./samples { add_job, history_of }
import ./suspects

data Job { user: Int, node: Int, has_failed: Bool }

// The numbers of the strong nodes, in order.
fn strong_nodes(jobs: [Job]) -> List<Int> {
  var lines = List<Text>()
  for job in jobs {
    add_job(edit lines, "u{job.user}", "n{job.node}", job.has_failed)
  }

  history = history_of(lines)
  ids = suspects.rank(history, 0, Set()).flat_map(suspect => suspect.nodes)
  ids.map(id => history.nodes.names[id][1..].to_int() else panic("a node has a number")).sorted()
}

fn first_nodes(count: Int) -> List<Int> { List.filled_by(count, node => node) }

// Each job goes to any node, and has the same chance of failing wherever it goes.
data Workload { users: Int, jobs_each: Int, nodes: Int, percent_failing: Int }

fn Workload.draw(self, edit rng: random.Rng) -> List<Job> {
  var jobs = List<Job>()
  for at in 0..@users * @jobs_each {
    node = rng.below(@nodes)
    jobs.push(Job { user: at % @users, node, has_failed: rng.below(100) < @percent_failing })
  }

  jobs
}

test "broken nodes are all strong, however many jobs they kill" {
  (broken, killed_each) = (each(1, 2, 3, 5, 8, 16), each(1, 4, 40))
  var jobs = List.filled_by(120, at => Job { user: at / 10, node: 20 + at % 20, has_failed: false })
  for at in 0..12 * broken * killed_each {
    jobs.push(Job { user: at % 12, node: at / 12 % broken, has_failed: true })
  }

  expect strong_nodes(jobs) == first_nodes(broken)
}

test "nodes that break in a busy day, and then take most of the queue, are all strong" {
  var rng = random.new(u64(each(0..3)))
  (broken, nodes) = each((2, 8), (2, 100), (4, 20), (10, 100))
  var jobs = Workload { users: 30, jobs_each: 30, nodes, percent_failing: 5 }.draw(edit rng)
  for _ in 0..3000 {
    jobs.push(Job { user: rng.below(30), node: rng.below(broken), has_failed: true })
  }

  expect strong_nodes(jobs) == first_nodes(broken)
}

test "a lone node that fails 30% of a month's jobs is strong" {
  var rng = random.new(u64(each(0..3)))
  var jobs = Workload { users: 80, jobs_each: 60, nodes: 16, percent_failing: 10 }.draw(edit rng)
  for edit job in jobs {
    if job.node == 0 { job.has_failed = rng.below(100) < 30 }
  }

  expect strong_nodes(jobs) == [0]
}

// These look most like broken nodes, so a rule that simply ignores a run of failures blames them.
test "no node is strong because broken jobs were repeated on whichever nodes were free" {
  var rng = random.new(u64(each(0..3)))
  var jobs = Workload { users: 60, jobs_each: 40, nodes: 20, percent_failing: 2 }.draw(edit rng)
  for user in 0..60 {
    node = rng.below(20)
    for run in 0..60 {
      jobs.push(Job { user, node: (node + run % 2) % 20, has_failed: true })
    }
  }

  expect strong_nodes(jobs) == []
}

test "a healthy cluster seldom has a strong node, however few jobs its users have" {
  workload = each(
    Workload { users: 500, jobs_each: 3, nodes: 8, percent_failing: 10 },
    Workload { users: 200, jobs_each: 1, nodes: 4, percent_failing: 10 },
    Workload { users: 40, jobs_each: 1, nodes: 4, percent_failing: 20 },
    Workload { users: 400, jobs_each: 2, nodes: 2, percent_failing: 30 },
    Workload { users: 600, jobs_each: 1, nodes: 50, percent_failing: 10 },
    Workload { users: 600, jobs_each: 1, nodes: 6, percent_failing: 70 },
  )

  var rng = random.new(1), drained = 0
  for _ in 0..20 {
    if not strong_nodes(workload.draw(edit rng)).is_empty() { drained += 1 }
  }

  expect drained <= 1
}

test "newcomers who fail more than the regular users make no node strong" {
  var rng = random.new(u64(each(0..3)))
  regulars = Workload { users: 100, jobs_each: 20, nodes: 4, percent_failing: 2 }.draw(edit rng)
  newcomers = Workload { users: 200, jobs_each: 1, nodes: 4, percent_failing: 30 }.draw(edit rng)
  expect strong_nodes(newcomers + regulars.map(job => Job { ..job, user: job.user + 200 })) == []
}

test "among users with few jobs, just the bad nodes are strong, whatever one more user does" {
  var rng = random.new(u64(each(0..2)))
  (bad, nodes) = each((1, 2), (1, 4), (3, 8))
  var jobs =
    Workload { users: 400, jobs_each: each(1, 3), nodes, percent_failing: 10 }.draw(edit rng)
  for edit job in jobs {
    if job.node < bad { job.has_failed = rng.below(100) < 60 }
  }

  // That user may run on every node, and on many that nobody else uses.
  if each(none, true, false) is some(has_failed) {
    for run in 0..1000 { jobs.push(Job { user: 400, node: run % 200, has_failed }) }
  }

  expect strong_nodes(jobs) == first_nodes(bad)
}

test "broken nodes that take most of the users' only jobs are still strong" {
  var rng = random.new(u64(each(0..3)))
  broken = each(2, 3, 5)
  var jobs = Workload { users: 100, jobs_each: 1, nodes: 20, percent_failing: 5 }.draw(edit rng)
  for user in 100..500 {
    jobs.push(Job { user, node: rng.below(broken), has_failed: true })
  }

  expect strong_nodes(jobs) == first_nodes(broken)
}
