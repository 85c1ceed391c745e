// Compares scores with README.md's formula, among enough users for all of it to apply.
import random
import ./samples { add_job, history_of }
import ./trials { Trials }

const node_count = 4
const user_count = 24

// It ran on the nodes from `first` to `last`.
data Job { user: Int, first: Int, last: Int, has_failed: Bool }

fn Job.ran_on(self, node: Int) -> Bool { @first <= node <= @last }

// A user's attempts on a node, and the share of them that failed.
data Cell { user: Int, node: Int, runs: F64, rate: F64 }

fn cells_of(jobs: [Job]) -> List<Cell> {
  var cells = List<Cell>()
  for user in 0..user_count {
    for node in 0..node_count {
      here = jobs.filter(job => job.user == user and job.ran_on(node))
      (runs, failures) = (F64(here.size), F64(here.count(job => job.has_failed)))
      if runs > 0.0 { cells.push(Cell { user, node, runs, rate: failures / runs }) }
    }
  }

  cells
}

fn Cell.others(self, cells: [Cell]) -> List<Cell> {
  cells.filter(cell => cell.user == @user and cell.node != @node)
}

fn average(cells: [Cell], weight: fn(Cell) -> F64) -> F64 {
  if cells.is_empty() {
    0.0
  } else {
    cells.sum(cell => weight(cell) * cell.rate) / cells.sum(weight)
  }
}

// `left` has the jobs that no suspect has taken away.
fn model_score(node: Int, jobs: [Job], left: [Job]) -> F64 {
  (all, cells) = (cells_of(jobs), cells_of(left))
  weights = List.filled_by(node_count, at => {
    here = all.filter(cell => cell.node == at)
    min((here.sum(cell => 1.0 - cell.rate) + 5.0) / here.sum(cell => cell.rate), 1.0)
  })

  usual = if Set.of(jobs.filter(job => not job.has_failed).map(job => job.user)).size < 10 {
    0.0
  } else {
    average(
      all.filter(cell => cell.node != node),
      cell => weights[cell.node] / (1.0 + cell.others(all).sum(other => other.runs)),
    )
  }

  var votes = 0.0, variance = 1.0
  for here in cells.filter(cell => cell.node == node) {
    others = here.others(cells)
    runs = others.sum(cell => cell.runs)
    elsewhere = (average(others, cell => weights[cell.node]) * runs + usual) / (runs + 1.0)
    votes += here.rate - elsewhere
    variance += elsewhere + usual / (runs + 1.0)
  }

  votes / variance.sqrt()
}

test "each node's score is the model's, before and after a suspect's jobs go" (seed: u64) {
  var rng = random.new(seed), jobs = List<Job>()
  tenths_failing = List.filled_by(node_count, _ => rng.below(11))
  for _ in 0..1 + rng.below(100) {
    first = rng.below(node_count)
    last = min(first + rng.below(4) / 3, node_count - 1)
    has_failed = rng.below(10) < tenths_failing[first]
    jobs.push(Job { user: rng.below(user_count), first, last, has_failed })
  }

  var lines = List<Text>()
  for job in jobs {
    add_job(edit lines, "u{job.user}", "n[{job.first}-{job.last}]", job.has_failed)
  }

  history = history_of(lines)
  var trials = Trials.new(history, Set()), left = copy jobs
  for suspect in 0..node_count {
    for node in 0..node_count {
      id = history.nodes.id_of("n{node}") else continue
      expect (trials.evidence(id).score() - model_score(node, jobs, left)).abs() < 1e-9
    }

    trials.take_away([history.nodes.id_of("n{suspect}") else continue])
    left.retain(job => not job.ran_on(suspect))
  }
}
