// Weighs what the attempts say against one node.
//
// Each user who ran there is compared with themselves: how often did their attempts fail on this
// node, and how often on all the others? The difference is their vote. It's at most one however
// often they tried, and it's close to nothing if their jobs fail wherever they run.
import ./history { Attempt, History, Step }
import ./nodes { NodeId, NodeSet }
import ./records { Instant }

// Rates are in millionths, so that their sums are exact and equal evidence compares as equal.
const whole = 1_000_000
type Rate = Int where 0 <= it <= whole

// A score counts standard deviations, roughly, so chance seldom reaches this one.
const strong_score = 3.0

// An attempt that completed or failed, and the nodes that it says something about.
data Trial { user: Size, has_failed: Bool, end: Instant, nodes: NodeSet }

// A user's trials, each counted once for each node.
data Tally { runs: Size = 0, failures: Size = 0 } where failures <= runs

// `by_node` has each node's trials, with each user's next to each other.
pub type Trials { all: List<Trial>, by_node: List<List<Size>>, by_user: List<Tally> }

// - `witnesses` counts the users who failed more often here than elsewhere.
// - `observed` adds up the users' failure rates here, and `expected` their rates elsewhere.
// - `failures` identifies the trials that failed here.
pub data Evidence {
  witnesses: Int = 0,
  observed: Int = 0,
  expected: Int = 0,
  failures: List<Size> = [],
  successes: Int = 0,
}

// The batch and extern steps only wrap the job, so their failure doesn't show where it went wrong.
fn is_numbered(step: Step) -> Bool { step.name.get(0) is some('0'..='9') }

// If some of a failed attempt's steps failed in the same way, only their nodes are implicated.
fn nodes_on_trial(attempt: Attempt) -> NodeSet {
  if not attempt.has_failed() { return attempt.nodes }

  var implicated = Set<NodeId>()
  for step in attempt.steps {
    if is_numbered(step) and step.state == attempt.state { implicated.extend(step.nodes.value) }
  }

  if implicated.is_empty() { return attempt.nodes }
  Frozen.of(attempt.nodes.value.filter(node => implicated.has(node)))
}

pub fn Trials.new(history: History) -> Trials {
  var all = List<Trial>(), user_ids = Map<Text, Size>()
  for attempt in history.attempts {
    if attempt.state.outcome is :neutral | :unfinished { continue }
    user = user_ids.get_or_insert(attempt.user, user_ids.size)
    all.push(Trial {
      user,
      has_failed: attempt.has_failed(),
      end: attempt.end,
      nodes: nodes_on_trial(attempt),
    })
  }

  all.sort_by_int(trial => trial.user)
  Trials.indexed(all, history.nodes.names.size, user_ids.size)
}

fn Trials.indexed(take all: List<Trial>, node_count: Size, user_count: Size) -> Trials {
  var by_node = List.filled(node_count, List<Size>())
  var by_user = List.filled(user_count, Tally {})
  for at, trial in all {
    for node in trial.nodes.value { by_node[node].push(at) }
    by_user[trial.user].add(trial.nodes.value.size, trial.has_failed)
  }

  Trials { all, by_node, by_user }
}

fn Tally.add(edit self, runs: Size, has_failed: Bool) {
  self = Tally {
    runs: @runs + runs,
    failures: if has_failed { @failures + runs } else { @failures },
  }
}

fn rate(failures: Int, runs: Int) -> Rate { Rate(i128(failures) * whole / runs) }

// Adds the vote of a user, given their tally on this node and on all nodes.
fn Evidence.add_vote(edit self, here: Tally, everywhere: Tally) {
  rate_here = rate(here.failures, here.runs)

  // One imagined success gives a rate even to a user who ran nowhere else.
  rate_elsewhere = rate(everywhere.failures - here.failures, everywhere.runs - here.runs + 1)

  @observed += rate_here
  @expected += rate_elsewhere
  if rate_here > rate_elsewhere { @witnesses += 1 }
}

pub fn Trials.evidence(self, node: NodeId) -> Evidence {
  var evidence = Evidence {}
  for users_trials in @by_node[node].chunks_by(at => @all[at].user) {
    var here = Tally {}
    for at in users_trials {
      here.add(1, @all[at].has_failed)
      if @all[at].has_failed { evidence.failures.push(at) } else { evidence.successes += 1 }
    }

    evidence.add_vote(here, @by_user[@all[users_trials[0]].user])
  }

  evidence
}

// Leaves out every trial that ran on one of these nodes. That includes the successes, since
// to drop only the failures would lower the users' rates elsewhere, and so raise every score.
pub fn Trials.without(self, nodes: [NodeId]) -> Trials {
  dropped = Set.of(nodes.flat_map(node => @by_node[node]))
  var kept = List<Trial>()
  for at, trial in @all {
    if not dropped.has(at) { kept.push(trial) }
  }

  Trials.indexed(kept, @by_node.size, @by_user.size)
}

pub fn Trials.last_end(self, failures: [Size]) -> Instant {
  failures.map(at => @all[at].end).max() else panic("a suspect has failures")
}

// The sum of the votes, divided by about how far chance could move it.
pub fn Evidence.score(self) -> F64 {
  F64(@observed - @expected) / F64(whole) / (F64(@expected) / F64(whole) + 1.0).sqrt()
}

pub fn Evidence.blames_node(self) -> Bool { @witnesses >= 2 and @observed > @expected }

pub fn Evidence.is_strong(self) -> Bool { @score() >= strong_score }
