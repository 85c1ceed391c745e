// Weighs what the attempts say against one node.
//
// Each user who ran there is compared with themselves: how often did their attempts fail on this
// node, and how often on all the others? The difference is their vote. It's at most one however
// often they tried, and it's close to nothing if their jobs fail wherever they run.
import ./history { Attempt, History, Step }
import ./instants { Instant }
import ./nodes { NodeId, NodeSet, has_node, is_rising, share_a_node }
import ./rates { Baseline, Estimate, Tally, whole }

// Two rates that are this close differ only by rounding.
const rounding_error = whole / 1_000_000_000_000

// A score counts standard deviations, roughly, so chance seldom reaches this one.
const strong_score = 3.0

// An attempt that completed or failed, and the nodes that it says something about.
pub data Trial { user: Size, has_failed: Bool, end: Instant, nodes: NodeSet }

// `by_node` and `baseline` add up the trials in `all`. A node has a tally for each user who ran
// there.
pub type Trials {
  user_ids: Map<Text, Size>,
  all: List<Trial>,
  by_node: List<Map<Size, Tally>>,
  baseline: Baseline,
}

spec fn failed_on(attempt: Attempt, node: Int) -> Bool {
  attempt.state is :failed | :boot_fail | :node_fail and attempt.nodes.value.has(node)
}

pub spec fn two_users_failed_on(attempts: [Attempt], node: Int) -> Bool {
  any a in attempts {
    any b in attempts {
      a.user != b.user and failed_on(a, node) and failed_on(b, node)
    }
  }
}

// Any list of all the users who failed on the node has at least `count` names.
pub spec fn enough_users_failed_on(attempts: [Attempt], node: NodeId, count: Int) -> Bool {
  opaque
  every users: List<Text> {
    if every attempt in attempts {
      if failed_on(attempt, node) { users.has(attempt.user) }
    } {
      users.size >= count
    }
  }
}

spec fn user_failed_on(
  attempts: [Attempt],
  user_ids: Map<Text, Size>,
  user: Int,
  node: Int,
) -> Bool {
  any attempt in attempts {
    user_ids.get(attempt.user) == user and failed_on(attempt, node)
  }
}

spec fn Trials.counts_failure(self, user: Size, node: Int) -> Bool {
  0 <= node < @by_node.size and @by_node[node].get(user) is some(tally) and tally.failures > 0
}

pub spec fn Trials.counts_two_users(self, node: Int) -> Bool {
  any a: Size {
    any b: Size {
      a != b and @counts_failure(a, node) and @counts_failure(b, node)
    }
  }
}

pub spec fn Trials.failing_users(self, node: Int) -> Int {
  tallies = @by_node.get(node) else return 0
  tallies.entry_list().count(entry => entry.value.failures > 0)
}

// No tally has a failure unless that user really failed on that node.
pub spec fn Trials.is_backed_by(self, attempts: [Attempt]) -> Bool {
  every node: Int {
    every user: Size {
      if @counts_failure(user, node) { user_failed_on(attempts, @user_ids, user, node) }
    }
  }
}

// Adds up a rate for each user.
type Sum = i128 where it >= 0

// - `witnesses` counts the users who failed more often here than elsewhere.
// - `observed` adds up the users' failure rates here, and `expected` their rates elsewhere.
// - `imagined` is the part of `expected` that comes from imagined attempts.
// - `max_score` limits the score, whatever the votes add up to.
pub data Evidence {
  witnesses: Int = 0,
  observed: Sum = 0,
  expected: Sum = 0,
  imagined: Sum = 0,
  failures: Int = 0,
  successes: Int = 0,
  max_score: F64 = F64.infinity(),
}

// The votes add up to at most one for each witness.
pub spec fn Evidence.has_one_vote_each(self) -> Bool { @observed - @expected <= @witnesses * whole }

// The batch and extern steps only wrap the job, so their failure doesn't show where it went wrong.
fn is_numbered(step: Step) -> Bool { step.name.get(0) is some('0'..='9') }

spec fn places_failure(step: Step, attempt: Attempt) -> Bool {
  step.name.size > 0
    and '0' <= step.name[0] <= '9'
    and step.state == attempt.state
    and step.nodes.value.size > 0
}

// The attempt counts for or against the node.
pub spec fn counts_on(attempt: Attempt, node: NodeId) -> Bool {
  attempt.state is :completed and attempt.nodes.value.has(node)
    or failed_on(attempt, node)
      and if (any step in attempt.steps { places_failure(step, attempt) }) {
        any step in attempt.steps { places_failure(step, attempt) and step.nodes.value.has(node) }
      }
}

// Returns none unless the attempt completed or failed. If some of a failed attempt's steps failed
// in the same way, only their nodes are implicated.
pub fn nodes_on_trial(attempt: Attempt) -> NodeSet? {
  claim every node: NodeId {
    (result is some(nodes) and nodes.value.has(node)) == counts_on(attempt, node)
  }

  claim if result is some(nodes) and is_rising(attempt.nodes.value) { is_rising(nodes.value) }

  if attempt.state.outcome is :neutral | :unfinished { return none }
  if not attempt.has_failed() { return attempt.nodes }

  var implicated = Set<NodeId>()
  for done, step in attempt.steps {
    invariant every node: NodeId {
      implicated.has(node) == any one in attempt.steps[..done] {
        places_failure(one, attempt) and one.nodes.value.has(node)
      }
    }

    if is_numbered(step) and step.state == attempt.state { implicated.extend(step.nodes.value) }
  }

  if implicated.is_empty() { return attempt.nodes }
  Frozen.of(attempt.nodes.value.filter(node => implicated.has(node)))
}

fn Trials.add(edit self, take trial: Trial) {
  claim identical(@user_ids, old @user_ids)
  claim every node: Int {
    every user: Size {
      if @counts_failure(user, node) and not (old self).counts_failure(user, node) {
        (old trial).has_failed and user == (old trial).user and (old trial).nodes.value.has(node)
      }
    }
  }

  for node in trial.nodes.value {
    @by_node[node].get_or_insert(trial.user, Tally {}).add(1, trial.has_failed)
  }

  @all.push(trial)
}

// The attempts whose positions aren't in `aside`.
pub spec fn kept(attempts: [Attempt], aside: Set<Size>) -> [Attempt] {
  last = attempts.last() else return []
  earlier = kept(attempts[..attempts.size - 1], aside)
  if aside.has(attempts.size - 1) { earlier } else { earlier + [last] }
}

pub fn Trials.new(history: History, aside: Set<Size>) -> Trials {
  claim result.is_backed_by(kept(history.attempts, aside))

  var trials = Trials {
    user_ids: Map(),
    all: [],
    by_node: List.filled(history.nodes.names.size, Map<Size, Tally>()),
    baseline: Baseline.new([], 0),
  }

  for at, attempt in history.attempts {
    invariant trials.is_backed_by(kept(history.attempts[..at], aside))

    if aside.has(at) { continue }
    nodes = nodes_on_trial(attempt) else continue
    user = trials.user_ids.get_or_insert(attempt.user, trials.user_ids.size)
    trials.add(Trial { user, has_failed: attempt.has_failed(), end: attempt.end, nodes })
  }

  trials.baseline = Baseline.new(trials.by_node, trials.user_ids.size)
  trials
}

// Leaves out every trial that ran on one of these nodes. That includes the successes, since to drop
// only the failures would lower the users' rates elsewhere, and so raise every score.
pub fn Trials.set_aside(edit self, nodes: [NodeId]) {
  proved require is_rising(nodes)
  claim identical(@user_ids, old @user_ids)
  claim every node: Int {
    every user: Size {
      if @counts_failure(user, node) { (old self).counts_failure(user, node) }
    }
  }

  for trial in @all {
    if not share_a_node(trial.nodes.value, nodes) { continue }
    for node in trial.nodes.value {
      edit here = @by_node[node].get(trial.user) else panic("every trial is in its nodes' tallies")
      before = here
      here.add(-1, trial.has_failed)
      @baseline.update(trial.user, node, before, here)
    }
  }

  @all.retain(trial => not share_a_node(trial.nodes.value, nodes))
}

// Adds the vote of a user, given their tally on this node and their rate on the others.
fn Evidence.add_vote(edit self, here: Tally, elsewhere: Estimate) {
  // A user is one witness at most, and only if they failed here.
  claim @witnesses <= old @witnesses + Int(here.failures > 0)

  // However many runs they had, they add at most one vote, and none unless they're a witness.
  claim @observed - @expected <= old (@observed - @expected) + (@witnesses - old @witnesses) * whole

  rate_here = here.share_of(whole)
  rate_elsewhere = if (rate_here - elsewhere.rate).abs() < rounding_error {
    rate_here
  } else {
    elsewhere.rate
  }

  @failures += here.failures
  @successes += here.runs - here.failures
  @observed += rate_here
  @expected += rate_elsewhere
  @imagined += elsewhere.imagined
  if rate_here > rate_elsewhere { @witnesses += 1 }
}

pub fn Trials.evidence(self, node: NodeId) -> Evidence {
  claim if result.witnesses >= 2 { @counts_two_users(node) }
  claim result.has_one_vote_each() and result.witnesses <= @failing_users(node)
  claim result.max_score == F64.infinity()

  var evidence = Evidence {}
  spec var first: Size = 0
  spec var second: Size = 0
  tallies = @by_node[node]
  for user, here in tallies {
    // `first` is the latest user who had a failure here. No user comes up twice.
    invariant if evidence.witnesses >= 1 { @counts_failure(first, node) and not _rest.has(first) }

    // `second` is the one before.
    invariant if evidence.witnesses >= 2 { @counts_failure(second, node) and first != second }

    if here.runs > 0 {
      evidence.add_vote(here, @baseline.elsewhere(user, node, here))
    }

    spec second = if here.failures > 0 { first } else { second }
    spec first = if here.failures > 0 { user } else { first }
  }

  evidence
}

// Each user has the same results on both nodes, in the trials that are left.
pub fn Trials.have_same_tallies(self, a: NodeId, b: NodeId) -> Bool {
  @by_node[a].all((user, tally) => tally == (@by_node[b].get(user) else Tally {}))
    and @by_node[b].all((user, tally) => tally.runs == 0 or @by_node[a].has(user))
}

pub fn Trials.failures_on(self, node: NodeId) -> List<Trial> {
  @all.filter(trial => trial.has_failed and has_node(trial.nodes.value, node))
}

// It's in two parts because the prover can't follow a large i128 into a float.
fn to_float(sum: i128) -> F64 {
  claim -1e19 <= result <= 1e19
  claim if sum >= 0 { result >= 0.0 }
  claim if sum <= 2 * whole { result <= 2.1 }

  F64(Int(sum / whole)) + F64(Int(sum % whole)) / F64(whole)
}

// The sum of the votes, divided by about how far chance could move it. It's rounded to nine places,
// so that 2/3 + 1/3 is 1. Decide by this, and not by the sums, whose last digits are inexact.
pub fn Evidence.score(self) -> F64 {
  claim if result >= strong_score { @observed - @expected > 2 * whole }

  votes = to_float(@observed - @expected)

  // The imagined part counts twice, since the rate behind it is open to chance too.
  spread = (to_float(@expected + @imagined) + 1.0).sqrt()
  min((votes / spread * 1e9).round() / 1e9, @max_score)
}

pub fn Evidence.blames_node(self) -> Bool { @witnesses >= 2 and @score() > 0.0 }

pub fn Evidence.is_strong(self) -> Bool {
  claim if result { @observed - @expected > 2 * whole }

  @score() >= strong_score
}

// Each user has one id, so there are no more tallies with a failure than users who failed.
pub proof fn counts_users(trials: Trials, attempts: [Attempt], node: NodeId, count: Int) {
  require trials.is_backed_by(attempts), count <= trials.failing_users(node)
  claim enough_users_failed_on(attempts, node, count)

  if trials.by_node.get(node) is some(tallies) {
    failing = tallies.entry_list().filter(entry => entry.value.failures > 0)
    prove every users: List<Text> {
      if every attempt in attempts {
        if failed_on(attempt, node) { users.has(attempt.user) }
      } {
        users.size >= failing.size
      }
    } by {
      ids = users.map(user => trials.user_ids.get(user) else 0)
      pigeonhole(failing, entry => entry.key, ids)
    }
  }
}
