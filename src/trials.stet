// Keeps a tally of each user's results on each node, from which a node's evidence is worked out.
import ./aside { kept }
import ./attribution { enough_users_failed_on, failed_on, nodes_on_trial }
import ./evidence { Evidence }
import ./history { Attempt, History }
import ./instants { Instant }
import ./nodes { NodeId, NodeSet, has_node, is_rising, share_a_node }
import ./rates { Baseline, Tally }

// An attempt that completed or failed, and the nodes that it says something about.
pub data Trial { user: Size, has_failed: Bool, end: Instant, nodes: NodeSet }

// `by_node` and `baseline` add up the trials in `all`. A node has a tally for each user who ran
// there.
pub type Trials {
  user_ids: Map<Text, Size>,
  all: List<Trial>,
  by_node: List<Map<Size, Tally>>,
  baseline: Baseline,
}

spec fn user_failed_on(
  attempts: [Attempt],
  user_ids: Map<Text, Size>,
  user: Int,
  node: Int,
) -> Bool {
  any attempt in attempts {
    user_ids.get(attempt.user) == user and failed_on(attempt, node)
  }
}

spec fn Trials.counts_failure(self, user: Size, node: Int) -> Bool {
  0 <= node < @by_node.size and @by_node[node].get(user) is some(tally) and tally.failures > 0
}

pub spec fn Trials.counts_two_users(self, node: Int) -> Bool {
  any a: Size {
    any b: Size {
      a != b and @counts_failure(a, node) and @counts_failure(b, node)
    }
  }
}

pub spec fn Trials.failing_users(self, node: Int) -> Int {
  tallies = @by_node.get(node) else return 0
  tallies.entry_list().count(entry => entry.value.failures > 0)
}

// No tally has a failure unless that user really failed on that node.
pub spec fn Trials.is_backed_by(self, attempts: [Attempt]) -> Bool {
  every node: Int {
    every user: Size {
      if @counts_failure(user, node) { user_failed_on(attempts, @user_ids, user, node) }
    }
  }
}

fn Trials.add(edit self, take trial: Trial) {
  claim identical(@user_ids, old @user_ids)
  claim every node: Int {
    every user: Size {
      if @counts_failure(user, node) and not (old self).counts_failure(user, node) {
        (old trial).has_failed and user == (old trial).user and (old trial).nodes.value.has(node)
      }
    }
  }

  for node in trial.nodes.value {
    @by_node[node].get_or_insert(trial.user, Tally {}).add(1, trial.has_failed)
  }

  @all.push(trial)
}

pub fn Trials.new(history: History, aside: Set<Size>) -> Trials {
  claim result.is_backed_by(kept(history.attempts, aside))

  var trials = Trials {
    user_ids: Map(),
    all: [],
    by_node: List.filled(history.nodes.names.size, Map<Size, Tally>()),
    baseline: Baseline.new([], 0),
  }

  for at, attempt in history.attempts {
    invariant trials.is_backed_by(kept(history.attempts[..at], aside))

    if aside.has(at) { continue }
    nodes = nodes_on_trial(attempt) else continue
    user = trials.user_ids.get_or_insert(attempt.user, trials.user_ids.size)
    trials.add(Trial { user, has_failed: attempt.has_failed(), end: attempt.end, nodes })
  }

  trials.baseline = Baseline.new(trials.by_node, trials.user_ids.size)
  trials
}

// Takes away every trial that counts on one of these nodes. That includes the successes, since to
// drop only the failures would lower the users' rates elsewhere, and so raise every score.
pub fn Trials.take_away(edit self, nodes: [NodeId]) {
  proved require is_rising(nodes)
  claim identical(@user_ids, old @user_ids)
  claim every node: Int {
    every user: Size {
      if @counts_failure(user, node) { (old self).counts_failure(user, node) }
    }
  }

  for trial in @all {
    if not share_a_node(trial.nodes.value, nodes) { continue }
    for node in trial.nodes.value {
      edit here = @by_node[node].get(trial.user) else panic("every trial is in its nodes' tallies")
      before = here
      here.add(-1, trial.has_failed)
      @baseline.update(trial.user, node, before, here)
    }
  }

  @all.retain(trial => not share_a_node(trial.nodes.value, nodes))
}

pub fn Trials.evidence(self, node: NodeId) -> Evidence {
  claim if result.witnesses >= 2 { @counts_two_users(node) }
  claim result.has_one_vote_each() and result.witnesses <= @failing_users(node)

  var evidence = Evidence {}
  spec var first: Size = 0
  spec var second: Size = 0
  tallies = @by_node[node]
  for user, here in tallies {
    // `first` is the latest user who had a failure here. No user comes up twice.
    invariant if evidence.witnesses >= 1 { @counts_failure(first, node) and not _rest.has(first) }

    // `second` is the one before.
    invariant if evidence.witnesses >= 2 { @counts_failure(second, node) and first != second }

    if here.runs > 0 {
      evidence.add_vote(here, @baseline.elsewhere(user, node, here))
    }

    spec second = if here.failures > 0 { first } else { second }
    spec first = if here.failures > 0 { user } else { first }
  }

  evidence
}

// Each user has the same results on both nodes, in the trials that are left.
pub fn Trials.have_same_tallies(self, a: NodeId, b: NodeId) -> Bool {
  @by_node[a].all((user, tally) => tally == (@by_node[b].get(user) else Tally {}))
    and @by_node[b].all((user, tally) => tally.runs == 0 or @by_node[a].has(user))
}

pub fn Trials.failures_on(self, node: NodeId) -> List<Trial> {
  @all.filter(trial => trial.has_failed and has_node(trial.nodes.value, node))
}

// Each user has one id, so there are no more tallies with a failure than users who failed.
pub proof fn counts_users(trials: Trials, attempts: [Attempt], node: NodeId, count: Int) {
  require trials.is_backed_by(attempts), count <= trials.failing_users(node)
  claim enough_users_failed_on(attempts, node, count)

  if trials.by_node.get(node) is some(tallies) {
    failing = tallies.entry_list().filter(entry => entry.value.failures > 0)
    prove every users: List<Text> {
      if every attempt in attempts {
        if failed_on(attempt, node) { users.has(attempt.user) }
      } {
        users.size >= failing.size
      }
    } by {
      ids = users.map(user => trials.user_ids.get(user) else 0)
      pigeonhole(failing, entry => entry.key, ids)
    }
  }
}
