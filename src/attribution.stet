// Says which nodes an attempt counts for or against.
import ./history { Attempt, Step }
import ./nodes { NodeId, NodeSet, is_rising }

pub spec fn failed_on(attempt: Attempt, node: Int) -> Bool {
  attempt.state is :failed | :boot_fail | :node_fail and attempt.nodes.value.has(node)
}

pub spec fn two_users_failed_on(attempts: [Attempt], node: Int) -> Bool {
  any a in attempts {
    any b in attempts {
      a.user != b.user and failed_on(a, node) and failed_on(b, node)
    }
  }
}

// Any list of all the users who failed on the node has at least `count` names.
pub spec fn enough_users_failed_on(attempts: [Attempt], node: NodeId, count: Int) -> Bool {
  opaque
  every users: List<Text> {
    if every attempt in attempts {
      if failed_on(attempt, node) { users.has(attempt.user) }
    } {
      users.size >= count
    }
  }
}

// The batch and extern steps only wrap the job, so their failure doesn't show where it went wrong.
fn is_numbered(step: Step) -> Bool { step.name.get(0) is some('0'..='9') }

spec fn places_failure(step: Step, attempt: Attempt) -> Bool {
  step.name.size > 0
    and '0' <= step.name[0] <= '9'
    and step.state == attempt.state
    and step.nodes.value.size > 0
}

// The attempt counts for or against the node.
pub spec fn counts_on(attempt: Attempt, node: NodeId) -> Bool {
  attempt.state is :completed and attempt.nodes.value.has(node)
    or failed_on(attempt, node)
      and if (any step in attempt.steps { places_failure(step, attempt) }) {
        any step in attempt.steps { places_failure(step, attempt) and step.nodes.value.has(node) }
      }
}

pub spec fn counts_for(attempt: Attempt, node: NodeId) -> Bool {
  counts_on(attempt, node) and attempt.state is :completed
}

pub spec fn counts_against(attempt: Attempt, node: NodeId) -> Bool {
  counts_on(attempt, node) and attempt.state is not :completed
}

// Returns none unless the attempt completed or failed. If some of a failed attempt's steps failed
// in the same way, only their nodes are implicated.
pub fn nodes_on_trial(attempt: Attempt) -> NodeSet? {
  claim every node: NodeId {
    (result is some(nodes) and nodes.value.has(node)) == counts_on(attempt, node)
  }

  claim if result is some(nodes) and is_rising(attempt.nodes.value) { is_rising(nodes.value) }

  if attempt.state.outcome is :neutral | :unfinished { return none }
  if not attempt.has_failed() { return attempt.nodes }

  var implicated = Set<NodeId>()
  for done, step in attempt.steps {
    invariant every node: NodeId {
      implicated.has(node) == any one in attempt.steps[..done] {
        places_failure(one, attempt) and one.nodes.value.has(node)
      }
    }

    if is_numbered(step) and step.state == attempt.state { implicated.extend(step.nodes.value) }
  }

  if implicated.is_empty() { return attempt.nodes }
  Frozen.of(attempt.nodes.value.filter(node => implicated.has(node)))
}
