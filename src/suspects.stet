// Ranks the nodes that keep turning up in different users' failures.
//
// A bad node's neighbors share its jobs, and so its failures. So once a node is listed, the
// attempts that ran on it are set aside, and any other node has to be blamed by what's left.
import ./evidence { Evidence, Trials, two_users_failed_on }
import ./history { History }
import ./nodes { NodeId, has_node }
import ./records { Instant }

// It has several nodes if the records can't tell them apart.
pub data Suspect { nodes: List<NodeId>, evidence: Evidence, last_failure: Instant }

// Of two nodes with one score, the likelier cause is the one that has completed fewer attempts.
fn rank_of(evidence: Evidence) -> (F64, Int) { (-evidence.score(), evidence.successes) }

fn worst(trials: Trials, node_count: Size) -> Suspect? {
  claim if result is some(suspect) {
    every node in suspect.nodes { trials.counts_two_users(node) }
  }

  against = List.filled_by(node_count, node => trials.evidence(NodeId(node)))
  blamed =
    List.filled_by(node_count, node => NodeId(node)).filter(node => against[node].blames_node())
  first = try blamed.min_by(node => rank_of(against[node]))

  evidence = against[first]
  failures = trials.failures_on(first)
  nodes = blamed.filter(
    node => against[node] == evidence and failures.all(trial => has_node(trial.nodes.value, node))
  )
  last_failure = failures.map(trial => trial.end).max() else panic("a blamed node has failures")
  Suspect { nodes, evidence, last_failure }
}

// Returns the suspects from the worst down, and stops before it has over `max_weak` weak ones.
pub fn rank(history: History, max_weak: Int) -> List<Suspect> {
  // One user's failures are never enough to blame a node.
  claim every suspect in result {
    every node in suspect.nodes { two_users_failed_on(history.attempts, node) }
  }

  var trials = Trials.new(history), suspects = List<Suspect>(), weak = 0
  while worst(trials, history.nodes.names.size) is some(suspect) {
    invariant trials.is_backed_by(history.attempts)

    if not suspect.evidence.is_strong() {
      if weak >= max_weak { break }
      weak += 1
    }

    trials.set_aside(suspect.nodes)
    suspects.push(suspect)
  }

  // Setting one suspect aside can make the next one stand out more than it did.
  suspects.sort_by(suspect => rank_of(suspect.evidence))
  suspects
}
