// Ranks the nodes that keep turning up in different users' failures.
//
// A bad node's neighbors share its jobs, and so its failures. So once a node is listed, the
// failures on it are explained, and any other node has to be blamed by what's left.
import ./evidence { Evidence, Trials }
import ./history { History }
import ./nodes { NodeId }
import ./records { Instant }

// It has several nodes if the records can't tell them apart.
pub data Suspect { nodes: List<NodeId>, evidence: Evidence, last_failure: Instant }

// Of two nodes with one score, the likelier cause is the one that has completed fewer attempts.
fn rank_of(evidence: Evidence) -> (F64, Int) { (-evidence.score(), evidence.successes) }

fn worst(against: [Evidence]) -> Evidence? {
  try against.filter(evidence => evidence.blames_node()).min_by(evidence => rank_of(evidence))
}

// Returns the suspects from the worst down, and stops before it has over `max_weak` weak ones.
pub fn rank(history: History, max_weak: Int) -> List<Suspect> {
  var trials = Trials.new(history)
  var against = List.filled_by(history.nodes.names.size, node => trials.evidence(NodeId(node)))
  var suspects = List<Suspect>(), weak = 0
  while worst(against) is some(evidence) {
    if not evidence.is_strong() {
      if weak >= max_weak { break }
      weak += 1
    }

    var nodes = List<NodeId>()
    for node, other in against {
      if other == evidence { nodes.push(node) }
    }

    for node in trials.explain(evidence.failures) { against[node] = trials.evidence(node) }
    suspects.push(Suspect { nodes, last_failure: trials.last_end(evidence.failures), evidence })
  }

  // Explaining a failure can raise another node's score a little.
  suspects.sort_by(suspect => rank_of(suspect.evidence))
  suspects
}
