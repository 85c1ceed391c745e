// Says whether each repair worked, by what has run on the node since.
import ./event_log { EventLog }
import ./evidence { Evidence, nodes_on_trial }
import ./history { History }
import ./nodelist { name_order }
import ./nodes { NodeId }
import ./records { Instant }
import ./suspects { Suspect }

pub type Verdict = open | strong | weak | passed | unproven

// A node's repairs, and the attempts that the log leaves it. `last_end` is none if a repair is
// open.
pub data Standing {
  repairs: Int = 0,
  last_end: Instant? = 0,
  failures: Int = 0,
  successes: Int = 0,
}

// `against` is the node's evidence, if it's listed as a suspect.
fn Standing.verdict(self, against: Evidence?) -> Verdict {
  if @last_end is none { return :open }
  if against is some(evidence) {
    return if evidence.is_strong() { :strong } else { :weak }
  }

  if @successes > @failures { :passed } else { :unproven }
}

fn Standing.add_repair(edit self, end: Instant?) {
  @repairs += 1
  @last_end = if (@last_end, end) is (some(a), some(b)) { max(a, b) } else { none }
}

fn standings(history: History, log: EventLog, aside: Set<Size>) -> List<Standing> {
  var by_node = List.filled(log.nodes.names.size, Standing {})
  for entry in log.entries {
    if entry.event.kind is not :repair { continue }
    for node in entry.nodes.value { by_node[node].add_repair(entry.event.end) }
  }

  for at, attempt in history.attempts {
    if aside.has(at) { continue }
    nodes = nodes_on_trial(attempt) else continue
    for node in nodes.value {
      if attempt.has_failed() { by_node[node].failures += 1 } else { by_node[node].successes += 1 }
    }
  }

  by_node
}

// Groups the nodes that have a repair, in the order of their names. The ids are the log's.
pub fn by_standing(
  history: History,
  log: EventLog,
  aside: Set<Size>,
  ranked: [Suspect],
) -> Map<(Standing, Verdict), List<NodeId>> {
  var listed = Map<NodeId, Evidence>()
  for suspect in ranked {
    for node in suspect.nodes { listed[node] = suspect.evidence }
  }

  by_node = standings(history, log, aside)
  var repaired = List.filled_by(by_node.size, id => NodeId(id))
  repaired.retain(node => by_node[node].repairs > 0)
  repaired.sort_by(node => name_order(log.nodes.names[node]))

  var groups = Map<(Standing, Verdict), List<NodeId>>()
  for node in repaired {
    standing = by_node[node]
    groups.get_or_insert((standing, standing.verdict(listed.get(node))), []).push(node)
  }

  groups
}
