// Says whether each repair worked, by what has run on the node since.
import ./event_log { EventLog }
import ./evidence { Evidence, counts_on, kept, nodes_on_trial }
import ./history { Attempt, History }
import ./nodelist { name_order }
import ./nodes { NodeId, is_rising }
import ./records { Instant }
import ./suspects { Suspect }

pub type Verdict = open | strong | relapsed | weak | passed | unproven

const failures_to_relapse = 3

// A node's repairs, and the attempts that the log leaves it. `last_end` is none if a repair is
// open.
pub data Standing {
  repairs: Int = 0,
  last_end: Instant? = 0,
  failures: Int = 0,
  successes: Int = 0,
}

// Whose attempts have failed on a node. It isn't part of a Standing, since nodes that differ only
// in this can share a row.
type FailedUsers = nobody | one(Str) | several

// `against` is the node's evidence, if it's listed as a suspect.
fn Standing.verdict(self, against: Evidence?, users: FailedUsers) -> Verdict {
  if @last_end is none { return :open }
  if against is some(evidence) and evidence.is_strong() { return :strong }

  // One user's failures never blame a node, even one that was bad before.
  if @failures >= failures_to_relapse and @successes == 0 and users is :several { return :relapsed }
  if against is not none { return :weak }
  if @successes > @failures { :passed } else { :unproven }
}

fn Standing.add_repair(edit self, end: Instant?) {
  @repairs += 1
  @last_end = if (@last_end, end) is (some(a), some(b)) { max(a, b) } else { none }
}

// It counts just those of the attempts that count against and for the node.
spec fn Standing.counts(self, attempts: [Attempt], node: NodeId) -> Bool {
  @failures == attempts.count(one => counts_on(one, node) and one.state is not :completed)
    and @successes == attempts.count(one => counts_on(one, node) and one.state is :completed)
}

fn add_attempt(edit by_node: List<Standing>, attempt: Attempt) {
  proved require is_rising(attempt.nodes.value)
  claim by_node.size == old by_node.size
  claim every node, standing in by_node {
    standing.failures
        == (old by_node)[node].failures
          + Int(counts_on(attempt, node) and attempt.state is not :completed)
      and standing.successes
        == (old by_node)[node].successes
          + Int(counts_on(attempt, node) and attempt.state is :completed)
  }

  nodes = nodes_on_trial(attempt) else return
  for done, node in nodes.value {
    invariant by_node.size == old by_node.size and every other, standing in by_node {
      standing.failures
          == (old by_node)[other].failures
            + Int(nodes.value[..done].has(other) and attempt.has_failed())
        and standing.successes
          == (old by_node)[other].successes
            + Int(nodes.value[..done].has(other) and not attempt.has_failed())
    }

    if attempt.has_failed() { by_node[node].failures += 1 } else { by_node[node].successes += 1 }
  }
}

fn standings(history: History, log: EventLog, aside: Set<Size>) -> List<Standing> {
  claim every node, standing in result { standing.counts(kept(history.attempts, aside), node) }

  var by_node = List.filled(log.nodes.names.size, Standing {})
  for entry in log.entries {
    if entry.event.kind is not :repair { continue }
    for node in entry.nodes.value { by_node[node].add_repair(entry.event.end) }
  }

  for at, attempt in history.attempts {
    invariant every node, standing in by_node {
      standing.counts(kept(history.attempts[..at], aside), node)
    }

    if not aside.has(at) { add_attempt(edit by_node, attempt) }
  }

  by_node
}

fn failed_users(attempts: [Attempt], aside: Set<Size>, node_count: Size) -> List<FailedUsers> {
  var by_node = List.filled(node_count, FailedUsers.nobody)
  for at, attempt in attempts {
    if not attempt.has_failed() or aside.has(at) { continue }
    nodes = nodes_on_trial(attempt) else continue
    for node in nodes.value {
      by_node[node] = match by_node[node] {
        :nobody => :one(attempt.user)
        :one(user) if user == attempt.user => :one(user)
        else => :several
      }
    }
  }

  by_node
}

fn evidence_by_node(ranked: [Suspect]) -> Map<NodeId, Evidence> {
  claim every suspect in ranked {
    every node in suspect.nodes { result.has(node) }
  }

  var listed = Map<NodeId, Evidence>()
  for suspect in ranked {
    for node in suspect.nodes { listed[node] = suspect.evidence }
  }

  listed
}

// Groups the nodes that have a repair, in the order of their names. The ids are the log's.
pub fn by_standing(
  history: History,
  log: EventLog,
  aside: Set<Size>,
  ranked: [Suspect],
) -> Map<(Standing, Verdict), List<NodeId>> {
  // A node's figures are just those of the attempts that the log leaves it, whoever the suspects
  // are.
  claim every key, nodes in result {
    every node in nodes { key.0.counts(kept(history.attempts, aside), node) }
  }

  // A repair never passes while it's open, or unless most attempts completed, or if the node is a
  // suspect.
  claim every key, nodes in result {
    if key.1 is :passed {
      key.0.last_end is not none and key.0.successes > key.0.failures and every suspect in ranked {
        every node in nodes { not suspect.nodes.has(node) }
      }
    }
  }

  listed = evidence_by_node(ranked)
  by_node = standings(history, log, aside)
  users = failed_users(history.attempts, aside, by_node.size)
  var repaired = List.filled_by(by_node.size, id => NodeId(id))
  repaired.retain(node => by_node[node].repairs > 0)
  repaired.sort_by(node => name_order(log.nodes.names[node]))

  var groups = Map<(Standing, Verdict), List<NodeId>>()
  for node in repaired {
    invariant every key, nodes in groups {
      if key.1 is :passed {
        every other in nodes { not listed.has(other) }
      }
    }

    standing = by_node[node]
    verdict = standing.verdict(listed.get(node), users[node])
    groups.get_or_insert((standing, verdict), []).push(node)
  }

  groups
}

// These are the nodes that `by_standing` calls so. Something ran on each, so the History has its
// id.
pub fn relapsed(
  history: History,
  log: EventLog?,
  aside: Set<Size>,
  ranked: [Suspect],
) -> List<NodeId> {
  var found = List<NodeId>()
  for (_, verdict), nodes in by_standing(history, log else return found, aside, ranked) {
    if verdict is :relapsed { found.extend(nodes) }
  }

  found
}
