// Says whether each repair worked, by what has run on the node since.
import ./aside { kept }
import ./attribution { counts_on, nodes_on_trial }
import ./event_log { Entry, EventLog }
import ./evidence { is_strong }
import ./history { Attempt, History }
import ./instants { Instant }
import ./nodelist { name_order }
import ./nodes { NodeId, is_rising }
import ./suspects { Suspect }

pub type Verdict = open | strong | relapsed | weak | passed | unproven

const failures_to_relapse = 3

// A node's repairs, and the attempts that the log leaves it. `last_end` is none if a repair is
// open.
pub data Standing {
  repairs: Int = 0,
  last_end: Instant? = 0,
  failures: Int = 0,
  successes: Int = 0,
}

// Whose attempts have failed on a node. It isn't part of a Standing, since nodes that differ only
// in this can share a row.
type FailedUsers = nobody | one(Str) | several

// The node has a score if it's listed as a suspect.
fn Standing.verdict(self, score: F64?, users: FailedUsers) -> Verdict {
  if @last_end is none { return :open }
  if score is some(listed) and is_strong(listed) { return :strong }

  // One user's failures never blame a node, even one that was bad before.
  if @failures >= failures_to_relapse and @successes == 0 and users is :several { return :relapsed }
  if score is not none { return :weak }
  if @successes > @failures { :passed } else { :unproven }
}

fn Standing.add_repair(edit self, end: Instant?) {
  @repairs += 1
  @last_end = if (@last_end, end) is (some(a), some(b)) { max(a, b) } else { none }
}

// It counts just those of the attempts that count against and for the node.
spec fn Standing.counts(self, attempts: [Attempt], node: NodeId) -> Bool {
  @failures == attempts.count(one => counts_on(one, node) and one.state is not :completed)
    and @successes == attempts.count(one => counts_on(one, node) and one.state is :completed)
}

spec fn is_repair_of(entry: Entry, node: NodeId) -> Bool {
  entry.event.kind is :repair and entry.nodes.value.has(node)
}

spec fn has_repair(entries: [Entry], node: NodeId) -> Bool {
  any entry in entries { is_repair_of(entry, node) }
}

spec fn has_open_repair(entries: [Entry], node: NodeId) -> Bool {
  any entry in entries { is_repair_of(entry, node) and entry.event.end is none }
}

spec fn Standing.knows_repairs(self, entries: [Entry], node: NodeId) -> Bool {
  @repairs >= 0
    and (@repairs > 0) == has_repair(entries, node)
    and (@last_end is none) == has_open_repair(entries, node)
}

spec fn counts_against(attempt: Attempt, node: NodeId) -> Bool {
  counts_on(attempt, node) and attempt.state is not :completed
}

spec fn two_users_count_against(attempts: [Attempt], node: NodeId) -> Bool {
  any a in attempts {
    any b in attempts {
      a.user != b.user and counts_against(a, node) and counts_against(b, node)
    }
  }
}

// All that a relapse needs, except that the node isn't a strong suspect. So `--weak` has no part in
// it.
pub spec fn is_still_broken(node: NodeId, entries: [Entry], attempts: [Attempt]) -> Bool {
  has_repair(entries, node)
    and not has_open_repair(entries, node)
    and attempts.count(one => counts_on(one, node) and one.state is not :completed) >= 3
    and attempts.count(one => counts_on(one, node) and one.state is :completed) == 0
    and two_users_count_against(attempts, node)
}

fn add_attempt(edit by_node: List<Standing>, attempt: Attempt) {
  proved require is_rising(attempt.nodes.value)
  claim by_node.size == old by_node.size
  claim every node, standing in by_node {
    standing.repairs == (old by_node)[node].repairs
      and standing.last_end == (old by_node)[node].last_end
  }

  claim every node, standing in by_node {
    standing.failures
        == (old by_node)[node].failures
          + Int(counts_on(attempt, node) and attempt.state is not :completed)
      and standing.successes
        == (old by_node)[node].successes
          + Int(counts_on(attempt, node) and attempt.state is :completed)
  }

  nodes = nodes_on_trial(attempt) else return
  for done, node in nodes.value {
    invariant by_node.size == old by_node.size and every other, standing in by_node {
      standing.failures
          == (old by_node)[other].failures
            + Int(nodes.value[..done].has(other) and attempt.has_failed())
        and standing.successes
          == (old by_node)[other].successes
            + Int(nodes.value[..done].has(other) and not attempt.has_failed())
    }

    if attempt.has_failed() { by_node[node].failures += 1 } else { by_node[node].successes += 1 }
  }
}

fn standings(history: History, log: EventLog, aside: Set<Size>) -> List<Standing> {
  claim every node, standing in result { standing.counts(kept(history.attempts, aside), node) }
  claim every node, standing in result { standing.knows_repairs(log.entries, node) }
  claim every node: NodeId {
    if has_repair(log.entries, node) { node < result.size }
  }

  var by_node = List.filled(log.nodes.names.size, Standing {})
  for done, entry in log.entries {
    invariant every node, standing in by_node { standing.knows_repairs(log.entries[..done], node) }
    invariant every node: NodeId {
      if has_repair(log.entries[..done], node) { node < by_node.size }
    }

    if entry.event.kind is not :repair { continue }
    spec before = by_node
    for marked, node in entry.nodes.value {
      invariant by_node.size == before.size
        and every other in entry.nodes.value[..marked] { other < by_node.size }
      invariant every other, standing in by_node {
        standing.repairs >= 0
          and (standing.repairs > 0)
            == (before[other].repairs > 0 or entry.nodes.value[..marked].has(other))
          and (standing.last_end is none)
            == (before[other].last_end is none
              or entry.event.end is none and entry.nodes.value[..marked].has(other))
      }

      by_node[node].add_repair(entry.event.end)
    }
  }

  for at, attempt in history.attempts {
    invariant every node, standing in by_node {
      standing.counts(kept(history.attempts[..at], aside), node)
    }

    if not aside.has(at) { add_attempt(edit by_node, attempt) }
  }

  by_node
}

spec fn FailedUsers.are_those_of(self, attempts: [Attempt], node: NodeId) -> Bool {
  match self {
    :nobody => every one in attempts { not counts_against(one, node) }
    :one(user) => (any one in attempts { counts_against(one, node) }) and every one in attempts {
      if counts_against(one, node) { one.user == user }
    }
    :several => two_users_count_against(attempts, node)
  }
}

fn FailedUsers.and_also(self, user: Str) -> FailedUsers {
  match self {
    :nobody => :one(user)
    :one(first) if first == user => self
    else => :several
  }
}

fn failed_users(attempts: [Attempt], aside: Set<Size>, node_count: Size) -> List<FailedUsers> {
  claim result.size == node_count
  claim every node, users in result { users.are_those_of(kept(attempts, aside), node) }

  var by_node = List.filled(node_count, FailedUsers.nobody)
  for at, attempt in attempts {
    invariant every node, users in by_node { users.are_those_of(kept(attempts[..at], aside), node) }

    if not attempt.has_failed() or aside.has(at) { continue }
    nodes = nodes_on_trial(attempt) else continue
    spec before = by_node
    for done, node in nodes.value {
      invariant by_node.size == before.size and every other, users in by_node {
        users
          == if nodes.value[..done].has(other) {
            before[other].and_also(attempt.user)
          } else {
            before[other]
          }
      }

      by_node[node] = by_node[node].and_also(attempt.user)
    }
  }

  by_node
}

fn scores_by_node(ranked: [Suspect]) -> Map<NodeId, F64> {
  claim every suspect in ranked {
    every node in suspect.nodes { result.has(node) }
  }

  claim every node, score in result {
    any suspect in ranked { suspect.nodes.has(node) and identical(suspect.score, score) }
  }

  var listed = Map<NodeId, F64>()
  for suspect in ranked {
    for node in suspect.nodes { listed[node] = suspect.score }
  }

  listed
}

pub spec fn is_strong_suspect(node: NodeId, ranked: [Suspect]) -> Bool {
  any suspect in ranked { suspect.nodes.has(node) and suspect.is_strong() }
}

// Groups the nodes that have a repair, in the order of their names. The ids are the log's.
pub fn by_standing(
  history: History,
  log: EventLog,
  aside: Set<Size>,
  ranked: [Suspect],
) -> Map<(Standing, Verdict), List<NodeId>> {
  // A node's figures are just those of the attempts that the log leaves it, whoever the suspects
  // are.
  claim every key, nodes in result {
    every node in nodes { key.0.counts(kept(history.attempts, aside), node) }
  }

  // A repair never passes while it's open, or unless most attempts completed, or if the node is a
  // suspect.
  claim every key, nodes in result {
    if key.1 is :passed {
      key.0.last_end is not none and key.0.successes > key.0.failures and every suspect in ranked {
        every node in nodes { not suspect.nodes.has(node) }
      }
    }
  }

  // Only a node that's still broken is called relapsed, and each is, unless it's a strong suspect.
  claim every key, nodes in result {
    if key.1 is :relapsed {
      every node in nodes {
        is_still_broken(node, log.entries, kept(history.attempts, aside))
      }
    }
  }

  claim every node: NodeId {
    if is_still_broken(node, log.entries, kept(history.attempts, aside)) {
      is_strong_suspect(node, ranked)
        or any key, nodes in result { key.1 is :relapsed and nodes.has(node) }
    }
  }

  listed = scores_by_node(ranked)
  by_node = standings(history, log, aside)
  users = failed_users(history.attempts, aside, by_node.size)
  var repaired = List.filled_by(by_node.size, id => NodeId(id))
  repaired.retain(node => by_node[node].repairs > 0)
  repaired.sort_by(node => name_order(log.nodes.names[node]))

  var groups = Map<(Standing, Verdict), List<NodeId>>()
  for done, node in repaired {
    invariant every other in repaired[..done] {
      if is_still_broken(other, log.entries, kept(history.attempts, aside))
          and not is_strong_suspect(other, ranked) {
        groups.get((by_node[other], :relapsed)) is some(nodes) and nodes.has(other)
      }
    }

    invariant every key, nodes in groups {
      if key.1 is :passed {
        every other in nodes { not listed.has(other) }
      }
    }

    standing = by_node[node]
    verdict = standing.verdict(listed.get(node), users[node])
    groups.get_or_insert((standing, verdict), []).push(node)
  }

  groups
}

// The nodes that `by_standing` calls so. Something ran on each, so the History has its id.
pub fn relapsed(groups: Map<(Standing, Verdict), List<NodeId>>) -> List<NodeId> {
  claim every node: NodeId {
    result.has(node) == any key, nodes in groups { key.1 is :relapsed and nodes.has(node) }
  }

  var found = List<NodeId>()
  for key, nodes in groups {
    invariant every other, group in groups {
      if other.1 is :relapsed and not _rest.has(other) {
        every node in group { found.has(node) }
      }
    }

    if key.1 is :relapsed { found.extend(nodes) }
  }

  found
}
