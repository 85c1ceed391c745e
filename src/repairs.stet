// Says whether each repair worked, by what has run on the node since.
import ./aside { kept }
import ./attribution { counts_against, counts_for, nodes_on_trial }
import ./event_log { Entry, EventLog }
import ./evidence { is_strong }
import ./history { Attempt, History }
import ./instants { Instant }
import ./nodelist { name_order }
import ./nodes { NodeId, is_rising }
import ./suspects { Suspect }

pub type Verdict = open | strong | relapsed | weak | passed | unproven

const failures_to_relapse = 3

// A node's repairs, and the attempts that the log leaves it. `last_end` is none if a repair is
// open.
pub data Standing {
  repairs: Int = 0,
  last_end: Instant? = 0,
  failures: Int = 0,
  successes: Int = 0,
}

// What a row of `repairs` says. The nodes that agree in this share one.
pub data Assessment { standing: Standing, verdict: Verdict }

// The ids are the log's.
pub type Groups = Map<Assessment, List<NodeId>>

// Whose attempts have failed on a node.
type FailedUsers = nobody | one(Str) | several

// All that a verdict needs from the log and the attempts. The users aren't part of the Standing,
// since nodes that differ only in them can share a row.
data TrackRecord { standing: Standing = Standing {}, failed_users: FailedUsers = :nobody }

// One user's failures never blame a node, even one that was bad before.
fn TrackRecord.keeps_failing(self) -> Bool {
  @standing.failures >= failures_to_relapse
    and @standing.successes == 0
    and @failed_users is :several
}

// The node has a score if it's listed as a suspect.
fn TrackRecord.verdict(self, score: F64?) -> Verdict {
  if @standing.last_end is none { return :open }
  if score is some(listed) and is_strong(listed) { return :strong }
  if @keeps_failing() { return :relapsed }
  if score is not none { return :weak }
  if @standing.successes > @standing.failures { :passed } else { :unproven }
}

fn Standing.add_repair(edit self, end: Instant?) {
  @repairs += 1
  @last_end = if (@last_end, end) is (some(a), some(b)) { max(a, b) } else { none }
}

// It counts just those of the attempts that count against and for the node.
spec fn Standing.counts(self, attempts: [Attempt], node: NodeId) -> Bool {
  @failures == attempts.count(one => counts_against(one, node))
    and @successes == attempts.count(one => counts_for(one, node))
}

spec fn is_repair_of(entry: Entry, node: NodeId) -> Bool {
  entry.event.kind is :repair and entry.nodes.value.has(node)
}

spec fn has_repair(entries: [Entry], node: NodeId) -> Bool {
  any entry in entries { is_repair_of(entry, node) }
}

spec fn has_open_repair(entries: [Entry], node: NodeId) -> Bool {
  any entry in entries { is_repair_of(entry, node) and entry.event.end is none }
}

spec fn Standing.knows_repairs(self, entries: [Entry], node: NodeId) -> Bool {
  @repairs >= 0
    and (@repairs > 0) == has_repair(entries, node)
    and (@last_end is none) == has_open_repair(entries, node)
}

spec fn two_users_count_against(attempts: [Attempt], node: NodeId) -> Bool {
  any a in attempts {
    any b in attempts {
      a.user != b.user and counts_against(a, node) and counts_against(b, node)
    }
  }
}

// All that a relapse needs, except that the node isn't a strong suspect. So `--weak` has no part in
// it.
pub spec fn is_still_broken(node: NodeId, entries: [Entry], attempts: [Attempt]) -> Bool {
  has_repair(entries, node)
    and not has_open_repair(entries, node)
    and attempts.count(one => counts_against(one, node)) >= 3
    and attempts.count(one => counts_for(one, node)) == 0
    and two_users_count_against(attempts, node)
}

spec fn FailedUsers.are_those_of(self, attempts: [Attempt], node: NodeId) -> Bool {
  match self {
    :nobody => every one in attempts { not counts_against(one, node) }
    :one(user) => (any one in attempts { counts_against(one, node) }) and every one in attempts {
      if counts_against(one, node) { one.user == user }
    }
    :several => two_users_count_against(attempts, node)
  }
}

fn FailedUsers.and_also(self, user: Str) -> FailedUsers {
  match self {
    :nobody => :one(user)
    :one(first) if first == user => self
    else => :several
  }
}

// The attempt counts for or against the node.
fn TrackRecord.add_attempt(edit self, user: Str, has_failed: Bool) {
  from user

  if has_failed {
    @standing.failures += 1
    @failed_users = @failed_users.and_also(user)
  } else {
    @standing.successes += 1
  }
}

// It's `before`, with the attempt if that counts against or for the node.
spec fn TrackRecord.follows(self, before: TrackRecord, attempt: Attempt, node: NodeId) -> Bool {
  is_against = counts_against(attempt, node)
  @standing.repairs == before.standing.repairs
    and @standing.last_end == before.standing.last_end
    and @standing.failures == before.standing.failures + Int(is_against)
    and @standing.successes == before.standing.successes + Int(counts_for(attempt, node))
    and @failed_users
      == if is_against { before.failed_users.and_also(attempt.user) } else { before.failed_users }
}

fn add_attempt(edit by_node: List<TrackRecord>, attempt: read Attempt) {
  from attempt

  proved require is_rising(attempt.nodes.value)
  claim by_node.size == old by_node.size
  claim every node, record in by_node { record.follows((old by_node)[node], attempt, node) }

  nodes = nodes_on_trial(attempt) else return
  for done, node in nodes.value {
    invariant by_node.size == old by_node.size and every other, record in by_node {
      before = (old by_node)[other]
      if nodes.value[..done].has(other) {
        record.follows(before, attempt, other)
      } else {
        record == before
      }
    }

    by_node[node].add_attempt(attempt.user, attempt.has_failed())
  }
}

// Each node's standing before any attempt is counted.
fn count_repairs(log: EventLog) -> List<Standing> {
  claim every node, standing in result {
    standing.knows_repairs(log.entries, node) and standing.counts([], node)
  }

  claim every node: NodeId {
    if has_repair(log.entries, node) { node < result.size }
  }

  var by_node = List.filled(log.nodes.names.size, Standing {})
  for entry in log.entries {
    if entry.event.kind is not :repair { continue }
    spec before = by_node
    for marked, node in entry.nodes.value {
      invariant by_node.size == before.size
        and every other in entry.nodes.value[..marked] { other < by_node.size }
      invariant every other, standing in by_node {
        standing.repairs >= 0
          and (standing.repairs > 0)
            == (before[other].repairs > 0 or entry.nodes.value[..marked].has(other))
          and (standing.last_end is none)
            == (before[other].last_end is none
              or entry.event.end is none and entry.nodes.value[..marked].has(other))
      }

      by_node[node].add_repair(entry.event.end)
    }
  }

  by_node
}

fn track_records(history: History, log: EventLog, aside: Set<Size>) -> List<TrackRecord> {
  claim every node, record in result {
    record.standing.knows_repairs(log.entries, node)
      and record.standing.counts(kept(history.attempts, aside), node)
      and record.failed_users.are_those_of(kept(history.attempts, aside), node)
  }

  claim every node: NodeId {
    if has_repair(log.entries, node) { node < result.size }
  }

  var by_node = count_repairs(log).map(standing => TrackRecord { standing })
  for at, attempt in history.attempts {
    invariant every node, record in by_node {
      record.standing.counts(kept(history.attempts[..at], aside), node)
    }

    invariant every node, record in by_node {
      record.failed_users.are_those_of(kept(history.attempts[..at], aside), node)
    }

    if not aside.has(at) { add_attempt(edit by_node, attempt) }
  }

  by_node
}

fn scores_by_node(ranked: [Suspect]) -> Map<NodeId, F64> {
  claim every suspect in ranked {
    every node in suspect.nodes { result.has(node) }
  }

  claim every node, score in result {
    any suspect in ranked { suspect.nodes.has(node) and identical(suspect.score, score) }
  }

  var listed = Map<NodeId, F64>()
  for suspect in ranked {
    for node in suspect.nodes { listed[node] = suspect.score }
  }

  listed
}

pub spec fn is_strong_suspect(node: NodeId, ranked: [Suspect]) -> Bool {
  any suspect in ranked { suspect.nodes.has(node) and suspect.is_strong() }
}

// Groups the nodes that have a repair, in the order of their names.
pub fn by_standing(history: History, log: EventLog, aside: Set<Size>, ranked: [Suspect]) -> Groups {
  // A node's figures are just those of the attempts that the log leaves it, whoever the suspects
  // are.
  claim every assessment, nodes in result {
    every node in nodes {
      assessment.standing.counts(kept(history.attempts, aside), node)
    }
  }

  // A repair never passes while it's open, or unless most attempts completed, or if the node is a
  // suspect.
  claim every assessment, nodes in result {
    if assessment.verdict is :passed {
      assessment.standing.last_end is not none
        and assessment.standing.successes > assessment.standing.failures
        and every suspect in ranked {
          every node in nodes { not suspect.nodes.has(node) }
        }
    }
  }

  // Only a node that's still broken is called relapsed, and each is, unless it's a strong suspect.
  claim every assessment, nodes in result {
    if assessment.verdict is :relapsed {
      every node in nodes {
        is_still_broken(node, log.entries, kept(history.attempts, aside))
      }
    }
  }

  claim every node: NodeId {
    if is_still_broken(node, log.entries, kept(history.attempts, aside)) {
      is_strong_suspect(node, ranked)
        or any assessment, nodes in result { assessment.verdict is :relapsed and nodes.has(node) }
    }
  }

  listed = scores_by_node(ranked)
  by_node = track_records(history, log, aside)
  var repaired = List.filled_by(by_node.size, id => NodeId(id))
  repaired.retain(node => by_node[node].standing.repairs > 0)
  repaired.sort_by(node => name_order(log.nodes.names[node]))

  var groups = Groups()
  for done, node in repaired {
    invariant every other in repaired[..done] {
      if is_still_broken(other, log.entries, kept(history.attempts, aside))
          and not is_strong_suspect(other, ranked) {
        groups.get(Assessment { standing: by_node[other].standing, verdict: :relapsed })
            is some(nodes)
          and nodes.has(other)
      }
    }

    invariant every assessment, nodes in groups {
      if assessment.verdict is :passed {
        every other in nodes { not listed.has(other) }
      }
    }

    record = by_node[node]
    verdict = record.verdict(listed.get(node))
    groups.get_or_insert(Assessment { standing: record.standing, verdict }, []).push(node)
  }

  groups
}

// The nodes that `by_standing` calls so. Something ran on each, so the History has its id.
pub fn relapsed(groups: Groups) -> List<NodeId> {
  claim every node: NodeId {
    result.has(node)
      == any assessment, nodes in groups { assessment.verdict is :relapsed and nodes.has(node) }
  }

  var found = List<NodeId>()
  for assessment, nodes in groups {
    if assessment.verdict is :relapsed { found.extend(nodes) }
  }

  found
}
