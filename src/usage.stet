// Adds up the time that attempts held their nodes. Nothing here reads a step.
part proofs/usage

import ./history { Attempt, History, same_but_for_steps, time_held }
import ./instants { last_instant }
import ./nodes { NodeId }
import ./timeline { Timelines, is_timeline }

// An attempt's time counts once for each of its nodes. `failed_seconds` is the part of
// `node_seconds` that went to failed attempts.
pub data Usage {
  jobs: Int = 0,
  attempts: Int = 0,
  failures: Int = 0,
  node_seconds: i128 = 0,
  failed_seconds: i128 = 0,
}

// `busy_seconds` counts a second once, however many jobs shared the node in it.
pub data NodeUsage { attempts: Int, failures: Int, busy_seconds: Int }

spec fn failed(attempts: [Attempt]) -> [Attempt] {
  attempts.filter(attempt => attempt.state is :failed | :boot_fail | :node_fail)
}

// Each figure is just what these attempts add up to.
pub spec fn Usage.adds_up(self, attempts: [Attempt]) -> Bool {
  opaque
  @jobs == attempts.count(attempt => attempt.number == 1)
    and @attempts == attempts.size
    and @failures == failed(attempts).size
    and @node_seconds == time_held(attempts)
    and @failed_seconds == time_held(failed(attempts))
}

pub spec fn run_by(attempts: [Attempt], user: Str) -> [Attempt] {
  attempts.filter(attempt => attempt.user == user)
}

fn Usage.add(edit self, attempt: Attempt) {
  claim @attempts > old @attempts
  claim every earlier: List<Attempt> {
    if (old self).adds_up(earlier) { @adds_up(earlier + [attempt]) }
  }

  seconds = i128(attempt.end - attempt.start) * attempt.nodes.value.size
  if attempt.number == 1 { @jobs += 1 }
  @attempts += 1
  @node_seconds += seconds
  if attempt.has_failed() {
    @failures += 1
    @failed_seconds += seconds
  }
}

pub fn total(attempts: [Attempt]) -> Usage {
  claim result.node_seconds == time_held(attempts)
  claim result.adds_up(attempts)

  var usage = Usage {}
  for attempt in attempts { usage.add(attempt) }
  usage
}

// The heaviest user comes first.
pub fn by_user(attempts: [Attempt]) -> List<(Text, Usage)> {
  // Each user who ran has one row, which adds up their own attempts and nothing else.
  claim every attempt in attempts {
    any row in result { row.0 == attempt.user }
  }

  claim result.all_distinct(row => row.0)
  claim every row in result {
    row.1.attempts > 0 and row.1.adds_up(run_by(attempts, row.0))
  }

  var users = Map<Text, Usage>()
  for at, attempt in attempts {
    invariant every user: Text {
      if users.get(user) is some(used) {
        used.attempts > 0 and used.adds_up(run_by(attempts[..at], user))
      } else {
        run_by(attempts[..at], user).size == 0
      }
    }

    prove every user: Text {
      run_by(attempts[..at + 1], user)
        == run_by(attempts[..at], user) + if user == attempt.user { [attempt] } else { [] }
    }

    prove Usage {}.adds_up([])
    users.get_or_insert(attempt.user, Usage {}).add(attempt)
  }

  rows = users.map((user, usage) => (user, usage))
  prove every attempt in attempts {
    run_by(attempts, attempt.user).has(attempt) and users.has(attempt.user)
  }

  prove every attempt in attempts {
    any row in rows { row.0 == attempt.user }
  }

  prove every row in rows { users.get(row.0) == row.1 }
  rows.sorted_by(((user, usage)) => (-usage.node_seconds, user[..]))
}

spec fn is_busy(attempts: [Attempt], node: NodeId, second: Int) -> Bool {
  any attempt in attempts {
    attempt.nodes.value.has(node) and attempt.start <= second < attempt.end
  }
}

// It counts the attempts that had the node, and each second in which at least one of them ran.
pub spec fn NodeUsage.adds_up(self, attempts: [Attempt], node: NodeId) -> Bool {
  opaque
  @attempts == attempts.count(attempt => attempt.nodes.value.has(node))
    and @failures == failed(attempts).count(attempt => attempt.nodes.value.has(node))
    and @busy_seconds
      == range_list(0, last_instant).count(second => is_busy(attempts, node, second))
}

fn of_node(attempts: [Attempt], timeline: [Size]) -> NodeUsage {
  proved require every at in timeline { at < attempts.size }
  proved require starts_in_order(attempts, timeline)
  claim result.attempts == timeline.size and result.failures == failures_among(attempts, timeline)
  claim result.busy_seconds == seconds_covered(attempts, timeline, last_instant)

  var busy_seconds = 0, counted_until = 0
  for done, at in timeline {
    // Each second that an earlier attempt covers has been counted once, and none is past this end.
    invariant busy_seconds == seconds_covered(attempts, timeline[..done], last_instant)
      and is_last_end(attempts, timeline[..done], counted_until)

    proof covers_one_more(attempts, timeline[..done], at, counted_until, last_instant)
    attempt = attempts[at]
    if attempt.end <= counted_until { continue }
    busy_seconds += attempt.end - max(attempt.start, counted_until)
    counted_until = attempt.end
  }

  failures = timeline.count(at => attempts[at].has_failed())
  NodeUsage { attempts: timeline.size, failures, busy_seconds }
}

// Gathers the nodes that have the same totals, in the order of their names.
pub fn by_node(history: History) -> Map<NodeUsage, List<NodeId>> {
  // Each node is in one group, whose totals are just its own.
  claim every node in 0..history.nodes.names.size {
    any _, ids in result { ids.has(node) }
  }

  claim every used, ids in result {
    every node in ids { used.adds_up(history.attempts, node) }
  }

  timelines = Timelines.new(history)
  var groups = Map<NodeUsage, List<NodeId>>()
  for node in 0..history.nodes.names.size {
    invariant every done in 0..node {
      any _, ids in groups { ids.has(done) }
    }

    invariant every totals, ids in groups {
      every id in ids { totals.adds_up(history.attempts, id) }
    }

    used = of_node(history.attempts, timelines.positions(node))
    proof timeline_adds_up(used, history.attempts, timelines.positions(node), node)
    groups.get_or_insert(used, []).push(node)
  }

  groups
}

// History.new only adds steps to the attempts, and that changes no user's figures and no node's.
pub proof fn steps_change_no_row(a: [Attempt], b: [Attempt]) {
  require same_but_for_steps(a, b)
  claim every user: Text {
    every used: Usage {
      used.adds_up(run_by(a, user)) == used.adds_up(run_by(b, user))
    }
  }

  claim every node: NodeId {
    every used: NodeUsage { used.adds_up(a, node) == used.adds_up(b, node) }
  }

  prove every user: Text { have_same_totals(run_by(a, user), run_by(b, user)) } by {
    user_ignores_steps(a, b, user)
  }

  prove every node: NodeId {
    every used: NodeUsage { used.adds_up(a, node) == used.adds_up(b, node) }
  } by {
    node_ignores_steps(a, b, node)
    prove every second in 0..last_instant { is_busy(a, node, second) == is_busy(b, node, second) }
  }
}
