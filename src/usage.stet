// Adds up the time that attempts held their nodes. Nothing here reads a step.
import ./history { Attempt, History, time_held }
import ./nodes { NodeId }
import ./timeline { Timelines }

// An attempt's time counts once for each of its nodes. `failed_seconds` is the part of
// `node_seconds` that went to failed attempts.
pub data Usage {
  jobs: Int = 0,
  attempts: Int = 0,
  failures: Int = 0,
  node_seconds: i128 = 0,
  failed_seconds: i128 = 0,
}

// `busy_seconds` counts a second once, however many jobs shared the node in it.
pub data NodeUsage { attempts: Int, failures: Int, busy_seconds: Int }

fn Usage.add(edit self, attempt: Attempt) {
  seconds = i128(attempt.end - attempt.start) * attempt.nodes.value.size
  if attempt.number == 1 { @jobs += 1 }
  @attempts += 1
  @node_seconds += seconds
  if attempt.has_failed() {
    @failures += 1
    @failed_seconds += seconds
  }
}

pub fn total(attempts: [Attempt]) -> Usage {
  claim result.node_seconds == time_held(attempts)

  var usage = Usage {}
  for attempt in attempts { usage.add(attempt) }
  usage
}

// The heaviest user comes first.
pub fn by_user(attempts: [Attempt]) -> List<(Text, Usage)> {
  var users = Map<Text, Usage>()
  for attempt in attempts { users.get_or_insert(attempt.user, Usage {}).add(attempt) }
  users
    .map((user, usage) => (user, usage))
    .sorted_by(((user, usage)) => (-usage.node_seconds, user[..]))
}

fn of_node(attempts: [Attempt], timeline: [Size]) -> NodeUsage {
  var busy_seconds = 0, counted_until = 0
  for at in timeline {
    attempt = attempts[at]
    if attempt.end <= counted_until { continue }
    busy_seconds += attempt.end - max(attempt.start, counted_until)
    counted_until = attempt.end
  }

  failures = timeline.count(at => attempts[at].has_failed())
  NodeUsage { attempts: timeline.size, failures, busy_seconds }
}

// Gathers the nodes that have the same totals, in the order of their names.
pub fn by_node(history: History) -> Map<NodeUsage, List<NodeId>> {
  timelines = Timelines.new(history)
  var groups = Map<NodeUsage, List<NodeId>>()
  for node in 0..history.nodes.names.size {
    groups.get_or_insert(of_node(history.attempts, timelines.positions(node)), []).push(node)
  }

  groups
}
