// Why one pass over a node's timeline gives its totals.
part of usage

spec fn starts_in_order(attempts: [Attempt], timeline: [Size]) -> Bool {
  every j in 0..timeline.size {
    every i in 0..j {
      start_of(attempts, timeline[i]) <= start_of(attempts, timeline[j])
    }
  }
}

spec fn start_of(attempts: [Attempt], at: Int) -> Int { attempts.get(at)?.start else 0 }

spec fn end_of(attempts: [Attempt], at: Int) -> Int { attempts.get(at)?.end else 0 }

spec fn is_last_end(attempts: [Attempt], timeline: [Size], until: Int) -> Bool {
  (every at in timeline { end_of(attempts, at) <= until })
    and (until == 0 or any at in timeline { end_of(attempts, at) == until })
}

spec fn is_covered(attempts: [Attempt], timeline: [Size], second: Int) -> Bool {
  any at in timeline { start_of(attempts, at) <= second < end_of(attempts, at) }
}

spec fn seconds_covered(attempts: [Attempt], timeline: [Size], limit: Int) -> Int {
  range_list(0, limit).count(second => is_covered(attempts, timeline, second))
}

// An attempt that starts last only adds its seconds after the others' last end.
proof fn covers_one_more(attempts: [Attempt], earlier: [Size], next: Size, until: Int, limit: Int) {
  require limit >= 0, is_last_end(attempts, earlier, until)
  require every at in earlier { start_of(attempts, at) <= start_of(attempts, next) }
  claim seconds_covered(attempts, earlier + [next], limit)
    == seconds_covered(attempts, earlier, limit)
      + max(0, min(limit, end_of(attempts, next)) - max(start_of(attempts, next), until))
  decreases limit

  if limit > 0 {
    second = limit - 1
    covers_one_more(attempts, earlier, next, until, second)
  }
}

spec fn is_failure_at(attempts: [Attempt], at: Int) -> Bool {
  attempts.get(at) is some(attempt) and attempt.state is :failed | :boot_fail | :node_fail
}

spec fn failures_among(attempts: [Attempt], timeline: [Size]) -> Int {
  timeline.count(at => is_failure_at(attempts, at))
}

// A position that's in the timeline is counted once as the limit passes it.
proof fn counts_position(attempts: [Attempt], timeline: [Size], limit: Int) {
  require timeline.all_distinct(at => at)

  spec is_there = any at in timeline { at == limit }
  claim timeline.count(at => at <= limit) == timeline.count(at => at < limit) + Int(is_there)
  claim timeline.count(at => at <= limit and is_failure_at(attempts, at))
    == timeline.count(at => at < limit and is_failure_at(attempts, at))
      + Int(is_there and is_failure_at(attempts, limit))

  decreases timeline.size

  if timeline.size > 0 {
    counts_position(attempts, timeline[..timeline.size - 1], limit)
  }
}

proof fn counts_positions(attempts: [Attempt], timeline: [Size], node: NodeId, limit: Int) {
  require is_timeline(timeline, attempts, node), 0 <= limit <= attempts.size
  claim timeline.count(at => at < limit)
    == attempts[..limit].count(attempt => attempt.nodes.value.has(node))
  claim timeline.count(at => at < limit and is_failure_at(attempts, at))
    == failed(attempts[..limit]).count(attempt => attempt.nodes.value.has(node))
  decreases limit

  if limit > 0 {
    counts_positions(attempts, timeline, node, limit - 1)
    counts_position(attempts, timeline, limit - 1)
  }
}

proof fn timeline_adds_up(used: NodeUsage, attempts: [Attempt], timeline: [Size], node: NodeId) {
  require is_timeline(timeline, attempts, node)
  require used.attempts == timeline.size, used.failures == failures_among(attempts, timeline)
  require used.busy_seconds == seconds_covered(attempts, timeline, last_instant)
  claim used.adds_up(attempts, node)

  counts_positions(attempts, timeline, node, attempts.size)
  prove every second in 0..last_instant {
    is_covered(attempts, timeline, second) == is_busy(attempts, node, second)
  }
}

spec fn have_same_totals(a: [Attempt], b: [Attempt]) -> Bool {
  a.size == b.size
    and a.count(attempt => attempt.number == 1) == b.count(attempt => attempt.number == 1)
    and failed(a).size == failed(b).size
    and time_held(a) == time_held(b)
    and time_held(failed(a)) == time_held(failed(b))
}

proof fn user_ignores_steps(a: [Attempt], b: [Attempt], user: Str) {
  require same_but_for_steps(a, b)
  claim have_same_totals(run_by(a, user), run_by(b, user))
  decreases a.size

  if a.size > 0 { user_ignores_steps(a[..a.size - 1], b[..b.size - 1], user) }
}

proof fn node_ignores_steps(a: [Attempt], b: [Attempt], node: NodeId) {
  require same_but_for_steps(a, b)
  claim a.count(one => one.nodes.value.has(node)) == b.count(one => one.nodes.value.has(node))
  claim failed(a).count(one => one.nodes.value.has(node))
    == failed(b).count(one => one.nodes.value.has(node))
  decreases a.size

  if a.size > 0 { node_ignores_steps(a[..a.size - 1], b[..b.size - 1], node) }
}
