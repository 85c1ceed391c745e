// Finds the attempts that the log sets aside, since a repair or an outage may explain them.
import ./attribution { counts_on, nodes_on_trial }
import ./event_log { Entry, EventLog }
import ./events { Event }
import ./history { Attempt, History }
import ./instants { Instant }
import ./nodes { NodeId }

spec fn explains(event: Event, attempt: Attempt) -> Bool {
  (if event.end is some(end) { end > attempt.start })
    and (event.kind is :repair or event.start <= attempt.end)
}

pub spec fn is_explained(attempt: Attempt, entries: [Entry]) -> Bool {
  any entry in entries {
    explains(entry.event, attempt) and any node in entry.nodes.value { counts_on(attempt, node) }
  }
}

// The attempts whose positions aren't in `aside`.
pub spec fn kept(attempts: [Attempt], aside: Set<Size>) -> [Attempt] {
  last = attempts.last() else return []
  earlier = kept(attempts[..attempts.size - 1], aside)
  if aside.has(attempts.size - 1) { earlier } else { earlier + [last] }
}

// An event only bears on the attempts that end at this time or later. A repair bears on all that
// came before it, since the node may have been broken all along.
fn bears_from(event: Event) -> Instant {
  if event.kind is :repair { 0 } else { event.start }
}

// Moves forward through time. `until` says how long each node is covered by the first `passed`
// entries. So each event's nodes are visited once, however many attempts it meets.
type Sweep { entries: List<Entry>, passed: Size, until: List<Int> }

// It hasn't gone past `now`, and `until` is right for the entries that it has passed.
spec fn Sweep.is_at(self, now: Int) -> Bool {
  @passed <= @entries.size
    and (every j in 0..@entries.size {
      every i in 0..j {
        bears_from(@entries[i].event) <= bears_from(@entries[j].event)
      }
    })
    and (every entry in @entries[..@passed] { bears_from(entry.event) <= now })
    and every node, until in @until { is_covered_until(@entries[..@passed], node, until) }
}

spec fn is_covered_until(entries: [Entry], node: NodeId, until: Int) -> Bool {
  (every entry in entries {
    if entry.nodes.value.has(node) { entry.event.until() <= until }
  })
    and (until == 0
      or any entry in entries { entry.nodes.value.has(node) and entry.event.until() == until })
}

fn Sweep.new(log: EventLog) -> Sweep {
  claim result.is_at(0) and is_permutation(result.entries, log.entries)

  var entries = copy log.entries
  entries.sort_by_int(entry => bears_from(entry.event))
  Sweep { entries, passed: 0, until: List.filled(log.nodes.names.size, 0) }
}

fn Sweep.advance_to(edit self, now: Instant) {
  proved require @is_at(now)
  claim @is_at(now) and @entries == old @entries
  claim every entry in @entries[@passed..] { bears_from(entry.event) > now }

  while @entries.get(@passed) is some(entry) and bears_from(entry.event) <= now {
    until = entry.event.until()
    spec before = @until
    for done, node in entry.nodes.value {
      invariant @until.size == before.size and every other in 0..before.size {
        @until[other]
          == if entry.nodes.value[..done].has(other) {
            max(before[other], until)
          } else {
            before[other]
          }
      }

      @until[node] = max(@until[node], until)
    }

    @passed += 1
  }
}

// The attempts have to come in the order that they end.
fn Sweep.explains(edit self, attempt: Attempt) -> Bool {
  proved require @is_at(attempt.end)
  claim @is_at(attempt.end) and @entries == old @entries
  claim result == is_explained(attempt, @entries)

  @advance_to(attempt.end)
  nodes = nodes_on_trial(attempt) else return false
  nodes.value.any(node => @until[node] > attempt.start)
}

// Returns their positions in the History.
pub fn attempts(history: History, log: EventLog) -> Set<Size> {
  claim every at in result { at < history.attempts.size }
  claim every at, attempt in history.attempts {
    result.has(at) == is_explained(attempt, log.entries)
  }

  var by_end = List.filled_by(history.attempts.size, at => Size(at))
  by_end.sort_by_int(at => history.attempts[at].end)

  var sweep = Sweep.new(log), found = Set<Size>()
  for done, at in by_end {
    // The attempts come in the order that they end, so the sweep never has to go back.
    invariant every later in by_end[done..] { sweep.is_at(history.attempts[later].end) }
    invariant every other: Size {
      found.has(other)
        == (by_end[..done].has(other) and is_explained(history.attempts[other], log.entries))
    }

    if sweep.explains(history.attempts[at]) { found.add(at) }
  }

  found
}
