// Finds the attempts that the log sets aside, since a repair or an outage may explain them.
import ./event_log { Entry, EventLog }
import ./events { Event }
import ./evidence { nodes_on_trial }
import ./history { History }
import ./records { Instant }

// An event only bears on the attempts that end at this time or later. A repair bears on all that
// came before it, since the node may have been broken all along.
fn bears_from(event: Event) -> Instant {
  if event.kind is :repair { 0 } else { event.start }
}

// Moves forward through time. `until` says how long each node is covered by the first `passed`
// entries. So the work grows with the attempts plus the events, however many of them overlap.
type Sweep { entries: List<Entry>, passed: Size, until: List<Int> }

fn Sweep.new(log: EventLog) -> Sweep {
  var entries = copy log.entries
  entries.sort_by_int(entry => bears_from(entry.event))
  Sweep { entries, passed: 0, until: List.filled(log.nodes.names.size, 0) }
}

fn Sweep.advance_to(edit self, now: Instant) {
  while @entries.get(@passed) is some(entry) and bears_from(entry.event) <= now {
    until = entry.event.until()
    for node in entry.nodes.value { @until[node] = max(@until[node], until) }
    @passed += 1
  }
}

// Returns their positions in the History.
pub fn attempts(history: History, log: EventLog) -> Set<Size> {
  var by_end = List.filled_by(history.attempts.size, at => Size(at))
  by_end.sort_by_int(at => history.attempts[at].end)

  var sweep = Sweep.new(log), found = Set<Size>()
  for at in by_end {
    attempt = history.attempts[at]
    sweep.advance_to(attempt.end)
    nodes = nodes_on_trial(attempt) else continue
    if nodes.value.any(node => sweep.until[node] > attempt.start) { found.add(at) }
  }

  found
}
