// What ran on each node, in order. Attempts may overlap, since jobs can share a node.
import ./history { History }
import ./nodes { NodeId }
import ./records { Instant }

// For each node, the positions of its attempts in the History, sorted by start.
pub type Timelines { by_node: List<List<Size>> }

// An attempt's position, or a gap between attempts in which nothing ran on the node.
pub type Entry = attempt(Size) | gap(start: Instant, end: Instant)

pub fn Timelines.new(history: History) -> Timelines {
  var order = List.filled_by(history.attempts.size, at => Size(at))
  order.sort_by(at => (history.attempts[at].start, history.attempts[at].end))

  var by_node = List.filled(history.nodes.names.size, List<Size>())
  for at in order {
    for node in history.attempts[at].nodes.value { by_node[node].push(at) }
  }

  Timelines { by_node }
}

pub fn Timelines.positions(self, node: NodeId) -> [Size] { @by_node[node] }

pub fn Timelines.entries(self, history: History, node: NodeId) -> List<Entry> {
  var entries = List<Entry>(), busy_until: Instant? = none
  for at in @by_node[node] {
    attempt = history.attempts[at]
    if busy_until is some(free) and free < attempt.start { entries.push(:gap(free, attempt.start)) }
    entries.push(:attempt(at))
    busy_until = max(busy_until else attempt.end, attempt.end)
  }

  entries
}
