// What ran on each node, in order. Attempts may overlap, since jobs can share a node.
import ./event_log { EventLog }
import ./events { Event }
import ./history { Attempt, History }
import ./instants { Instant }
import ./nodes { NodeId }

// For each node, the positions of its attempts in the History, sorted by start.
pub type Timelines { pub readonly by_node: List<List<Size>> }

// An attempt's position, an event, or a gap between those that none of them covers.
pub type Entry = attempt(Size) | event(Event) | gap(start: Instant, end: Instant)

// It has each attempt that ran on the node once, and no others, in the order that they started.
pub spec fn is_timeline(positions: [Size], attempts: [Attempt], node: NodeId) -> Bool {
  (every at in positions { at < attempts.size and attempts[at].nodes.value.has(node) })
    and (every at in 0..attempts.size {
      if attempts[at].nodes.value.has(node) { positions.has(at) }
    })
    and every j in 0..positions.size {
      every i in 0..j {
        positions[i] != positions[j]
          and attempts[positions[i]].start <= attempts[positions[j]].start
      }
    }
}

pub fn Timelines.new(history: History) -> Timelines {
  claim result.by_node.size == history.nodes.names.size
  claim every node, positions in result.by_node { is_timeline(positions, history.attempts, node) }

  var order = List.filled_by(history.attempts.size, at => Size(at))
  order.sort_by(at => (history.attempts[at].start, history.attempts[at].end))

  var by_node = List.filled(history.nodes.names.size, List<Size>())
  for done, at in order {
    invariant every node, positions in by_node {
      positions == on_node(order[..done], history.attempts, node)
    }

    spec before = by_node
    nodes = history.attempts[at].nodes.value
    for added, node in nodes {
      invariant every id in 0..before.size {
        by_node[id] == if nodes[..added].has(id) { before[id] + [at] } else { before[id] }
      }

      by_node[node].push(at)
    }
  }

  prove every node, positions in by_node { is_timeline(positions, history.attempts, node) } by {
    keeps_order(order, history.attempts, node)
  }

  Timelines { by_node }
}

pub fn Timelines.positions(self, node: NodeId) -> [Size] { @by_node[node] }

// Returns its start, and the time that it lasts until.
fn Entry.span(self, history: History) -> (Instant, Int) {
  match self {
    :attempt(at) => (history.attempts[at].start, history.attempts[at].end)
    :event(event) => (event.start, event.until())
    :gap(start, end) => (start, end)
  }
}

pub fn Timelines.entries(self, history: History, node: NodeId, events: [Event]) -> List<Entry> {
  // The sort is stable, so in one second the events stay before the attempts.
  var covered =
    events.map(event => Entry.event(event)) + @by_node[node].map(at => Entry.attempt(at))
  covered.sort_by_int(entry => entry.span(history).0)

  var entries = List<Entry>(), busy_until: Int? = none
  for entry in covered {
    (start, until) = entry.span(history)
    if busy_until is some(free) and free < start { entries.push(:gap(Instant(free), start)) }
    entries.push(entry)
    busy_until = max(busy_until else until, until)
  }

  entries
}

// For each chosen node, the positions of its entries in the log.
pub type NodeEvents { log: read EventLog?, by_node: List<List<Size>?> }

pub fn NodeEvents.new(log: read EventLog?, chosen: [NodeId]) -> NodeEvents {
  var by_node = List<List<Size>?>()
  if log is some(given) {
    by_node.grow_to(given.nodes.names.size, none)
    for node in chosen { by_node[node] = List<Size>() }
    for at, entry in given.entries {
      for node in entry.nodes.value {
        if edit by_node[node] is some(positions) { positions.push(at) }
      }
    }
  }

  NodeEvents { log, by_node }
}

pub fn NodeEvents.get(self, node: NodeId) -> List<Event> {
  log = @log else return []
  positions = @by_node[node] else panic("the node is one of those that were chosen")
  positions.map(at => log.entries[at].event)
}

// For each chosen node, how many steps used it, by the position of their attempt.
pub type StepCounts { by_node: List<Map<Size, Int>?> }

pub fn StepCounts.new(history: History, chosen: [NodeId]) -> StepCounts {
  var by_node = List<Map<Size, Int>?>()
  by_node.grow_to(history.nodes.names.size, none)
  for node in chosen { by_node[node] = Map<Size, Int>() }
  for at, attempt in history.attempts {
    for step in attempt.steps {
      for node in step.nodes.value {
        if edit by_node[node] is some(counts) { counts.increment(at) }
      }
    }
  }

  StepCounts { by_node }
}

pub fn StepCounts.get(self, node: NodeId, at: Size) -> Int {
  counts = @by_node[node] else panic("the node is one of those that were chosen")
  counts.get(at) else 0
}

spec fn on_node(order: [Size], attempts: [Attempt], node: NodeId) -> [Size] {
  order.filter(at => attempts.get(at) is some(attempt) and attempt.nodes.value.has(node))
}

proof fn keeps_order(order: [Size], attempts: [Attempt], node: NodeId) {
  require every at in order { at < attempts.size }
  require every at in 0..attempts.size { order.has(at) }
  require every j in 0..order.size {
    every i in 0..j {
      order[i] != order[j] and attempts[order[i]].start <= attempts[order[j]].start
    }
  }

  claim is_timeline(on_node(order, attempts, node), attempts, node)
}
