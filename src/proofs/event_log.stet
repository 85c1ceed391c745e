// Why merging leaves each node with just the events that the log gives it.
part of event_log

spec fn wins_on(lines: [Entry], node: NodeId, event: Event) -> Bool {
  has_event(lines, node, event) and every other in lines {
    if other.nodes.value.has(node) { not beats(other.event, event) }
  }
}

spec fn is_by_precedence(lines: [Entry]) -> Bool {
  every j in 0..lines.size {
    every i in 0..j {
      identity(lines[i].event) <= identity(lines[j].event)
        and not beats(lines[j].event, lines[i].event)
    }
  }
}

// The line has the node, and no earlier line of the same event does.
spec fn is_first(lines: [Entry], at: Int, node: NodeId) -> Bool {
  lines.get(at) is some(line) and line.nodes.value.has(node) and every i in 0..at {
    not (is_same(lines[i].event, line.event) and lines[i].nodes.value.has(node))
  }
}

spec fn keeps_firsts(entries: [Entry], lines: [Entry]) -> Bool {
  entries.size <= lines.size and every at, entry in entries {
    entry.event == lines[at].event
      and every node: NodeId { entry.nodes.value.has(node) == is_first(lines, at, node) }
  }
}

// For each node, it has the greatest identity of the lines with that node, or else -1.
spec fn has_latest(latest: [Int], lines: [Entry]) -> Bool {
  every node, id in latest {
    (every line in lines {
      if line.nodes.value.has(node) { identity(line.event) <= id }
    })
      and (id == -1
        or any line in lines { line.nodes.value.has(node) and identity(line.event) == id })
  }
}

proof fn first_wins(entries: [Entry], lines: [Entry], node: NodeId, event: Event) {
  require is_by_precedence(lines), entries.size == lines.size, keeps_firsts(entries, lines)
  claim has_event(entries, node, event) == wins_on(lines, node, event)
}

proof fn firsts_win(entries: [Entry], lines: [Entry]) {
  require is_by_precedence(lines), entries.size == lines.size, keeps_firsts(entries, lines)
  claim has_each_once(entries)
  claim every node: NodeId {
    every event: Event {
      has_event(entries, node, event) == wins_on(lines, node, event)
    }
  } by {
    first_wins(entries, lines, node, event)
  }
}

spec fn is_line_of(line: Entry, record: EventRecord, names: [Text], ran_count: Int) -> Bool {
  line.event == record.event
    and if record.node_list is some(list) {
      stands_for(list, line.nodes.value, names)
    } else {
      every node: NodeId { line.nodes.value.has(node) == (node < ran_count) }
    }
}

proof fn wins_if_logged(lines: [Entry], records: [EventRecord], nodes: NodeTable, ran_count: Int) {
  require lines.size == records.size
  require every at in 0..lines.size { is_line_of(lines[at], records[at], nodes.names, ran_count) }
  claim every node: NodeId {
    every event: Event {
      wins_on(lines, node, event) == is_logged(event, node, records, nodes.names, ran_count)
    }
  }
}
