// Works out each node's repairs and outages from lines that may repeat, and may come in any order.
part proofs/event_log

import ./events { Event, EventRecord, Kind }
import ./nodes { NodeId, NodeSet, NodeTable, stands_for }
import ./notation { names_in }

// An event, and the nodes that have it. It isn't copied to each, since they may be a whole cluster.
pub data Entry { event: Event, nodes: NodeSet }

// The entries are in a timeline's order, and no node is in two that have one kind and start.
// `nodes` has those on which something ran, under the same ids, and then the log's others.
pub type EventLog { pub readonly nodes: NodeTable, pub readonly entries: List<Entry> }

pub spec fn has_event(entries: [Entry], node: NodeId, event: Event) -> Bool {
  any entry in entries { entry.event == event and entry.nodes.value.has(node) }
}

// Of two lines with one kind and start, the later end wins, and any end beats none.
spec fn beats(a: Event, b: Event) -> Bool {
  is_same(a, b) and a.end is some(a_end) and if b.end is some(b_end) { a_end > b_end }
}

// Something ran on the first `ran_count` of the names.
spec fn is_about(record: EventRecord, node: NodeId, names: [Text], ran_count: Int) -> Bool {
  list = record.node_list else return node < ran_count
  names.get(node) is some(name) and names_in(list).has(name)
}

// Some line gives the node this event, and no line that's about the node beats it. Neither the
// order of the lines nor a repeat can change that.
spec fn is_logged(
  event: Event,
  node: NodeId,
  records: [EventRecord],
  names: [Text],
  ran_count: Int,
) -> Bool {
  (any record in records {
    record.event == event and is_about(record, node, names, ran_count)
  })
    and every other in records {
      if is_about(other, node, names, ran_count) { not beats(other.event, event) }
    }
}

spec fn is_same(a: Event, b: Event) -> Bool { a.kind == b.kind and a.start == b.start }

// No node has two events with one kind and start.
spec fn has_each_once(entries: [Entry]) -> Bool {
  every j in 0..entries.size {
    every i in 0..j {
      if is_same(entries[i].event, entries[j].event) {
        every node in entries[i].nodes.value { not entries[j].nodes.value.has(node) }
      }
    }
  }
}

// What the lines of one event have in common, as a number that sorts by start and then by kind.
fn identity(event: Event) -> Int { event.start * Kind.all.size + Int(event.kind) }

// Of the lines of one event, the one that wins comes first.
fn precedence(event: Event) -> (Int, Int) { (identity(event), -(event.end else -1)) }

// Leaves each node in just the line that wins there, of those with one kind and start.
fn merged(take lines: List<Entry>, node_count: Size) -> List<Entry> {
  claim every node: NodeId {
    every event: Event {
      has_event(result, node, event) == wins_on(old lines, node, event)
    }
  }

  claim has_each_once(result)

  lines.sort_by(line => precedence(line.event))

  var entries = List<Entry>(), latest = List.filled(node_count, -1)
  for done, line in lines {
    // A node's lines come in order, so it has had this event just if that's its latest.
    invariant has_latest(latest, lines[..done])

    id = identity(line.event)
    won = line.nodes.value.filter(node => latest[node] != id)
    spec before = latest
    for marked, node in won {
      invariant latest.size == before.size and every other in 0..latest.size {
        latest[other] == if won[..marked].has(other) { id } else { before[other] }
      }

      latest[node] = id
    }

    nodes = if won.size == line.nodes.value.size { line.nodes } else { Frozen.of(won) }
    entries.push(Entry { event: line.event, nodes })
  }

  proof firsts_win(entries, lines)
  entries
}

// `ran` has the nodes on which something ran.
pub fn EventLog.new(records: [EventRecord], ran: NodeTable) -> EventLog {
  claim ran.names.is_prefix_of(result.nodes.names) and has_each_once(result.entries)
  claim every node: NodeId {
    every event: Event {
      has_event(result.entries, node, event)
        == is_logged(event, node, records, result.nodes.names, ran.names.size)
    }
  }

  everywhere = Frozen.of(List.filled_by(ran.names.size, id => NodeId(id)))
  var nodes = copy ran, lines = List<Entry>()
  for done, EventRecord { event, node_list } in records {
    invariant ran.names.is_prefix_of(nodes.names) and lines.size == done

    set = if node_list is some(list) { nodes.include(list) } else { everywhere }
    lines.push(Entry { event, nodes: set })
  }

  proof wins_if_logged(lines, records, nodes, ran.names.size)
  entries = merged(lines, nodes.names.size)
  EventLog { nodes, entries }
}
