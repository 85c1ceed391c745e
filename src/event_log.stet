// Works out each node's repairs and outages from lines that may repeat, and may come in any order.
import ./events { Event, EventRecord, Kind }
import ./nodes { NodeId, NodeSet, NodeTable }
import ./records { Instant }

// An event, and the nodes that have it. It isn't copied to each, since they may be a whole cluster.
pub data Entry { event: Event, nodes: NodeSet }

// The entries are in a timeline's order, and no node is in two that have one kind and start.
// `nodes` has those on which something ran, under the same ids, and then the log's others.
pub type EventLog { pub readonly nodes: NodeTable, pub readonly entries: List<Entry> }

// What the lines of one event have in common, as a number that sorts by start and then by kind.
fn identity(event: Event) -> Int { event.start * Kind.all.size + Int(event.kind) }

// Of the lines of one event, the one that wins comes first.
fn precedence(event: Event) -> (Int, Int) { (identity(event), -(event.end else -1)) }

// Leaves each node in just the line that wins there, of those with one kind and start.
fn merged(take lines: List<Entry>, node_count: Size) -> List<Entry> {
  lines.sort_by(line => precedence(line.event))

  var entries = List<Entry>(), latest = List.filled(node_count, -1)
  for line in lines {
    id = identity(line.event)
    won = line.nodes.value.filter(node => latest[node] != id)
    for node in won { latest[node] = id }
    nodes = if won.size == line.nodes.value.size { line.nodes } else { Frozen.of(won) }
    entries.push(Entry { event: line.event, nodes })
  }

  entries
}

// `ran` has the nodes on which something ran.
pub fn EventLog.new(records: [EventRecord], ran: NodeTable) -> EventLog {
  everywhere = Frozen.of(List.filled_by(ran.names.size, id => NodeId(id)))
  var nodes = copy ran, lines = List<Entry>()
  for EventRecord { event, node_list } in records {
    set = if node_list is some(list) { nodes.include(list) } else { everywhere }
    lines.push(Entry { event, nodes: set })
  }

  entries = merged(lines, nodes.names.size)
  EventLog { nodes, entries }
}
