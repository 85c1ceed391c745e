// Numbers the cluster's nodes, and expands each distinct node list only once.
import ./nodelist
import ./notation { are_names, is_name, names_in }

// A node's position among the sorted names, which doesn't depend on the order of the records.
pub type NodeId = Size

// Sorted, with no repeats. All the records that have the same node list share one of these.
pub type NodeSet = Frozen<List<NodeId>>

pub type NodeTable {
  pub readonly names: List<Text>,
  ids: Map<Text, NodeId>,
  sets: Map<Text, NodeSet>,
}
  claim are_names(@names)

// Searches the sorted ids of a NodeSet.
pub fn has_node(ids: [NodeId], node: NodeId) -> Bool {
  ids.get(ids.partition_point(id => id < node)) == node
}

fn expanded(list: Str) -> List<Text> {
  claim result == names_in(list) and are_names(result)

  nodelist.expand(list) catch _ { panic("a record's node list was checked as it was read") }
}

// Well-formed lists that have the same nodes give the same text.
pub fn recompressed(list: Str) -> Text { nodelist.compress(expanded(list)) }

// Makes a table of every node in these well-formed lists.
pub fn NodeTable.new(lists: [Str]) -> NodeTable {
  var distinct = Set<Text>()
  for list in Set.of(lists) {
    invariant every name in distinct { is_name(name) }

    for name in take expanded(list) {
      invariant every known in distinct { is_name(known) }

      distinct.add(name)
    }
  }

  var names = distinct.keys(), ids = Map<Text, NodeId>()
  nodelist.sort_names(edit names)
  for id, name in names { ids[name] = id }
  NodeTable { names, ids, sets: Map() }
}

pub fn NodeTable.id_of(self, name: Str) -> NodeId? { try @ids.get(name) }

// Returns none if the list has a node that isn't in the table.
pub fn NodeTable.set_of(edit self, list: Str) -> NodeSet? {
  if @sets.get(list) is some(known) { return known }

  var ids = List<NodeId>()
  for name in expanded(list) { ids.push(try @id_of(name)) }
  ids.sort()
  ids.dedup()
  set = Frozen.of(ids)
  @sets[list] = set
  set
}

pub fn NodeTable.compress(self, ids: [NodeId]) -> Text {
  nodelist.compress(ids.map(id => @names[id]))
}

test "a set is sorted, and has each node once" {
  var known = NodeTable.new(["n[9-10]", "gpu1,n9"])
  expect known.names.join(" ") == "gpu1 n9 n10"
  expect known.set_of("n10,gpu1,n10") is some(set) and set.value == [0, 2]
  expect known.set_of("n[9-11]") is none
  expect known.compress([2, 1]) == "n[9-10]"
}
