// Numbers the cluster's nodes, and expands each distinct node list only once.
import ./nodelist
import ./notation { are_names, is_list, is_name, names_in }

// A node's position among the sorted names, which doesn't depend on the order of the records. Those
// that only the log names come after all the others.
pub type NodeId = Size

// Sorted, with no repeats. All the records that have the same node list share one of these.
pub type NodeSet = Frozen<List<NodeId>>

pub type NodeTable {
  pub readonly names: List<Text>,
  ids: Map<Text, NodeId>,
  sets: Map<Text, NodeSet>,
}
  claim are_names(@names)
  // Each name has one id, and each id has one name.
  claim every id, name in @names { @ids.get(name) == id }
  claim every name, id in @ids { @names.get(id) == name }
  // A remembered set is never the wrong one for its list.
  claim every list, set in @sets { is_rising(set.value) and stands_for(list, set.value, @names) }

pub spec fn is_rising(ids: [NodeId]) -> Bool {
  every j in 0..ids.size {
    every i in 0..j { ids[i] < ids[j] }
  }
}

// The list has the name of each of these nodes, and no other name.
pub spec fn stands_for(list: [u8], ids: [NodeId], names: [Text]) -> Bool {
  opaque
  (every id in ids { id < names.size and names_in(list).has(names[id]) })
    and every name in names_in(list) {
      any id in ids { id < names.size and names[id] == name }
    }
}

// However a list is written, there's only one set that it can stand for.
pub proof fn has_one_set(list: [u8], a: [NodeId], b: [NodeId], nodes: NodeTable) {
  require is_rising(a), stands_for(list, a, nodes.names)
  require is_rising(b), stands_for(list, b, nodes.names)
  claim a == b

  prove every id in a { b.has(id) }
  prove every id in b { a.has(id) }
}

// Searches the sorted ids of a NodeSet.
pub fn has_node(ids: [NodeId], node: NodeId) -> Bool {
  claim if is_rising(ids) { result == ids.has(node) }

  ids.get(ids.partition_point(id => id < node)) == node
}

// Looks for the smaller set's nodes in the larger, since either may be a whole cluster.
pub fn share_a_node(a: [NodeId], b: [NodeId]) -> Bool {
  claim if is_rising(a) and is_rising(b) { result == a.any(node => b.has(node)) }

  if a.size < b.size { a.any(node => has_node(b, node)) } else { b.any(node => has_node(a, node)) }
}

fn expanded(list: Str) -> List<Text> {
  claim result == names_in(list) and are_names(result)

  nodelist.expand(list) catch _ { panic("a record's node list was checked as it was read") }
}

// Well-formed lists that have the same nodes give the same text.
pub fn recompressed(list: Str) -> Text { nodelist.compress(expanded(list)) }

fn distinct_names(lists: [Str]) -> List<Text> {
  claim are_names(result) and result.all_distinct(name => name)
  claim every list in lists {
    every name in names_in(list) { result.has(name) }
  }

  claim every name in result {
    any list in lists { names_in(list).has(name) }
  }

  var distinct = Set<Text>()
  different = Set.of(lists).keys()
  for at, list in different {
    invariant every name in distinct {
      is_name(name) and any one in lists { names_in(one).has(name) }
    }

    invariant every one in different[..at] {
      every name in names_in(one) { distinct.has(name) }
    }

    distinct.extend(expanded(list))
  }

  distinct.keys()
}

// Makes a table of every node in these well-formed lists.
pub fn NodeTable.new(lists: [Str]) -> NodeTable {
  claim every list in lists {
    every name in names_in(list) { result.names.has(name) }
  }

  claim every name in result.names {
    any list in lists { names_in(list).has(name) }
  }

  var names = distinct_names(lists), ids = Map<Text, NodeId>()
  nodelist.sort_names(edit names)
  for id, name in names { ids[name] = id }
  NodeTable { names, ids, sets: Map() }
}

pub fn NodeTable.id_of(self, name: Str) -> NodeId? { try @ids.get(name) }

// Returns none if the list has a node that isn't in the table.
pub fn NodeTable.set_of(edit self, list: Str) -> NodeSet? {
  claim @names == old @names
  claim if result is some(set) { is_rising(set.value) and stands_for(list, set.value, @names) }
  claim (result is none) == any name in names_in(list) { not @names.has(name) }

  if @sets.get(list) is some(known) { return known }

  var ids = List<NodeId>()
  for name in expanded(list) { ids.push(try @id_of(name)) }
  ids.sort()
  ids.dedup()
  set = Frozen.of(ids)
  @sets[list] = set
  set
}

// Adds any node of this well-formed list that the table lacks. No node's id changes.
pub fn NodeTable.include(edit self, list: Str) -> NodeSet {
  claim (old @names).is_prefix_of(@names) and stands_for(list, result.value, @names)

  if @set_of(list) is some(set) { return set }
  for name in expanded(list) {
    if @ids.has(name) { continue }
    @ids[name] = @names.size
    @names.push(name)
  }

  @set_of(list) else panic("the table now has the list's nodes")
}

pub fn NodeTable.compress(self, ids: [NodeId]) -> Text {
  claim is_list(result) and stands_for(result, ids, @names)

  nodelist.compress(ids.map(id => @names[id]))
}

test "a set is sorted, and has each node once" {
  var known = NodeTable.new(["n[9-10]", "gpu1,n9"])
  expect known.names.join(" ") == "gpu1 n9 n10"
  expect known.set_of("n10,gpu1,n10") is some(set) and set.value == [0, 2]
  expect known.set_of("n[9-11]") is none
  expect known.compress([2, 1]) == "n[9-10]"
}
