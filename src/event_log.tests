import ./samples { history_of, log_of }

// The node's events, on a cluster where something ran on n1, n2 and n3.
fn events_on(name: Str, lines: [Str]) -> Text {
  log = log_of(lines, history_of(["1|ann|FAILED|0|1|n[1-3]"]))
  node = log.nodes.id_of(name) else panic("the sample has this node")
  log.entries
    .filter(entry => entry.nodes.value.has(node))
    .map(entry => "{entry.event.kind.name} {entry.event.start}-{entry.event.end else -1}")
    .join(", ")
    .replace("--1", "-")
}

test "on each node, the latest end wins, and any end beats none" {
  lines = ["repair|0|Unknown|n[1-3]", "repair|0|7|n1", "repair|0|0|n[1-2]", "repair|0|7|n1,n1"]
  ordered = each(copy lines[..], lines.reversed())
  expect events_on("n1", ordered) == "repair 0-7"
  expect events_on("n2", ordered) == "repair 0-0"
  expect events_on("n3", ordered) == "repair 0-"
}

test "another kind or start is another event" {
  expect events_on("n1", ["repair|6|9|n1", "repair|5|9|n1", "outage|6|Unknown|n1"])
    == "repair 5-9, outage 6-, repair 6-9"
}

test "* is each node on which something ran, and merges with the lines that name one" {
  lines = ["outage|5|Unknown|*", "outage|5|9|n1", "outage|20|30|*", "outage|20|40|n[2,4]"]
  expect events_on("n1", lines) == "outage 5-9, outage 20-30"
  expect events_on("n2", lines) == "outage 5-, outage 20-40"
  expect events_on("n4", lines) == "outage 20-40"
}
