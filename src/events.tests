import ./samples { log_header, read_log_lines, read_log_text }

fn refusal(line: Str) -> Text {
  _ = read_log_lines([line]) catch bad { return bad.reason }
  "accepted"
}

test "a line has an event and its nodes" {
  found = read_log_lines([
    "repair|1970-01-01T00:01:00|60|cn[009-010]",
    " ",
    "outage|5|{each("Unknown", "None")}|*",
  ])
  expect found == [
    EventRecord { event: Event { kind: :repair, start: 60, end: 60 }, node_list: "cn[009-010]" },
    EventRecord { event: Event { kind: :outage, start: 5, end: none }, node_list: none },
  ]
}

test "a log's columns are found by name, and a later header replaces an earlier one" {
  plain = "{log_header}\nrepair|5|9|n1\n"
  shuffled = "nodelist|Note|END|Start|event|\r\n\r\nn1|é|9|5| repair |\r\n"
  expect read_log_text(shuffled) == read_log_text(plain)
  expect read_log_text(plain + shuffled) == read_log_text(plain + plain)
  expect read_log_text("repair|5|9|n1\n") fails BadLine { .. }
}

test "a log's header needs all four columns" {
  header = log_header.replace(each("Event", "Start", "End", "NodeList"), "Note")
  expect read_log_text("{log_header}\n{header}\n") fails BadLine { .. }
}

test "a note or a node that's named after a column doesn't make a header" {
  expect read_log_text("{log_header}|Note\nrepair|5|Unknown|end|Start\n").size == 1
}

test "each kind of bad event says what's wrong" {
  expect refusal("repair|5|9") == "expected 4 fields, but found 3"
  expect refusal("repair|5|9|n1|new memory") == "expected 4 fields, but found 5"
  expect refusal("reboot|5|9|n1") == `unknown event "reboot"`
  expect refusal("Repair|5|9|n1") == `unknown event "Repair"`
  expect refusal("repair|{each("Unknown", "None")}|{each("9", "Unknown")}|n1") == "it has no start"
  expect refusal("outage|2027-02-29T00:00:00|9|n1") == `bad time "2027-02-29T00:00:00"`
  expect refusal("outage|5||n1") == `bad time ""`
  expect refusal("outage|9|8|n1") == "it ends before it starts"
  expect refusal("repair|5|9|*") == "only an outage may have * for its nodes"

  list = each("", "None assigned", "*,n1", "n[1-", "n[0-1000000]")
  expect refusal("outage|5|9|{list}").starts_with("bad node list \"{list}\": ")
}
