import ./samples { history_of, log_of }

// The jobs whose attempts are set aside.
fn jobs_aside(lines: [Str], events: [Str]) -> Text {
  history = history_of(lines)
  attempts(history, log_of(events, history)).map(at => history.attempts[at].job).sorted().join(" ")
}

const in_turn: List<Str> = [
  "1|ann|FAILED|0|9|n1", "2|bob|COMPLETED|5|10|n1", "3|cat|FAILED|19|30|n1",
  "4|dan|FAILED|20|21|n1", "5|eve|FAILED|0|99|n2",
]

test "a repair sets aside all that began before it ended" {
  expect jobs_aside(in_turn, ["repair|10|20|n1"]) == "1 2 3"
  expect jobs_aside(in_turn, ["repair|0|0|n1"]) == ""
  expect jobs_aside(in_turn, ["repair|500|Unknown|n1"]) == "1 2 3 4"
  expect jobs_aside(in_turn, ["repair|10|Unknown|n1", "repair|10|19|n1"]) == "1 2"
}

test "an outage sets aside what it met, even just as that ended" {
  expect jobs_aside(in_turn, ["outage|10|20|n1"]) == "2 3"
  expect jobs_aside(in_turn, ["outage|10|10|*"]) == "2 5"
  expect jobs_aside(in_turn, ["outage|22|Unknown|n1"]) == "3"
  expect jobs_aside(in_turn, ["outage|0|21|n1", "outage|1|2|n1"]) == "1 2 3 4"
  expect jobs_aside(in_turn, ["outage|10|Unknown|*", "outage|10|11|n1"]) == "2 5"
}

test "an open event outlasts the latest time that a record can have" {
  job = "1|ann|FAILED|253402300799|253402300799|n1"
  expect jobs_aside([job], ["{each("repair", "outage")}|0|Unknown|n1"]) == "1"
}

test "only the nodes that an attempt counts for or against matter" {
  lines = [
    "1|ann|FAILED|0|9|n[1-2]", "1.0||FAILED|0|9|n2", "2|bob|COMPLETED|0|9|n[1-2]",
    "2.0||COMPLETED|0|9|n2", "3|cat|TIMEOUT|0|9|n1", "4|dan|RUNNING|0|Unknown|n1",
  ]
  kind = each("repair", "outage")
  expect jobs_aside(lines, ["{kind}|5|20|n1"]) == "2"
  expect jobs_aside(lines, ["{kind}|5|20|n2"]) == "1 2"
}
