import ./samples { history_of }
import ./trials { Trials }

fn against(name: Str, lines: [any Shown]) -> Evidence {
  history = history_of(lines)
  Trials.new(history, Set())
    .evidence(history.nodes.id_of(name) else panic("the sample has this node"))
}

// To twelve places.
fn rounded(sum: i128) -> F64 { (F64(sum) / F64(whole) * 1e12).round() / 1e12 }

test "each user's rate on the node is set against their rate elsewhere" {
  evidence = against("n1", [
    "1|ann|FAILED|0|1|n1", "2|ann|COMPLETED|0|1|n[1-3]",         // 1/2 here, and 0/3 elsewhere
    "3|bob|NODE_FAIL|0|1|n[1-2]", "4|bob|COMPLETED|0|1|n[3-4]",  // 1/1 and 1/4
    "5|cat|COMPLETED|0|1|n1", "6|cat|BOOT_FAIL|0|1|n2",          // 0/1 and 1/2
  ])
  expect (rounded(evidence.observed), rounded(evidence.expected)) == (1.5, 0.75)
  expect (evidence.witnesses, evidence.failures, evidence.successes) == (2, 2, 2)
  expect evidence.score().to_fixed(3) == "0.567"
  expect evidence.blames_node() and not is_strong(evidence.score())
}

test "each other node counts once, however many attempts it took" {
  lines = [
    "1|ann|FAILED|0|1|n[1-2]", "2|ann|FAILED|0|1|n2", "3|ann|FAILED|0|1|n2",
    "4|ann|COMPLETED|0|1|n3",
  ]
  expect rounded(against("n1", lines).expected) == 0.4  // 1/2 over four attempts, and a success
}

test "a node where nearly every user fails counts for less" {
  var lines: List<Text> = ["1|u0|COMPLETED|0|1|n[1-2]"]
  for user in 0..15 { lines.push("{user + 2}|u{user}|FAILED|0|1|n3") }

  // n3 counts 5/15, so u0's average is 1/4. That's over two attempts, and a success.
  expect rounded(against("n1", lines).expected * 6) == 1.0
}

test "once ten users have completed something, the extra attempt fails at the usual rate" {
  var lines: List<Text> = ["1|ann|FAILED|0|1|n1", "2|bob|FAILED|0|1|n1", "3|cat|FAILED|0|1|n2"]
  for user in 0..9 { lines.push("{user + 4}|u{user}|COMPLETED|0|1|n2") }
  expect against("n1", lines).score() == 2.0

  lines.push("13|dan|COMPLETED|0|1|n1")
  evidence = against("n1", lines)
  expect (rounded(evidence.expected), rounded(evidence.extra)) == (0.3, 0.3)
  expect evidence.score().to_fixed(3) == "1.344"  // (2 - 0.3) / √1.6
}

test "a user has one vote, however often they fail" {
  lines = List.filled_by(500, i => "{i}|ann|FAILED|{i}|{i}|n1")
  evidence = against("n1", lines)
  expect (evidence.witnesses, evidence.score()) == (1, 1.0)
  expect not evidence.blames_node()
}

test "a user who fails less here than elsewhere is no witness" {
  expect not against("n1", [
    "1|ann|FAILED|0|1|n1",
    "2|bob|FAILED|0|1|n1", "3|bob|COMPLETED|0|1|n1", "4|bob|FAILED|0|1|n[2-9]",
  ]).blames_node()
}

test "it takes three users to make strong evidence" {
  lines = ["1|ann|FAILED|0|1|n1", "2|bob|FAILED|0|1|n1", "3|cat|FAILED|0|1|n1"]
  expect is_strong(against("n1", lines).score())
  expect not is_strong(against("n1", lines[..2]).score())
}

test "an end that isn't the node's doing says nothing" {
  state = each("TIMEOUT", "OUT_OF_MEMORY", "CANCELLED by 7", "PREEMPTED", "REQUEUED", "RUNNING")
  expect against("n1", ["1|ann|{state}|0|1|n1"]) == Evidence {}
}

test "a failed step narrows a failure to its own nodes" {
  lines = [
    "1|ann|FAILED|0|9|n[1-3]", "1.batch||FAILED|0|9|n1", "1.0||COMPLETED|1|2|n[1-3]",
    "1.1||FAILED|3|4|n3",
  ]
  expect against("n3", lines).failures == 1
  expect against(each("n1", "n2"), lines) == Evidence {}
  expect against("n2", lines[..3]).failures == 1
}

test "a step that ended differently from its attempt changes nothing" {
  job = each("1|ann|NODE_FAIL|0|9|n[1-2]", "1|ann|COMPLETED|0|9|n[1-2]")
  node = each("n1", "n2")
  expect against(node, [job, "1.0||FAILED|1|2|n1"]) == against(node, [job])
}
