import ./samples { history_of }

const lines: List<Text> = [
  "1|ann|NODE_FAIL|0|10|n[1-3]",
  "1|ann|COMPLETED|20|50|n[1-3]",
  "2|bob|TIMEOUT|40|200|n3",
  "3|bob|FAILED|45|48|n3",
]

test "every attempt counts once for each of its nodes" {
  attempts = history_of(lines).attempts
  ann = Usage { jobs: 1, attempts: 2, failures: 1, node_seconds: 120, failed_seconds: 30 }
  bob = Usage { jobs: 2, attempts: 2, failures: 1, node_seconds: 163, failed_seconds: 3 }
  expect by_user(attempts) == [("bob", bob), ("ann", ann)]
  expect total(attempts)
    == Usage { jobs: 3, attempts: 4, failures: 2, node_seconds: 283, failed_seconds: 33 }
}

test "a shared node is busy once" {
  expect by_node(history_of(lines)) == Map.of_pairs([
    (NodeUsage { attempts: 2, failures: 1, busy_seconds: 40 }, [0, 1]),
    (NodeUsage { attempts: 4, failures: 2, busy_seconds: 190 }, [2]),
  ])
}

test "steps add no time, even if they overlap, outlast their job or have no job" {
  job = each("1|ann|COMPLETED|10|20|n[1-2]", "1|ann|RUNNING|10|Unknown|n[1-2]")
  bare = history_of([job])
  with_steps = history_of([
    job,
    "1.batch||COMPLETED|10|25|n1",
    "1.extern||COMPLETED|10|99|n[1-2]",
    "1.0||FAILED|12|18|n[1-9]",
    "2.0||COMPLETED|0|500|n1",
  ])
  expect by_user(with_steps.attempts) == by_user(bare.attempts)
  expect by_node(with_steps) == by_node(bare)
}
