import random
import ./samples { add_job, history_of }

fn ranked(lines: [any Shown], max_weak: Size = 10) -> Text {
  history = history_of(lines)
  rank(history, max_weak, Set()).map(suspect => history.nodes.compress(suspect.nodes)).join(" ")
}

test "the node that different users' failures have in common is blamed" {
  expect ranked(["1|ann|FAILED|0|1|n[1-3]", "2|bob|FAILED|2|3|n[3-5]"]) == "n3"
  expect ranked(["1|ann|FAILED|0|1|n[1-2]", "2|bob|FAILED|2|3|n[3-5]"]) == ""
  expect ranked(List<Str>()) == ""
}

test "one user's restarts, jobs and steps never blame a node" {
  expect ranked([
    "1|ann|NODE_FAIL|0|1|n1", "1|ann|NODE_FAIL|2|3|n1", "2_1|ann|FAILED|4|5|n1",
    "2_1.0|bob|FAILED|4|5|n1", "3|bob|COMPLETED|6|7|n1", "4|cat|TIMEOUT|6|7|n1",
    "5|dan|FAILED|6|7|n2",
  ]) == ""
}

test "nodes that the records can't tell apart are listed together" {
  lines = ["1|ann|FAILED|0|1|n[01-03]", "2|bob|FAILED|2|3|n[02-04]", "3|cat|COMPLETED|4|5|n02"]
  expect ranked(lines[..2]) == "n[02-03]"
  expect ranked(lines) == "n03"
}

test "like nodes are listed together even if just one shared jobs with an earlier suspect" {
  var lines = List<Text>()
  for user in 0..40 {
    add_job(edit lines, "u{user}", "n[10-19]", has_failed: false)
    add_job(edit lines, "u{user}", "n1", has_failed: true)
    if user < 20 { add_job(edit lines, "u{user}", "n[2-3]", has_failed: true) }
    if user is 20..=23 { add_job(edit lines, "u{user}", "n[1-2]", has_failed: true) }
  }

  expect ranked(lines) == "n1 n[2-3]"
}

test "a neighbor needs failures of its own" {
  lines = [
    "1|ann|FAILED|0|1|n[1-2]", "2|bob|FAILED|2|3|n[1-2]", "3|cat|FAILED|4|5|n2",
    "4|dan|FAILED|6|7|n1", "5|eve|FAILED|6|7|n2", "6|fay|FAILED|8|9|n1",
  ]
  expect ranked(lines[..3]) == "n2"
  expect ranked(lines[..5]) == "n2"
  expect ranked(lines) == "n1 n2"
}

test "wide jobs that one bad node killed don't hide another" {
  expect ranked([
    "1|ann|FAILED|0|1|n[1-99]", "2|bob|FAILED|2|3|n[1-99]", "3|cat|FAILED|4|5|n1",
    "4|dan|FAILED|4|5|n1", "5|eve|FAILED|4|5|n1", "6|ann|FAILED|6|7|x", "7|ann|COMPLETED|7|8|x",
    "8|bob|FAILED|8|9|x",
  ]) is "n1 x" | "x n1"
}

test "--weak never cuts off a strong suspect" {
  lines = [
    "1|ann|FAILED|0|1|n3", "2|bob|FAILED|0|1|n3", "3|cat|FAILED|0|1|n3",
    "4|dan|FAILED|0|1|n2", "5|eve|FAILED|0|1|n2", "6|fay|FAILED|0|1|n1", "7|gus|FAILED|0|1|n[0-1]",
  ]
  expect ranked(lines) == "n3 n2 n1"
  expect ranked(lines, 1) == "n3 n2"
  expect ranked(lines, 0) == "n3"
}

test "a node that's found after a weak one scores no higher" {
  lines = [
    "1|ann|FAILED|0|1|n1", "2|bob|FAILED|0|1|n1", "3|cat|FAILED|0|1|n1",
    "4|ann|FAILED|0|1|n2", "5|bob|FAILED|0|1|n2", "6|cat|FAILED|0|1|n2",
  ]
  expect ranked(lines, 0) == ""
  expect ranked(lines, 1) == "n1"
  expect ranked(lines, 2) == "n1 n2"
  expect rank(history_of(lines), 2, Set()).map(suspect => suspect.score.to_fixed(2))
    == ["0.95", "0.95"]
}

test "weak suspects stay in the order that they were found" {
  lines = [
    "1|ann|NODE_FAIL|0|0|n3", "2|ann|FAILED|0|0|n1", "3|dan|FAILED|0|0|n[1,3]",
    "4|ann|COMPLETED|0|0|n[1-3]", "5|dan|FAILED|0|0|n3", "6|ann|FAILED|0|0|n[1-2,4]",
    "7|dan|FAILED|0|0|n2", "8|ann|FAILED|0|0|n2",
  ]
  expect ranked(lines, 1) == "n1"
  expect ranked(lines) == "n1 n2 n3"
}

test "a node may still become strong once a strong one's attempts are taken away" {
  var lines = List<Text>()
  for user in 0..8 { add_job(edit lines, "u{user}", "n1", has_failed: true) }
  for user in 0..3 { add_job(edit lines, "u{user}", "n2", has_failed: true) }
  expect ranked(lines, 0) == "n1 n2"
}

test "three users whose jobs fail everywhere don't make the last node strong" {
  var lines = List<Text>()
  for node in 1..=8 {
    for user in ["ann", "bob", "cat"] { add_job(edit lines, user, "n{node}", has_failed: true) }
    for user in ["dan", "eve"] { add_job(edit lines, user, "n{node}", has_failed: false) }
  }

  found = rank(history_of(lines), 10, Set())
  expect found.count(suspect => suspect.is_strong()) == 0
}

// 40 users share 64 nodes, and a tenth of their jobs fail anyway. Two more users always fail, and
// one of them always runs on n05. A bad node kills seven in ten of its jobs.
fn busy_cluster(seed: u64, bad_nodes: [Int]) -> List<Text> {
  var rng = random.new(seed), lines = List<Text>()
  for _ in 0..3000 {
    user = rng.below(42)
    first = if user == 0 { 5 } else { rng.below(57) }
    last = if user == 0 { 5 } else { first + rng.below(8) }
    is_killed = bad_nodes.any(bad => first <= bad <= last) and rng.below(10) < 7
    has_failed = user < 2 or is_killed or rng.below(10) == 0
    add_job(edit lines, "u{user}", "n[{first.zero_pad(2)}-{last.zero_pad(2)}]", has_failed)
  }

  lines
}

test "on a busy cluster, the bad nodes are strong suspects, and no others are" {
  seed = u64(each(0..5))
  expect ranked(busy_cluster(seed, []), 0) == ""
  expect ranked(busy_cluster(seed, [20, 41]), 0) is "n20 n41" | "n41 n20"
}
