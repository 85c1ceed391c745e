import ./samples { history_of }

fn attempts_in(lines: [Str]) -> Text {
  attempts = history_of(lines).attempts
  attempts.map(one => "{one.job}#{one.number} {one.state.word} {one.start}-{one.end}").join(", ")
}

test "a restarted job has an attempt for each run, in order" {
  expect attempts_in([
    "10|ann|COMPLETED|30|40|n2",
    "9_10|bob|FAILED|50|60|n1",
    "9_2|bob|FAILED|70|80|n1",
    "10|ann|NODE_FAIL|10|20|n1",
  ]) == "9_2#1 FAILED 70-80, 9_10#1 FAILED 50-60, 10#1 NODE_FAIL 10-20, 10#2 COMPLETED 30-40"
  expect attempts_in([]) == ""
}

test "an attempt that's in two dumps counts once, by its later record" {
  earlier = each(
    "1|ann|RUNNING|10|Unknown|n[1-2]",
    "1|ann|RUNNING|10|15|n2,n1",
    "1|ann|FAILED|10|20|n[1-2]",
  )
  later = "1|ann|FAILED|10|20|n[1-2]"
  expect attempts_in([earlier, later]) == "1#1 FAILED 10-20"
  expect attempts_in([later, earlier]) == "1#1 FAILED 10-20"
}

test "a restart within the same second is another attempt" {
  expect attempts_in(["1|ann|RUNNING|10|Unknown|n1", "1|ann|NODE_FAIL|10|10|n2"])
    == "1#1 NODE_FAIL 10-10, 1#2 RUNNING 10-10"
}

test "an id that another user gets later is another job" {
  expect attempts_in(["1|ann|FAILED|10|20|n1", "1|bob|FAILED|90|99|n1"])
    == "1#1 FAILED 10-20, 1#1 FAILED 90-99"
}

test "an attempt with no end runs until its restart, or the last time that a job's line has" {
  expect attempts_in([
    "1|ann|RUNNING|10|Unknown|n1",
    "1|ann|RUNNING|30|Unknown|n1",
    "1.0||COMPLETED|30|900|n1",
    "2|bob|COMPLETED|5|50|n2",
  ]) == "1#1 RUNNING 10-30, 1#2 RUNNING 30-50, 2#1 COMPLETED 5-50"
}
