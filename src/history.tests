import ./samples { history_of }

fn attempts_in(lines: [Str]) -> Text {
  attempts = history_of(lines).attempts
  attempts.map(one => "{one.job}#{one.number} {one.state.word} {one.start}-{one.end}").join(", ")
}

test "a restarted job has an attempt for each run, in order" {
  expect attempts_in([
    "10|ann|COMPLETED|30|40|n2",
    "9_10|bob|FAILED|50|60|n1",
    "9_2|bob|FAILED|70|80|n1",
    "10|ann|NODE_FAIL|10|20|n1",
  ]) == "9_2#1 FAILED 70-80, 9_10#1 FAILED 50-60, 10#1 NODE_FAIL 10-20, 10#2 COMPLETED 30-40"
  expect attempts_in([]) == ""
}

test "an attempt that's in two dumps counts once, by its later record" {
  earlier = each(
    "1|ann|RUNNING|10|Unknown|n[1-2]",
    "1|ann|RUNNING|10|15|n2,n1",
    "1|ann|FAILED|10|20|n[1-2]",
  )
  later = "1|ann|FAILED|10|20|n[1-2]"
  expect attempts_in([earlier, later]) == "1#1 FAILED 10-20"
  expect attempts_in([later, earlier]) == "1#1 FAILED 10-20"
}

test "a record with an end wins over one with none, even if it ends as it starts" {
  (open, closed) = ("1|ann|RUNNING|10|Unknown|n1", "1|ann|RUNNING|10|10|n1")
  other = "2|bob|FAILED|0|90|n2"
  expect attempts_in([open, closed, other]) == "1#1 RUNNING 10-10, 2#1 FAILED 0-90"
  expect attempts_in([closed, open, other]) == "1#1 RUNNING 10-10, 2#1 FAILED 0-90"
}

test "a restart within the same second is another attempt" {
  expect attempts_in(["1|ann|RUNNING|10|Unknown|n1", "1|ann|NODE_FAIL|10|10|n2"])
    == "1#1 NODE_FAIL 10-10, 1#2 RUNNING 10-10"
}

test "an id that another user gets later is another job" {
  expect attempts_in(["1|ann|FAILED|10|20|n1", "1|bob|FAILED|90|99|n1"])
    == "1#1 FAILED 10-20, 1#1 FAILED 90-99"
}

fn users_in(lines: [Str]) -> Text {
  history_of(lines).attempts.map(one => "{one.job}:{one.user}").join(" ")
}

test "a number that meets several names stands for the first, and the names stay apart" {
  lines = [
    "1|7|FAILED|0|9|n1", "1|ann|FAILED|0|9|n1", "2|7|FAILED|0|9|n1", "2|Zoe|FAILED|0|9|n1",
    "2|al|FAILED|0|9|n1", "3|7|FAILED|0|9|n1",
  ]
  expect users_in(each(lines[..], lines.reversed()[..])) == "1:ann 1:Zoe 2:Zoe 2:al 3:Zoe"
}

test "a name may have several numbers, but a number never stands for another" {
  lines = ["1|7|FAILED|0|9|n1", "1|07|FAILED|0|9|n1", "1|7x|FAILED|0|9|n1"]
  expect users_in(lines[..2]) == "1:07 1:7"
  expect users_in(lines) == "1:7x"
}

test "a number isn't named by a run with another id, start or nodes, or by a step" {
  other = each(
    "2|ann|FAILED|5|9|n[1-2]",
    "1|ann|FAILED|6|9|n[1-2]",
    "1|ann|FAILED|5|9|n1",
    "1|ann|FAILED|5|9|n[01-02]",
    "1.0|ann|FAILED|5|9|n[1-2]",
  )
  expect users_in(["1|7|FAILED|5|9|n[1-2]", other]).contains("1:7")
}

test "an attempt with no end runs until its restart, or the last time that a job's line has" {
  expect attempts_in([
    "1|ann|RUNNING|10|Unknown|n1",
    "1|ann|RUNNING|30|Unknown|n1",
    "1.0||COMPLETED|30|900|n1",
    "2|bob|COMPLETED|5|50|n2",
  ]) == "1#1 RUNNING 10-30, 1#2 RUNNING 30-50, 2#1 COMPLETED 5-50"
}

// Lists the steps that each of two attempts gets, and then the number of strays.
fn placed(steps: [Str]) -> Text {
  var lines: List<Str> = ["1|ann|NODE_FAIL|10|20|n[1-2]", "1|ann|COMPLETED|20|40|n[2-3]"]
  lines.extend(steps)
  history = history_of(lines)
  names = history.attempts.map(one => one.steps.map(step => step.name).join(","))
  "{names.join("/")}/{history.stray_steps}"
}

test "a step goes to the attempt that was running on its nodes when it began" {
  expect placed(["1.0||FAILED|25|30|n2", "1.batch||FAILED|10|22|n1", "1.0||FAILED|11|19|n2"])
    == "batch,0/0/0"
  expect placed(["1.0||FAILED|20|20|n2"]) == "/0/0"
  expect placed(["1.0||FAILED|20|20|n1"]) == "0//0"
}

test "a step that fits no attempt is a stray" {
  stray = each(
    "2.0||FAILED|15|16|n1",
    "1.0||FAILED|9|16|n1",
    "1.0||FAILED|41|42|n2",
    "1.0||FAILED|15|16|n3",
    "1.0||FAILED|15|16|n[2-9]",
  )
  expect placed([stray]) == "//1"
}

test "an unfinished attempt gets no step that began after its restart" {
  lines = ["1|ann|RUNNING|10|Unknown|n1", "1.0||FAILED|35|36|n1", "1|ann|FAILED|30|40|n2"]
  expect history_of(lines[..2]).stray_steps == 0
  expect history_of(lines).stray_steps == 1
}

test "a step that's in two dumps is kept once, by its later record" {
  history = history_of([
    "1.0||FAILED|15|16|n1", "1|ann|RUNNING|10|Unknown|n1", "1.0||RUNNING|15|Unknown|n1",
  ])
  expect history.attempts[0].steps.map(step => step.state) == [:failed]
}

test "a step whose node list is written in two ways is kept once" {
  expect placed(["1.0||RUNNING|11|Unknown|n1,n2", "1.0||FAILED|11|19|n[1-2]"]) == "0//0"
  expect placed(["1.0||RUNNING|11|Unknown|n3,n1", "1.0||FAILED|11|19|n[1,3]"]) == "//1"
  expect placed(["1.0||RUNNING|11|Unknown|x1,x2", "1.0||FAILED|11|19|x[1-2]"]) == "//1"
  expect placed(["1.0||FAILED|11|19|x1", "1.0||FAILED|11|19|x01"]) == "//2"
}
