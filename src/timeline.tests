import ./samples { history_of }

test "a node's attempts are in order, with a gap only where none of them ran" {
  history = history_of([
    "1|ann|COMPLETED|70|80|n1",
    "2|bob|COMPLETED|10|50|n[1-2]",
    "3|cat|FAILED|20|30|n1",
    "4|cat|FAILED|40|45|n1",
    "5|ann|FAILED|50|60|n2",
  ])
  timelines = Timelines.new(history)
  expect timelines.entries(history, 0)
    == [:attempt(1), :attempt(2), :attempt(3), :gap(50, 70), :attempt(0)]
  expect timelines.entries(history, 1) == [:attempt(1), :attempt(4)]
}
