import ./samples { history_of }

test "a node's attempts are in order, with a gap only where none of them ran" {
  history = history_of([
    "1|ann|COMPLETED|70|80|n1",
    "2|bob|COMPLETED|10|50|n[1-2]",
    "3|cat|FAILED|20|30|n1",
    "4|cat|FAILED|40|45|n1",
    "5|ann|FAILED|50|60|n2",
  ])
  timelines = Timelines.new(history)
  expect timelines.entries(history, 0, [])
    == [:attempt(1), :attempt(2), :attempt(3), :gap(50, 70), :attempt(0)]
  expect timelines.entries(history, 1, []) == [:attempt(1), :attempt(4)]
}

test "events may come before and after every attempt, and an open one leaves no later gap" {
  history = history_of(["1|ann|COMPLETED|10|20|n1", "2|bob|COMPLETED|50|60|n1"])
  early = Event { kind: :outage, start: 0, end: 5 }
  open = Event { kind: :repair, start: 30, end: none }
  late = Event { kind: :outage, start: 70, end: 80 }
  timelines = Timelines.new(history)
  expect timelines.entries(history, 0, [early, late]) == [
    :event(early),
    :gap(5, 10),
    :attempt(0),
    :gap(20, 50),
    :attempt(1),
    :gap(60, 70),
    :event(late),
  ]
  expect timelines.entries(history, 0, [open, late])
    == [:attempt(0), :gap(20, 30), :event(open), :attempt(1), :event(late)]
}
