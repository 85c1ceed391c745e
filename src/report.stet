// Lays out what the commands print.
import time
import unicode { Align }
import ./events { Event }
import ./evidence { is_strong, score_places }
import ./history { Attempt, History }
import ./instants { Instant }
import ./nodes { NodeId, stands_for }
import ./ranking { Ranking }
import ./repairs { Assessment }
import ./suspects { Suspect }
import ./timeline { StepCounts, Timelines }
import ./usage { NodeUsage, Usage, run_by }

// Has the form of the records' own times.
fn time_text(instant: Instant) -> Text {
  time.format(Moment.from_seconds(instant)).trim_suffix(".000Z")
}

fn end_text(end: Instant?) -> Text { end.map(instant => time_text(instant)) else "Unknown" }

// Rounds to the nearest hundredth of an hour, which is 36 seconds.
fn hours_text(seconds: i128) -> Text {
  hundredths = (seconds + 18) / 36
  "{hundredths / 100}.{Int(hundredths % 100).zero_pad(2)}"
}

expect [0, 17, 18, 3599, 5400].map(seconds => hours_text(seconds)).join(" ")
  == "0.00 0.00 0.01 1.00 1.50"

// The columns whose headings begin with '>' hold numbers, and are aligned to the right.
fn table_text(headings: Str, take rows: List<List<Text>>) -> Text {
  alignments =
    headings.words().map(word => if word.starts_with(">") { Align.right } else { Align.left })
  rows.insert(0, headings.words().map(word => "{word.trim_prefix(">")}"))
  unicode.format_table(rows, alignments)
}

// An array's id, or that of a job with several components, stands for all of its parts.
fn is_part_of(job: Str, wanted: Str) -> Bool {
  job.strip_prefix(wanted) is some(rest) and rest.get(0) is none | some('_' | '+')
}

// The row begins with `first`, and ends with a list of just these nodes.
spec fn lists_nodes(row: [Text], first: [u8], ids: [NodeId], names: [Text]) -> Bool {
  row.size > 0 and row[0] == first and stands_for(row[row.size - 1], ids, names)
}

spec fn is_row_of(row: [Text], attempt: Attempt, names: [Text]) -> Bool {
  row.get(1) == "{attempt.number}"
    and (lists_nodes(row, attempt.job, attempt.nodes.value, names) or any step in attempt.steps {
      lists_nodes(row, attempt.job.bytes + "." + step.name, step.nodes.value, names)
    })
}

// Lists the attempts of the wanted job, or else of every job, each with its steps below it.
pub fn jobs(history: History, wanted: Text?) -> Text {
  // Each row has the nodes of the attempt or step that it's for.
  claim before table_text(_, shown) {
    every row in shown {
      any attempt in history.attempts { is_row_of(row, attempt, history.nodes.names) }
    }
  }

  // There are as many rows as attempts and steps.
  claim before table_text(_, shown) {
    if wanted is none {
      shown.size == history.attempts.sum(attempt => 1 + attempt.steps.size)
    }
  }

  var rows = List<List<Text>>()
  for attempt in history.attempts {
    if wanted is some(id) and not is_part_of(attempt.job, id) { continue }
    rows.push([
      attempt.job,
      "{attempt.number}",
      attempt.user,
      attempt.state.word,
      time_text(attempt.start),
      time_text(attempt.end),
      history.nodes.compress(attempt.nodes.value),
    ])

    for step in attempt.steps {
      rows.push([
        "{attempt.job}.{step.name}",
        "{attempt.number}",
        attempt.user,
        step.state.word,
        time_text(step.start),
        end_text(step.end),
        history.nodes.compress(step.nodes.value),
      ])
    }
  }

  table_text("JOB >ATTEMPT USER STATE START END NODES", rows)
}

// Lists one node's attempts and events. STEPS counts those of an attempt's steps that used this
// node.
pub fn node_timeline(
  history: History,
  timelines: Timelines,
  steps: StepCounts,
  node: NodeId,
  events: [Event],
) -> Text {
  name = history.nodes.names[node]
  var rows = List<List<Text>>()
  for entry in timelines.entries(history, node, events) {
    match entry {
      :gap(start, end) => rows.push([name, time_text(start), time_text(end), "idle"])
      :event(Event { kind, start, end }) =>
        rows.push([name, time_text(start), end_text(end), kind.name])
      :attempt(at) => {
        attempt = history.attempts[at]
        rows.push([
          name,
          time_text(attempt.start),
          time_text(attempt.end),
          attempt.state.word,
          attempt.job,
          "{attempt.number}",
          attempt.user,
          "{steps.get(node, at)}",
        ])
      }
    }
  }

  table_text("NODE START END STATE JOB >ATTEMPT USER >STEPS", rows)
}

fn usage_row(name: Str, used: Usage) -> List<Text> {
  [
    name,
    "{used.jobs}",
    "{used.attempts}",
    "{used.failures}",
    hours_text(used.node_seconds),
    hours_text(used.failed_seconds),
  ]
}

spec fn shows_usage(row: [Text], attempts: [Attempt]) -> Bool {
  any used: Usage {
    used.adds_up(attempts)
      and row.size == 6
      and row[1] == "{used.jobs}"
      and row[2] == "{used.attempts}"
      and row[3] == "{used.failures}"
      and row[4] == hours_text(used.node_seconds)
      and row[5] == hours_text(used.failed_seconds)
  }
}

pub fn usage_by_user(history: History) -> Text {
  // Each row but the last adds up the user that it names, and the last adds up everyone.
  claim before table_text(_, shown) {
    shown.size > 0
      and shows_usage(shown[shown.size - 1], history.attempts)
      and every row in shown[..shown.size - 1] {
        row.size > 0 and shows_usage(row, run_by(history.attempts, row[0]))
      }
  }

  var rows = usage.by_user(history.attempts).map(((user, used)) => usage_row(user, used))
  rows.push(usage_row("(total)", usage.total(history.attempts)))
  table_text("USER >JOBS >ATTEMPTS >FAILED >NODE-HOURS >FAILED-HOURS", rows)
}

spec fn shows_nodes(row: [Text], used: NodeUsage, ids: [NodeId], names: [Text]) -> Bool {
  row.size == 4
    and row[1] == "{used.failures}"
    and row[2] == hours_text(used.busy_seconds)
    and lists_nodes(row, "{used.attempts}", ids, names)
}

pub fn usage_by_node(history: History) -> Text {
  // There's a row for each group of nodes, with its totals and a list of just those nodes.
  claim before table_text(_, shown) {
    last usage.by_node returned groups
      and shown.size == groups.size
      and every at, group in groups.entry_list() {
        shows_nodes(shown[at], group.key, group.value, history.nodes.names)
      }
  }

  var rows = List<List<Text>>()
  for used, ids in usage.by_node(history) {
    rows.push([
      "{used.attempts}",
      "{used.failures}",
      hours_text(used.busy_seconds),
      history.nodes.compress(ids),
    ])
  }

  table_text(">ATTEMPTS >FAILED >BUSY-HOURS NODES", rows)
}

const shown_places = 2

// Rounds down, so that a weak suspect never shows the score of a strong one. It drops digits from
// the text, since as floats 0.29 * 100 is less than 29.
fn score_text(score: F64) -> Text {
  text = score.to_fixed(score_places)
  text[..text.size - (score_places - shown_places)]
}

expect score_text(2.999) == "2.99" and score_text(3.0) == "3.00"

fn relapse_line(history: History, relapsed: [NodeId]) -> Text {
  claim if relapsed.size > 0 {
    start = "Relapsed: ".size
    result.size > start
      and stands_for(result.bytes[start..result.size - 1], relapsed, history.nodes.names)
  }

  if relapsed.is_empty() { "" } else { "Relapsed: {history.nodes.compress(relapsed)}\n" }
}

pub fn suspect_table(ranking: Ranking) -> Text {
  // Each suspect has a row, which lists just its nodes.
  claim before table_text(_, shown) {
    shown.size == ranking.suspects.size and every at, row in shown {
      lists_nodes(row, "{at + 1}", ranking.suspects[at].nodes, ranking.history.nodes.names)
    }
  }

  Ranking { history, suspects: ranked, relapsed, .. } = ranking
  last_line = relapse_line(history, relapsed)
  if ranked.is_empty() {
    return if relapsed.is_empty() { "No suspect nodes.\n" } else { last_line }
  }

  var rows = List<List<Text>>()
  for at, Suspect { nodes, evidence, score, last_failure } in ranked {
    rows.push([
      "{at + 1}",
      score_text(score),
      if is_strong(score) { "strong" } else { "weak" },
      "{evidence.witnesses}",
      "{evidence.failures}",
      "{evidence.successes}",
      time_text(last_failure),
      history.nodes.compress(nodes),
    ])
  }

  table_text(">RANK >SCORE EVIDENCE >USERS >FAILED >COMPLETED LAST-FAILURE NODES", rows) + last_line
}

// One node list with every suspect and every relapsed node in it, or nothing at all.
pub fn suspect_list(ranking: Ranking) -> Text {
  claim ranking.suspects.size == 0 and ranking.relapsed.size == 0
    or result.size > 0
      and stands_for(
        result.bytes[..result.size - 1],
        ranking.suspects.flat_map(suspect => suspect.nodes) + ranking.relapsed,
        ranking.history.nodes.names,
      )

  Ranking { history, suspects: ranked, relapsed, .. } = ranking
  if ranked.is_empty() and relapsed.is_empty() { return "" }
  "{history.nodes.compress(ranked.flat_map(suspect => suspect.nodes) + relapsed)}\n"
}

spec fn shows_repairs(row: [Text], assessment: Assessment, ids: [NodeId], names: [Text]) -> Bool {
  Assessment { standing, verdict } = assessment
  row.size == 6
    and row[2] == "{standing.failures}"
    and row[3] == "{standing.successes}"
    and row[4] == verdict.name
    and lists_nodes(row, "{standing.repairs}", ids, names)
}

pub fn repair_table(ranking: Ranking) -> Text {
  // There's a row for each group of nodes, with its figures and a list of just those nodes.
  claim before table_text(_, shown) {
    ranking.log is some(log)
      and shown.size == ranking.repairs.size
      and every at, group in ranking.repairs.entry_list() {
        shows_repairs(shown[at], group.key, group.value, log.nodes.names)
      }
  }

  log = ranking.log else panic("a table of repairs needs a log")
  var rows = List<List<Text>>()
  for Assessment { standing, verdict }, ids in ranking.repairs {
    rows.push([
      "{standing.repairs}",
      end_text(standing.last_end),
      "{standing.failures}",
      "{standing.successes}",
      verdict.name,
      log.nodes.compress(ids),
    ])
  }

  if rows.is_empty() { return "No repairs.\n" }
  table_text(">REPAIRS LAST-REPAIR >FAILED >COMPLETED RESULT NODES", rows)
}

pub fn summary(ranking: Ranking) -> Text {
  text = "Usage\n{usage_by_user(ranking.history)}\nSuspects\n{suspect_table(ranking)}"
  if ranking.log is none { text } else { "{text}\nRepairs\n{repair_table(ranking)}" }
}
