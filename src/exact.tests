// Compares the printed score with one that's worked out in exact fractions.
import random
import ./ranking { Ranking }
import ./report
import ./samples { add_job, history_of }

// One user's jobs on n1, and on a node that nobody else uses.
data Share { failures: Int, runs: Int }
data Voter { here: Share, elsewhere: Share = Share { failures: 0, runs: 0 } }

// SCORE, EVIDENCE and USERS for n1, if it's a suspect.
fn printed_cells(voters: [Voter]) -> Text? {
  var lines = List<Text>()
  for user, voter in voters {
    for (node, share) in [("n1", voter.here), ("own{user}", voter.elsewhere)] {
      for run in 0..share.runs {
        add_job(edit lines, "u{user}", node, has_failed: run < share.failures)
      }
    }
  }

  history = history_of(lines)
  row = try report.suspect_table(Ranking.new(history, none, 10)).lines().get(1)
  row.words().list()[1..4].join(" ")
}

// Every rate has to be a whole number of `parts`.
fn exact_cells(voters: [Voter], parts: Int) -> Text? {
  var votes = 0, expected = 0, users = 0
  for Voter { here, elsewhere } in voters {
    rate_elsewhere = parts * elsewhere.failures / (elsewhere.runs + 1)
    vote = parts * here.failures / here.runs - rate_elsewhere
    votes += vote
    expected += rate_elsewhere
    if vote > 0 { users += 1 }
  }

  if users < 2 or votes <= 0 { return none }
  hundredths = ((100 * votes).pow(2) / (parts * (parts + expected))).isqrt()
  strength = if hundredths >= 300 { "strong" } else { "weak" }
  "{hundredths / 100}.{(hundredths % 100).zero_pad(2)} {strength} {users}"
}

test "rates that add up to a whole number show as that number" {
  (runs, total) = (each(3, 6, 7, 9, 11, 13, 17, 19, 23, 49), each(1..=4))
  voters = List.filled(runs * total, Voter { here: Share { failures: 1, runs } })
  expect printed_cells(voters) == exact_cells(voters, runs)
}

test "each number of hundredths shows as it is" {
  for total in 2..=400 {
    voters = [0, 1, 2, 3].map(at => Voter { here: Share { failures: (total + at) / 4, runs: 100 } })
    expect printed_cells(voters) == exact_cells(voters, 100)
  }
}

fn drawn_share(edit rng: random.Rng, runs: Int) -> Share {
  Share { failures: rng.below(runs + 1), runs }
}

// Halves, thirds and sixths often cancel, or add up to a round number.
test "the score, its word and its users are those of exact fractions" (seed: u64) {
  var rng = random.new(seed)
  for _ in 0..20 {
    var voters = List<Voter>()
    for _ in 0..2 + rng.below(7) {
      (here, elsewhere) = ([1, 2, 3, 6][rng.below(4)], [0, 1, 2, 5][rng.below(4)])
      voters.push(Voter {
        here: drawn_share(edit rng, here),
        elsewhere: drawn_share(edit rng, elsewhere),
      })
    }

    expect printed_cells(voters) == exact_cells(voters, 6)
  }
}
