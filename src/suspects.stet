// Ranks the nodes that keep turning up in different users' failures.
//
// A bad node's neighbors share its jobs, and so its failures. So a suspect takes away the attempts
// that count for or against it, and any other node has to be blamed by what's left.
//
// A weak suspect may not have caused its failures. Without them, a user who fails everywhere looks
// ever more like one who fails in one place. So no node that's found after it gets a higher score.
import ./aside { kept }
import ./attribution { enough_users_failed_on, two_users_failed_on }
import ./evidence { Evidence, is_strong }
import ./history { Attempt, History }
import ./instants { Instant }
import ./nodes { NodeId, has_node, is_rising }
import ./trials { Trials, counts_users }

// It has several nodes if the records can't tell them apart. Its score is its evidence's, or that
// of a weak suspect found before it, if that's lower.
pub data Suspect { nodes: List<NodeId>, evidence: Evidence, score: F64, last_failure: Instant }

pub fn Suspect.is_strong(self) -> Bool { is_strong(@score) }

// Of two nodes with one score, the likelier cause is the one that has completed fewer attempts.
fn rank_of(evidence: Evidence) -> (F64, Int) { (-evidence.score(), evidence.successes) }

fn worst(trials: Trials, node_count: Size, max_score: F64) -> Suspect? {
  claim if result is some(suspect) {
    every node in suspect.nodes { trials.counts_two_users(node) }
  }

  claim if result is some(suspect) {
    suspect.nodes.size > 0
      and is_rising(suspect.nodes)
      and suspect.evidence.has_one_vote_each()
      and every node in suspect.nodes { suspect.evidence.witnesses <= trials.failing_users(node) }
  }

  claim if result is some(suspect) and suspect.is_strong() { suspect.evidence.witnesses >= 3 }

  against = List.filled_by(node_count, node => trials.evidence(NodeId(node)))
  blamed =
    List.filled_by(node_count, node => NodeId(node)).filter(node => against[node].blames_node())
  prove is_rising(blamed)
  first = try blamed.min_by(node => rank_of(against[node]))

  evidence = against[first]
  failures = trials.failures_on(first)

  // The baseline remembers what's taken away, so two nodes' evidence can differ by that alone.
  nodes = blamed.filter(
    node => against[node].witnesses >= evidence.witnesses
      and failures.all(trial => has_node(trial.nodes.value, node))
      and (against[node] == evidence or trials.have_same_tallies(first, node))
  )
  prove is_rising(nodes)
  last_failure = failures.map(trial => trial.end).max() else panic("a blamed node has failures")
  Suspect { nodes, evidence, score: min(evidence.score(), max_score), last_failure }
}

// Returns the suspects from the worst down, and stops before it has over `max_weak` weak ones.
// `aside` has the positions of the attempts that the log sets aside.
pub fn rank(history: History, max_weak: Int, aside: Set<Size>) -> List<Suspect> {
  // One user's failures are never enough to blame a node, and those that are set aside don't help.
  claim every suspect in result {
    every node in suspect.nodes { two_users_failed_on(kept(history.attempts, aside), node) }
  }

  // However often a job is repeated or restarted, its user is one witness with one vote.
  claim every suspect in result {
    suspect.evidence.has_one_vote_each() and every node in suspect.nodes {
      enough_users_failed_on(kept(history.attempts, aside), node, suspect.evidence.witnesses)
    }
  }

  // So neither one user nor two can make a node strong.
  claim every suspect in result {
    if suspect.is_strong() { suspect.evidence.witnesses >= 3 }
  }

  var trials = Trials.new(history, aside), suspects = List<Suspect>()
  var weak = 0, max_score = F64.infinity()
  while worst(trials, history.nodes.names.size, max_score) is some(suspect) {
    // A suspect only takes trials away, so the failures that are left are still real.
    invariant trials.is_backed_by(kept(history.attempts, aside))

    if not suspect.is_strong() {
      if weak >= max_weak { break }
      weak += 1
      max_score = suspect.score
    }

    proof is_founded_by_tallies(suspect, trials, kept(history.attempts, aside))
    trials.take_away(suspect.nodes)
    suspects.push(suspect)
  }

  // Without a strong suspect's attempts, the next can stand out more than that one did. Those with
  // one score stay in the order that they were found.
  suspects.sort_by(suspect => -suspect.score)
  suspects
}

spec fn is_founded(suspect: Suspect, attempts: [Attempt]) -> Bool {
  opaque
  suspect.evidence.has_one_vote_each() and every node in suspect.nodes {
    two_users_failed_on(attempts, node)
      and enough_users_failed_on(attempts, node, suspect.evidence.witnesses)
  }
}

proof fn is_founded_by_tallies(suspect: Suspect, trials: Trials, attempts: [Attempt]) {
  require trials.is_backed_by(attempts), suspect.evidence.has_one_vote_each()
  require every node in suspect.nodes {
    trials.counts_two_users(node) and suspect.evidence.witnesses <= trials.failing_users(node)
  }

  claim is_founded(suspect, attempts)

  prove every node in suspect.nodes {
    enough_users_failed_on(attempts, node, suspect.evidence.witnesses)
  } by {
    counts_users(trials, attempts, node, suspect.evidence.witnesses)
  }
}
