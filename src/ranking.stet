// Puts together all that `suspects`, `repairs` and `report` say about the nodes.
import ./aside { is_explained, kept }
import ./event_log { EventLog }
import ./history { History }
import ./nodes { NodeId }
import ./repairs { Groups, is_still_broken, is_strong_suspect }
import ./suspects { Suspect }

// `aside` has the positions of the attempts that the log sets aside. With no log, it's empty, and
// so are `repairs` and `relapsed`.
pub type Ranking {
  pub readonly history: read History,
  pub readonly log: read EventLog?,
  pub readonly aside: Set<Size>,
  pub readonly suspects: List<Suspect>,
  pub readonly repairs: Groups = Map(),
  pub readonly relapsed: List<NodeId> = [],
}

// It has every strong suspect, and up to `max_weak` weak ones.
pub fn Ranking.new(history: read History, log: read EventLog?, max_weak: Int) -> Ranking {
  claim identical(result.history, history) and identical(result.log, log)

  // What's set aside is just what the log explains, and the suspects are found without it.
  claim every at, attempt in history.attempts {
    result.aside.has(at) == (log is some(given) and is_explained(attempt, given.entries))
  }

  claim identical(result.suspects, suspects.rank(history, max_weak, result.aside))
  claim if log is some(given) {
    identical(result.repairs, repairs.by_standing(history, given, result.aside, result.suspects))
  }

  // Only a node that's still broken is relapsed. So one user's failures never get a node drained,
  // and those that are set aside don't help.
  claim every node in result.relapsed {
    log is some(given)
      and is_still_broken(node, given.entries, kept(history.attempts, result.aside))
  }

  // Whatever `max_weak` is, a node that's still broken is relapsed or a strong suspect.
  claim every node: NodeId {
    if log is some(given)
        and is_still_broken(node, given.entries, kept(history.attempts, result.aside)) {
      result.relapsed.has(node) or is_strong_suspect(node, result.suspects)
    }
  }

  given = log else return Ranking {
    history,
    log,
    aside: Set(),
    suspects: suspects.rank(history, max_weak, Set()),
  }

  left_out = aside.attempts(history, given)
  ranked = suspects.rank(history, max_weak, left_out)
  groups = repairs.by_standing(history, given, left_out, ranked)
  relapsed = repairs.relapsed(groups)
  Ranking { history, log, aside: left_out, suspects: ranked, repairs: groups, relapsed }
}
