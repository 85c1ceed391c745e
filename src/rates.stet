// Works out how often a user fails on the other nodes, which is what one node is compared with.
//
// It's an average over nodes, and not over attempts. A node that kills jobs at once takes most of
// the queue, and by attempts its users would seem to fail everywhere.
//
// A user with few attempts shows little, so each is given one extra attempt elsewhere, which
// fails as often as the rest of the cluster's do.
import ./nodes { NodeId }

// Rates are whole numbers, so that their sums don't depend on the order. They're right to some 16
// places, so that what's lost from a million of them doesn't reach a score's last place.
pub const whole = 1_000_000_000_000_000_000
pub type Rate = Int where 0 <= it <= whole

// A node counts in full unless its users' failures outnumber their successes by more than this.
const spare_failures = 5

// Until this many users have completed something, the cluster has no usual rate of failure.
const users_for_usual_rate = 10

// A user's attempts on one node.
pub data Tally { runs: Size = 0, failures: Size = 0 } where failures <= runs

// A negative count takes runs away.
pub fn Tally.add(edit self, runs: Int, has_failed: Bool) {
  self = Tally {
    runs: @runs + runs,
    failures: if has_failed { @failures + runs } else { @failures },
  }
}

// The part of `amount` that failed.
pub fn Tally.share_of(self, amount: Rate) -> Rate {
  if @failures == 0 { 0 } else { Rate(i128(amount) * @failures / @runs) }
}

// This goes through floats, as `mul_div` would make a ranking ten times slower.
fn ratio(part: i128, total: i128) -> Rate {
  Rate((F64(part) / F64(total) * F64(whole)).to_int() else panic("a part is within its total"))
}

// Adds up tallies, each of which has a weight that doesn't depend on its number of runs.
data Average { runs: Int = 0, weight: i128 = 0, failed: i128 = 0 }

fn Average.of(tally: Tally, weight: Rate) -> Average {
  if tally.runs == 0 { return Average {} }
  Average { runs: tally.runs, weight, failed: tally.share_of(weight) }
}

fn Average.plus(self, other: Average) -> Average {
  Average {
    runs: @runs + other.runs,
    weight: @weight + other.weight,
    failed: @failed + other.failed,
  }
}

fn Average.minus(self, other: Average) -> Average {
  Average {
    runs: @runs - other.runs,
    weight: @weight - other.weight,
    failed: @failed - other.failed,
  }
}

fn Average.rate(self) -> Rate {
  if @failed == 0 { 0 } else { ratio(@failed, @weight) }
}

// How much a node counts in an average. A broken one says little about its users' jobs. Each user
// counts once here, so nobody can make a node look broken by failing again and again.
fn weight_of(tallies: Map<Size, Tally>) -> Rate {
  var failed: i128 = 0
  for _, tally in tallies { failed += tally.share_of(whole) }
  allowed = i128(tallies.size + spare_failures) * whole - failed
  if failed <= allowed { whole } else { ratio(allowed, failed) }
}

// For each node, the rate at which the extra attempts fail. It's the average over the others.
fn usual_rates(by_node: [Map<Size, Tally>], weights: [Rate], by_user: [Average]) -> List<Rate> {
  var sums = List<Average>(), total = Average {}
  var has_completed = List.filled(by_user.size, false)
  for node, tallies in by_node {
    var sum = Average {}
    for user, tally in tallies {
      // A tally counts as far as its vote rests on the extra attempt. So users with few jobs are
      // compared with their like, and no user counts for more than one.
      runs_elsewhere = by_user[user].runs - tally.runs
      sum = sum.plus(Average.of(tally, weights[node] / (runs_elsewhere + 1)))
      if tally.failures < tally.runs { has_completed[user] = true }
    }

    sums.push(sum)
    total = total.plus(sum)
  }

  is_known = has_completed.count(has => has) >= users_for_usual_rate
  sums.map(sum => if is_known { total.minus(sum).rate() } else { 0 })
}

// `weights` and `usual` stay as they were before any suspect took its attempts away, or the last
// node left would have nothing to be compared with.
pub type Baseline { weights: List<Rate>, usual: List<Rate>, by_user: List<Average> }

// Each node has a tally for each user who ran there.
pub fn Baseline.new(by_node: [Map<Size, Tally>], user_count: Size) -> Baseline {
  weights = by_node.map(tallies => weight_of(tallies))
  var by_user = List.filled(user_count, Average {})
  for node, tallies in by_node {
    for user, tally in tallies {
      by_user[user] = by_user[user].plus(Average.of(tally, weights[node]))
    }
  }

  Baseline { weights, usual: usual_rates(by_node, weights, by_user), by_user }
}

fn Baseline.without(self, user: Size, node: NodeId, here: Tally) -> Average {
  @by_user[user].minus(Average.of(here, @weights[node]))
}

// Follows a change to the user's tally on this node.
pub fn Baseline.update(edit self, user: Size, node: NodeId, before: Tally, after: Tally) {
  @by_user[user] = @without(user, node, before).plus(Average.of(after, @weights[node]))
}

// A user's rate elsewhere, and the part of it that comes from the extra attempt.
pub data Estimate { rate: Rate, extra: Rate }

// `here` is the user's tally on this node.
pub fn Baseline.elsewhere(self, user: Size, node: NodeId, here: Tally) -> Estimate {
  others = @without(user, node, here)
  (own, extra) = (others.rate(), @usual[node] / (others.runs + 1))
  Estimate { rate: own - own / (others.runs + 1) + extra, extra }
}
