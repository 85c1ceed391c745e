// Weighs what the attempts say against one node.
//
// Each user who ran there is compared with themselves: how often did their attempts fail on this
// node, and how often on all the others? The difference is their vote. It's at most one however
// often they tried, and it's close to nothing if their jobs fail wherever they run.
import ./rates { Estimate, Tally, whole }

// Two rates that are this close differ only by rounding.
const rounding_error = whole / 1_000_000_000_000

// A score counts standard deviations, roughly, so chance seldom reaches this one.
const strong_score = 3.0

// A score is rounded to this many places, so that 2/3 + 1/3 is 1.
pub const score_places = 9
const score_scale = F64(10.pow(score_places))

// Adds up a rate for each user.
type Sum = i128 where it >= 0

// - `witnesses` counts the users who failed more often here than elsewhere.
// - `observed` adds up the users' failure rates here, and `expected` their rates elsewhere.
// - `extra` is the part of `expected` that comes from each user's extra attempt.
pub data Evidence {
  witnesses: Int = 0,
  observed: Sum = 0,
  expected: Sum = 0,
  extra: Sum = 0,
  failures: Int = 0,
  successes: Int = 0,
}

// The votes add up to at most one for each witness.
pub spec fn Evidence.has_one_vote_each(self) -> Bool { @observed - @expected <= @witnesses * whole }

// Adds the vote of a user, given their tally on this node and their rate on the others.
pub fn Evidence.add_vote(edit self, here: Tally, elsewhere: Estimate) {
  // A user is one witness at most, and only if they failed here.
  claim @witnesses <= old @witnesses + Int(here.failures > 0)

  // However many runs they had, they add at most one vote, and none unless they're a witness.
  claim @observed - @expected <= old (@observed - @expected) + (@witnesses - old @witnesses) * whole

  rate_here = here.share_of(whole)
  rate_elsewhere = if (rate_here - elsewhere.rate).abs() < rounding_error {
    rate_here
  } else {
    elsewhere.rate
  }

  @failures += here.failures
  @successes += here.runs - here.failures
  @observed += rate_here
  @expected += rate_elsewhere
  @extra += elsewhere.extra
  if rate_here > rate_elsewhere { @witnesses += 1 }
}

// It's in two parts because the prover can't follow a large i128 into a float.
fn to_float(sum: i128) -> F64 {
  claim -1e19 <= result <= 1e19
  claim if sum >= 0 { result >= 0.0 }
  claim if sum <= 2 * whole { result <= 2.1 }

  F64(Int(sum / whole)) + F64(Int(sum % whole)) / F64(whole)
}

// The sum of the votes, divided by about how far chance could move it. Decide by this, and not by
// the sums, whose last digits are inexact.
pub fn Evidence.score(self) -> F64 {
  claim if is_strong(result) { @observed - @expected > 2 * whole }

  votes = to_float(@observed - @expected)

  // The extra attempts' part counts twice, since the rate behind it is open to chance too.
  spread = (to_float(@expected + @extra) + 1.0).sqrt()
  (votes / spread * score_scale).round() / score_scale
}

pub fn Evidence.blames_node(self) -> Bool { @witnesses >= 2 and @score() > 0.0 }

pub fn is_strong(score: F64) -> Bool { score >= strong_score }
