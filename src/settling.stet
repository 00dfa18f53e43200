// Settles one surface's hidden scores, which are those at its non-detects.
//
// The non-detects are put in a random order, and each is fitted to the measurements and the earlier
// ones, as a target would be. Those fits make up one normal distribution of all the hidden scores,
// and what's wanted is the part of it where each is within its limit. Drawing them in turn isn't
// enough, since a later limit says something about an earlier score. So they're then revised many
// times, by Gibbs sampling.

import random
import ./scores { Fit, largest_sound_score }
import ./truncated { normal_between }

// Each round revises every hidden score twice. README.md says what this many rounds leave undone.
const round_count = 200

pub spec fn has_no_repeats(order: [Size]) -> Bool {
  every i, position in order { not order[..i].has(position) }
}

// Returns the non-detects' positions in a random order, but with limits that are far below the mean
// first. A score that's pressed against its limit would hold back any earlier ones that it follows.
pub fn settling_order(limits: [F64], edit rng: random.Rng) -> List<Size> {
  claim has_no_repeats(result)

  var order = List<Size>.filled_by(limits.size, position => position)
  rng.shuffle(edit order)
  order.sort_by(position => min(limits[position], -0.5).ceil())
  order
}

// Returns a score for each limit. The measured sites come first, and then one for each limit.
// `fits` has a fit for each of the latter, whose neighbors were measured or come earlier in it.
pub fn settle(fits: [Fit], measured: [F64], limits: [F64], edit rng: random.Rng) -> List<F64> {
  var hidden = List<Hidden>(), step_of = List<Size>.filled(limits.size, 0)
  for step, fit in fits {
    var mean = 0.0
    for (neighbor, weight) in fit.weights {
      if neighbor < measured.size {
        mean += weight * measured[neighbor]
      } else {
        edit earlier = hidden[step_of[neighbor - measured.size]]
        mean += weight * earlier.score
        earlier.followers.push((step, weight))
      }
    }

    step_of[fit.site - measured.size] = step
    hidden.push(Hidden.first_draw(mean, fit.spread, limits[fit.site - measured.size], edit rng))
  }

  // A score that moves alone is held by its close neighbors, and one that carries its followers is
  // held by all of their limits. Each kind of move is free where the other is stuck.
  moves = List.filled_by(hidden.size, step => Move.new(hidden, step, carried_from))
    + List.filled_by(hidden.size, step => Move.new(hidden, step, F64.infinity()))
  for _ in 0..round_count {
    for move in moves { move.make(edit hidden, edit rng) }
  }

  step_of.map(step => hidden[step].score)
}

// Hidden scores count as inputs of the targets' draws, so one that ran away would excuse the rest.
// This is also true if one is NaN.
pub fn have_run_away(hidden: [F64], fits: [Fit], measured: [F64], limits: [F64]) -> Bool {
  var largest_input = 0.0
  for fit in fits {
    // A limit only pushes a score down, so one that's above the mean excuses nothing.
    largest_input = max(largest_input, -limits[fit.site - measured.size])
    for (neighbor, _) in fit.weights {
      if measured.get(neighbor) is some(score) { largest_input = max(largest_input, score.abs()) }
    }
  }

  not hidden.all(score => score.abs() <= largest_sound_score(largest_input))
}

// `normal` is how many spreads the score is above its fit's mean. `followers` has the step of each
// later fit that has it as a neighbor, and its weight there.
type Hidden { score: F64, limit: F64, normal: F64, spread: F64, followers: List<(Size, F64)> = [] }

fn Hidden.first_draw(mean: F64, spread: F64, limit: F64, edit rng: random.Rng) -> Hidden {
  normal = normal_between(-F64.infinity(), (limit - mean) / spread, edit rng)
  Hidden { score: min(mean + spread * normal, limit), limit, normal, spread }
}

// A follower is carried along if its mean shifts by this many of its spreads. Any number gives the
// same distribution, but a lower one makes each move reach farther and cost more.
const carried_from = 0.05

// A direction in which to revise the scores. The lists have each step whose score or normal number
// changes, and by how much for a move of length 1. `spread` is that of the length.
type Move { scores: List<(Size, F64)>, normals: List<(Size, F64)>, spread: F64 }

// Moves the score at step `first`. A follower either goes with its mean and keeps its normal
// number, or stays and gets another.
fn Move.new(hidden: [Hidden], first: Size, threshold: F64) -> Move {
  var scores = List<(Size, F64)>(), normals: List<(Size, F64)> = [(first, 1.0)]
  var shifts = Map.of_pairs([(first, hidden[first].spread)])

  // The earliest goes first, so that each shift is complete when it's read.
  var waiting = Heap<Size>.of([first], is_earlier)
  while waiting.pop(is_earlier) is some(step) {
    shift = shifts.get(step) else panic("each waiting step has a shift")
    if step != first and shift.abs() < threshold * hidden[step].spread {
      normals.push((step, -shift / hidden[step].spread))
      continue
    }

    scores.push((step, shift))
    for (follower, weight) in hidden[step].followers {
      if not shifts.has(follower) { waiting.push(follower, is_earlier) }
      shifts.get_or_insert(follower, 0.0) += weight * shift
    }
  }

  Move { scores, normals, spread: 1.0 / normals.sum(((_, rate)) => rate * rate).sqrt() }
}

fn is_earlier(a: Size, b: Size) -> Bool { a < b }

// Draws the move's length from its distribution, among the lengths that keep to every limit.
fn Move.make(self, edit hidden: [Hidden], edit rng: random.Rng) {
  var shortest = -F64.infinity(), longest = F64.infinity()
  for (step, rate) in @scores {
    room = (hidden[step].limit - hidden[step].score) / rate
    if rate > 0.0 { longest = min(longest, room) } else { shortest = max(shortest, room) }
  }

  mean = -@normals.sum(((step, rate)) => rate * hidden[step].normal) * @spread * @spread
  drawn = normal_between((shortest - mean) / @spread, (longest - mean) / @spread, edit rng)
  length = mean + @spread * drawn
  for (step, rate) in @normals { hidden[step].normal += rate * length }

  // Rounding could otherwise carry a score just past its limit.
  for (step, rate) in @scores {
    hidden[step].score = min(hidden[step].score + rate * length, hidden[step].limit)
  }
}
