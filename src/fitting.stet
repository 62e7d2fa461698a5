// Fits one skill's rates to its histories, by expectation-maximization (Baum-Welch).

import math
import ./expecting { Expected, Tally }
import ./model { Rate, Rates, max_rate, min_rate }
import ./packing { Sample }

// A skill's baseline, until the caller sets rates for it.
pub const typical_rates = Rates { prior: 0.3, learn: 0.1, guess: 0.2, slip: 0.1 }

// Each rate is fitted as if it had been seen this many more times, at its baseline value. Otherwise
// a skill's only answer, if right, would show that everybody knows it already.
const baseline_weight = 5.0

// A climb can end on a peak that isn't the highest, so there are several.
fn starts(baseline: Rates) -> [Rates; 4] {
  [
    baseline,
    Rates { prior: 0.8, learn: 0.02, guess: 0.05, slip: 0.25 },
    Rates { prior: 0.05, learn: 0.02, guess: 0.45, slip: 0.02 },
    Rates { prior: 0.1, learn: 0.6, guess: 0.1, slip: 0.25 },
  ]
}

// How much further a climb may leap after a good leap, and how much less far after a bad one.
const reach_growth = 4.0

pub data FitOptions {
  // Without these two, coin flips could be explained as mastery with many slips.
  max_guess: Rate = 0.5,
  max_slip: Rate = 0.3,

  // Without this, a hard first question could be explained as learning so quick that wrong answers
  // count for almost nothing.
  max_learn: Rate = 0.3,

  // A climb ends once a round moves no rate by more than `tolerance`, or after `max_rounds`.
  tolerance: F64 = 1e-6,
  max_rounds: Size = 1000,
} where max_guess + max_slip < 1.0 and tolerance >= 0.0

// Whether these rates are within the limits.
pub spec fn FitOptions.allows(self, rates: Rates) -> Bool {
  rates.guess <= @max_guess and rates.slip <= @max_slip and rates.learn <= @max_learn
}

pub data Fit {
  rates: Rates,
  answers: Int,         // How many answers the rates were fitted to.
  log_likelihood: F64,  // The natural log of the chance of those answers, at these rates.
  converged: Bool,      // This is false if the rates were still moving at `max_rounds`.
}

// Some rates, what the passes found with them, and the baseline that they're scored against.
type Point { rates: Rates, expected: Expected, baseline: Rates }

pub fn fit(sample: Sample, baseline: Rates, options: FitOptions = FitOptions {}) -> Fit {
  claim result.answers == sample.counts.rights + sample.counts.wrongs
  claim options.allows(result.rates)

  peaks = starts(baseline).map(start => climb(sample, baseline, start, options))
  best = peaks.max_by(peak => peak.score()) else panic("there is a peak for each start")
  Fit {
    rates: best.rates,
    answers: sample.counts.rights + sample.counts.wrongs,
    log_likelihood: if sample.weighed.is_any_over {
      expecting.log_likelihood(sample, best.rates)
    } else {
      best.expected.log_likelihood
    },
    converged: best.has_settled(options),
  }
}

// Plain steps crawl along a ridge when the histories are short or noisy. So each round looks two
// steps ahead and leaps along the curve that they begin (SQUAREM, by Varadhan and Roland). It keeps
// the leap only if that beats a plain step, so the score never falls.
fn climb(sample: Sample, baseline: Rates, start: Rates, options: FitOptions) -> Point {
  claim options.allows(result.rates)

  var point = Point(sample, baseline, nearest_allowed(as_vector(start), options))
  var reach = reach_growth
  for _ in 0..options.max_rounds {
    if point.has_settled(options) { break }

    next = Point(sample, baseline, point.better_rates(options))
    curve = Curve(point.rates, next.rates, next.better_rates(options))
    length = curve.leap_length(reach)
    landing = Point(sample, baseline, nearest_allowed(curve.at(length), options))

    // A leap lands beside the ridge, and a plain step brings it back.
    steadied = Point(sample, baseline, landing.better_rates(options))
    if steadied.score() >= next.score() {
      point = steadied
      reach = max(reach, length * reach_growth)
    } else {
      point = next
      reach = max(1.0, length / reach_growth)
    }
  }

  point
}

// A parabola through three successive sets of rates.
type Curve { origin: [F64; 4], slope: [F64; 4], bend: [F64; 4] }

fn Curve.new(first: Rates, second: Rates, third: Rates) -> Curve {
  (a, b, c) = (as_vector(first), as_vector(second), as_vector(third))
  var slope = [0.0; 4], bend = [0.0; 4]
  for i in 0..4 {
    slope[i] = b[i] - a[i]
    bend[i] = c[i] - b[i] - slope[i]
  }

  Curve { origin: a, slope, bend }
}

// A length of 0 gives the first rates, and 1 gives the third.
fn Curve.at(self, length: F64) -> [F64; 4] {
  var vector = @origin
  for i in 0..4 { vector[i] += length * (2.0 * @slope[i] + length * @bend[i]) }
  vector
}

// Where the steps would end if they went on shrinking as they are, but no further than `reach`.
fn Curve.leap_length(self, reach: F64) -> F64 {
  slope = math.dot(@slope, @slope).sqrt()
  bend = math.dot(@bend, @bend).sqrt()
  if slope >= bend * reach { reach } else { max(1.0, slope / bend) }
}

fn Point.new(sample: Sample, baseline: Rates, rates: Rates) -> Point {
  Point { rates, expected: expecting.expected(sample, rates), baseline }
}

fn Point.has_settled(self, options: FitOptions) -> Bool {
  (now, next) = (as_vector(@rates), as_vector(@better_rates(options)))
  for i in 0..4 {
    if (next[i] - now[i]).abs() > options.tolerance { return false }
  }

  true
}

// The rates that best explain the expected counts. Each has a single peak, whatever the others are,
// so the best one that's allowed is the nearest.
fn Point.better_rates(self, options: FitOptions) -> Rates {
  best = [
    estimate(@expected.prior, @baseline.prior),
    estimate(@expected.learn, @baseline.learn),
    estimate(@expected.guess, @baseline.guess),
    estimate(@expected.slip, @baseline.slip),
  ]

  nearest_allowed(best, options)
}

// With no chances, this is exactly the baseline.
fn estimate(tally: Tally, baseline: F64) -> F64 {
  baseline + (tally.times - tally.chances * baseline) / (tally.chances + baseline_weight)
}

// What a climb maximizes: the log of the chance of the answers, by their weights, and of the
// baseline's observations.
fn Point.score(self) -> F64 {
  rates = as_vector(@rates)
  var score = @expected.log_likelihood
  for i, seen in as_vector(@baseline) {
    score += baseline_weight * (seen * rates[i].ln() + (1.0 - seen) * (1.0 - rates[i]).ln())
  }

  score
}

fn as_vector(rates: Rates) -> [F64; 4] { [rates.prior, rates.learn, rates.guess, rates.slip] }

fn nearest_allowed(vector: [F64; 4], options: FitOptions) -> Rates {
  Rates {
    prior: vector[0].clamp(min_rate, max_rate),
    learn: vector[1].clamp(min_rate, options.max_learn),
    guess: vector[2].clamp(min_rate, options.max_guess),
    slip: vector[3].clamp(min_rate, options.max_slip),
  }
}
