// The forward and backward passes, with a separate history in each SIMD lane.
//
// The forward pass finds the odds of knowing before each answer, given the earlier ones. The
// backward pass finds each answer's *hindsight*, such that odds * hindsight is the chance of
// knowing at that answer, given the whole history. Nothing is forgotten, so the hindsight is just
// the product of the gains from there on, over 1 + the final odds. Neither pass divides for each
// answer.
//
// Both take a digit of four answers at a time, and look up what it does in tables of 16 floats,
// which is a single instruction with AVX-512.
//
// A *weight* is always a history's weight in the fit, from weighing.stet.
//
// Each lane is proved to do just what one_lane.stet says, whatever is in the lanes beside it.

part tables, short_passes, long_passes, products

import ./counting { batches }
import ./encoding {
  answer_at, digit_size, lead_size, max_short_digits, short_history, size_of, stretch_digits,
}
import ./model { Answer, Gains }
import ./one_lane { Back, Path, Running, Scaled, Share, Step, path_of, step_of }
import ./packing { Batch, Block, LongBlock, RepeatedBlock, Sample, lanes }
import ./weighing { Limit, may_exceed, weight_of }

type Row = [F64; lanes]
type Digits = [u64; lanes]  // Each lane's next digit is in its low bits.

// Each of these is a total over histories, with each multiplied by its weight in the fit.
pub data Sums {
  known_first: F64,    // The chance of knowing before the first answer.
  unknown_after: F64,  // The chance of not knowing after the last.
  known: F64,          // The expected number of answers given while knowing.
  known_right: F64,    // The same for right answers alone.
  surprise: F64,       // Minus the log of the chance of not knowing after the last answer.
}

// Each lane's share of the Sums. `known` is divided by `digit_size`.
type Totals {
  known_first: Row = [0.0; lanes],
  unknown_after: Row = [0.0; lanes],
  known: Row = [0.0; lanes],
  known_right: Row = [0.0; lanes],
  product: Product = Product {},  // Of 1 + each history's final odds.
}

spec fn Totals.lane(self, k: Int) -> Share {
  require 0 <= k < lanes

  Share {
    known_first: @known_first[k],
    unknown_after: @unknown_after[k],
    known: @known[k],
    known_right: @known_right[k],
    product: @product.lane(k),
  }
}

// Takes back all that was added since `before` to a lane whose count is 0, since that's padding.
inline fn Totals.ignore_padding(edit self, before: Totals, counts: [Int; lanes]) {
  claim every k in 0..lanes {
    identical(@lane(k), if counts[k] == 0 { before.lane(k) } else { (old self).lane(k) })
  }

  @known_first = unless_zero(counts, @known_first, before.known_first)
  @unknown_after = unless_zero(counts, @unknown_after, before.unknown_after)
  @known = unless_zero(counts, @known, before.known)
  @known_right = unless_zero(counts, @known_right, before.known_right)
  @product.scaled = unless_zero(counts, @product.scaled, before.product.scaled)
  @product.exponent = unless_zero(counts, @product.exponent, before.product.exponent)
}

inline fn unless_zero(counts: [Int; lanes], row: Row, otherwise: Row) -> Row {
  claim every k in 0..lanes {
    identical(result[k], if counts[k] == 0 { otherwise[k] } else { row[k] })
  }

  var chosen = row
  for k in 0..lanes {
    chosen[k] = if counts[k] == 0 { otherwise[k] } else { row[k] }
  }

  chosen
}

// What one lane's totals should come to, from each of its histories in turn.
spec fn share_of(sample: Sample, k: Int, gains: Gains, limit: Limit) -> Share {
  require 0 <= k < lanes

  with_long(with_batches(sample, batches, k, gains, limit), sample.long, k, gains, limit)
}

spec fn with_batches(sample: Sample, count: Int, k: Int, gains: Gains, limit: Limit) -> Share {
  require 0 <= count <= batches, 0 <= k < lanes

  if count == 0 { return Share {} }
  with_batch(
    with_batches(sample, count - 1, k, gains, limit),
    sample.batches[count - 1],
    count - 1,
    k,
    gains,
    limit,
  )
}

pub simd fn run(sample: Sample, gains: Gains, limit: Limit) -> Sums {
  claim any totals: Totals {
    identical(result, totals.sums())
      and every k in 0..lanes { identical(totals.lane(k), share_of(sample, k, gains, limit)) }
  }

  totals_by_lane(sample, gains, limit).sums()
}

inline fn totals_by_lane(sample: Sample, gains: Gains, limit: Limit) -> Totals {
  claim every k in 0..lanes { identical(result.lane(k), share_of(sample, k, gains, limit)) }

  steps = Steps(gains, 0.0, [digit_size; 16])
  leads = Leads(gains)
  var totals = Totals {}
  run_short<0>(sample, proof_only(gains), limit, steps, leads, edit totals)
  run_short<1>(sample, proof_only(gains), limit, steps, leads, edit totals)
  run_short<2>(sample, proof_only(gains), limit, steps, leads, edit totals)
  run_short<3>(sample, proof_only(gains), limit, steps, leads, edit totals)
  run_short<4>(sample, proof_only(gains), limit, steps, leads, edit totals)
  run_short<5>(sample, proof_only(gains), limit, steps, leads, edit totals)
  run_short<6>(sample, proof_only(gains), limit, steps, leads, edit totals)
  run_short<7>(sample, proof_only(gains), limit, steps, leads, edit totals)
  run_long(sample.long, proof_only(gains), limit, steps, leads, edit totals)
  totals
}

inline fn Totals.sums(self) -> Sums {
  Sums {
    known_first: sum_of(@known_first),
    unknown_after: sum_of(@unknown_after),
    known: sum_of(@known) * digit_size,
    known_right: sum_of(@known_right),
    surprise: @product.ln(),
  }
}

// Drops the first digits in each lane.
inline fn digits_after(words: Digits, count: Int) -> Digits {
  require 0 <= count < 8

  claim every k in 0..lanes { result[k] == words[k] >> (digit_size * count) }

  var digits = words
  for k in 0..lanes { digits[k] = words[k] >> (digit_size * count) }
  digits
}

// Returns the odds after these digits.
inline fn forward(odds: Row, digits: Digits, steps: Steps) -> Row {
  claim every k in 0..lanes {
    identical(
      result[k],
      odds[k].mul_add(look_up(steps.gain, digits[k]), look_up(steps.lift, digits[k])),
    )
  }

  var after = [0.0; lanes]
  for k in 0..lanes {
    after[k] = odds[k].mul_add(look_up(steps.gain, digits[k]), look_up(steps.lift, digits[k]))
  }

  after
}

// What the backward pass carries: each lane's hindsight, and its sums for the answers so far.
type Backs { hindsight: Row, known_first: Row, known: Row, known_right: Row }

spec fn Backs.lane(self, k: Int) -> Back {
  require 0 <= k < lanes

  Back {
    hindsight: @hindsight[k],
    known_first: @known_first[k],
    known: @known[k],
    known_right: @known_right[k],
  }
}

// Goes back over these digits, given the odds before them.
inline fn Backs.before(self, odds: Row, digits: Digits, steps: Steps) -> Backs {
  claim identical(result.known_first, @known_first)
  claim every k in 0..lanes {
    every step: Step {
      if steps.has(Int(digits[k] & 15), step) {
        identical(result.lane(k), @lane(k).before(odds[k], step))
      }
    }
  }

  var earlier = self
  for k in 0..lanes {
    gain = look_up(steps.gain, digits[k])
    known = odds[k].mul_add(gain, look_up(steps.known, digits[k]))
    known_right =
      odds[k].mul_add(look_up(steps.gain_right, digits[k]), look_up(steps.known_right, digits[k]))
    earlier.known[k] = @hindsight[k].mul_add(known, @known[k])
    earlier.known_right[k] = @hindsight[k].mul_add(known_right, @known_right[k])
    earlier.hindsight[k] = @hindsight[k] * gain
  }

  earlier
}

inline fn Backs.before_lead(self, digits: Digits, leads: Leads) -> Backs {
  claim every k in 0..lanes {
    every start: F64 {
      every lead: Step {
        if leads.has(Int(digits[k] & 15), start, lead) {
          identical(result.lane(k), @lane(k).before_lead(start, lead))
        }
      }
    }
  }

  var first = self
  for k in 0..lanes {
    (hindsight, lead) = (@hindsight[k], digits[k])
    first.known_first[k] = hindsight.mul_add(look_up(leads.known_first, lead), @known_first[k])
    first.known[k] = hindsight.mul_add(look_up(leads.known, lead), @known[k])
    first.known_right[k] = hindsight.mul_add(look_up(leads.known_right, lead), @known_right[k])
  }

  first
}

inline fn sum_of(row: Row) -> F64 {
  var sum = 0.0
  for value in row { sum += value }
  sum
}
