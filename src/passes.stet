// The forward and backward passes, with a separate history in each SIMD lane.
//
// The forward pass finds the odds of knowing before each answer, given the earlier ones. The
// backward pass finds a weight for each answer, such that odds * weight is the chance of knowing at
// that answer, given the whole history. Nothing is forgotten, so the weight is just the product of
// the gains from there on, over 1 + the final odds. Neither pass divides for each answer.
//
// Both take a digit of four answers at a time, and look up what it does in tables of 16 floats,
// which is a single instruction with AVX-512.

import ./encoding { digit_size, stretch_digits }
import ./model { Gains }
import ./packing { Batch, LongBlock, Sample, lanes, repeat_bits }

type Row = [F64; lanes]
type Digits = [u64; lanes]  // Each lane's next digit is in its low bits.
type Table = [F64; 16]

inline fn look_up(table: Table, digits: u64) -> F64 { table[Int(digits & 15)] }

// Each of these is a total over histories.
pub data Sums {
  known_first: F64,    // The chance of knowing before the first answer.
  unknown_after: F64,  // The chance of not knowing after the last.
  known: F64,          // The expected number of answers given while knowing.
  known_right: F64,    // The same for right answers alone.
  surprise: F64,       // Minus the log of the chance of not knowing after the last answer.
}

// What each digit does. It takes odds of x to x * gain + lift. With a weight of w after it, the
// chances of knowing at its answers add up to w * (x * gain + known) * digit_size, and at its right
// ones to w * (x * gain_right + known_right).
type Steps { gain: Table, lift: Table, known: Table, gain_right: Table, known_right: Table }

// The same for each lead. The odds before it are always the starting ones, so they're included.
type Leads { odds: Table, known_first: Table, known: Table, known_right: Table }

// Follows each digit through its first `sizes[digit]` answers, from odds of `start`.
inline fn Steps.new(gains: Gains, start: F64, sizes: [Int; 16]) -> Steps {
  var gain = [1.0; 16], odds = [start; 16], known = [0.0; 16], known_right = [0.0; 16]
  var rights = [0.0; 16]
  for at in 0..digit_size {
    for digit in 0..16 {
      is_used = at < sizes[digit]
      is_right = is_used & ((digit >> at) & 1 == 1)
      factor = if is_right { gains.right } else if is_used { gains.wrong } else { 1.0 }
      gain[digit] *= factor
      rights[digit] += if is_right { 1.0 } else { 0.0 }
      known[digit] =
        (known[digit] + (if is_used { odds[digit] / digit_size } else { 0.0 })) * factor
      known_right[digit] =
        (known_right[digit] + (if is_right { odds[digit] } else { 0.0 })) * factor
      odds[digit] = odds[digit] * factor + (if is_used { gains.lift } else { 0.0 })
    }
  }

  for digit in 0..16 { rights[digit] *= gain[digit] }
  Steps { gain, lift: odds, known, gain_right: rights, known_right }
}

const lead_sizes = [0, 0, 1, 1, 2, 2, 2, 2, 3, 3, 3, 3, 3, 3, 3, 3]

inline fn Leads.new(gains: Gains) -> Leads {
  steps = Steps(gains, gains.start, lead_sizes)
  var known_first = steps.gain
  for digit in 0..16 { known_first[digit] *= gains.start }
  Leads { odds: steps.lift, known_first, known: steps.known, known_right: steps.known_right }
}

// Each lane's share of the Sums. `known` is divided by `digit_size`.
type Totals {
  known_first: Row = [0.0; lanes],
  unknown_after: Row = [0.0; lanes],
  known: Row = [0.0; lanes],
  known_right: Row = [0.0; lanes],
  product: Product = Product {},  // Of 1 + each history's final odds.
}

pub simd fn run(sample: Sample, gains: Gains) -> Sums {
  steps = Steps(gains, 0.0, [digit_size; 16])
  leads = Leads(gains)
  var totals = Totals {}
  run_short<0>(sample.batches[0], steps, leads, edit totals)
  run_short<1>(sample.batches[1], steps, leads, edit totals)
  run_short<2>(sample.batches[2], steps, leads, edit totals)
  run_short<3>(sample.batches[3], steps, leads, edit totals)
  run_short<4>(sample.batches[4], steps, leads, edit totals)
  run_short<5>(sample.batches[5], steps, leads, edit totals)
  run_short<6>(sample.batches[6], steps, leads, edit totals)
  run_short<7>(sample.batches[7], steps, leads, edit totals)
  run_long(sample.long, steps, leads, edit totals)

  Sums {
    known_first: sum_of(totals.known_first),
    unknown_after: sum_of(totals.unknown_after),
    known: sum_of(totals.known) * digit_size,
    known_right: sum_of(totals.known_right),
    surprise: totals.product.ln(),
  }
}

// The number of digits is fixed, so that all that the passes share can stay in registers.
simd fn run_short<digits>(batch: Batch, steps: Steps, leads: Leads, edit all: Totals) {
  var totals = all
  for block in batch.blocks {
    totals.product.multiply(pass_short<digits>(block, [1.0; lanes], steps, leads, edit totals))
  }

  for block in batch.repeated {
    var repeats = [0; lanes], weights = [0.0; lanes]
    for k in 0..lanes { repeats[k] = Int(block.repeats[k]) }
    for k in 0..lanes { weights[k] = F64(repeats[k]) }
    total = pass_short<digits>(block.words, weights, steps, leads, edit totals)
    totals.product.multiply_powers(total, repeats)
  }

  all = totals
}

// Returns 1 + the final odds. An answer multiplies them by under 2^20, so they can't overflow.
inline fn pass_short<digits>(
  block: [u32; lanes],
  repeats: Row,
  steps: Steps,
  leads: Leads,
  edit totals: Totals,
) -> Row {
  var words = [u64(0); lanes], odds = [0.0; lanes]
  for k in 0..lanes { words[k] = u64(block[k]) }
  for k in 0..lanes { odds[k] = look_up(leads.odds, words[k]) }

  var trail = [[0.0; lanes]; digits], digit_at = [[u64(0); lanes]; digits]
  for at in 0..digits {
    for k in 0..lanes { digit_at[at][k] = words[k] >> (digit_size * (at + 1)) }
    trail[at] = odds
    odds = forward(odds, digit_at[at], steps)
  }

  var total = [0.0; lanes], share = [0.0; lanes]
  for k in 0..lanes {
    total[k] = 1.0 + odds[k]
    share[k] = repeats[k] / total[k]
  }

  // The weights are only divided by the total at the end, so that the pass needn't wait for that.
  var weight = [1.0; lanes], own = Totals { known: [-0.0; lanes], known_right: [-0.0; lanes] }
  for at in reverse 0..digits {
    weight = backward(weight, trail[at], digit_at[at], steps, edit own)
  }

  backward_lead(weight, words, leads, edit own)
  for k in 0..lanes {
    totals.known_first[k] = share[k].mul_add(own.known_first[k], totals.known_first[k])
    totals.unknown_after[k] += share[k]
    totals.known[k] = share[k].mul_add(own.known[k], totals.known[k])
    totals.known_right[k] = share[k].mul_add(own.known_right[k], totals.known_right[k])
  }

  total
}

// Returns the odds after these digits.
inline fn forward(odds: Row, digits: Digits, steps: Steps) -> Row {
  var after = [0.0; lanes]
  for k in 0..lanes {
    after[k] = odds[k].mul_add(look_up(steps.gain, digits[k]), look_up(steps.lift, digits[k]))
  }

  after
}

// Takes the weights after these digits and the odds before them, and returns the weights before.
inline fn backward(
  weight: Row,
  odds: Row,
  digits: Digits,
  steps: Steps,
  edit totals: Totals,
) -> Row {
  var before = [0.0; lanes]
  for k in 0..lanes {
    gain = look_up(steps.gain, digits[k])
    known = odds[k].mul_add(gain, look_up(steps.known, digits[k]))
    known_right =
      odds[k].mul_add(look_up(steps.gain_right, digits[k]), look_up(steps.known_right, digits[k]))
    totals.known[k] = weight[k].mul_add(known, totals.known[k])
    totals.known_right[k] = weight[k].mul_add(known_right, totals.known_right[k])
    before[k] = weight[k] * gain
  }

  before
}

inline fn backward_lead(weight: Row, digits: Digits, leads: Leads, edit totals: Totals) {
  for k in 0..lanes {
    (w, lead) = (weight[k], digits[k])
    totals.known_first[k] = w.mul_add(look_up(leads.known_first, lead), totals.known_first[k])
    totals.known[k] = w.mul_add(look_up(leads.known, lead), totals.known[k])
    totals.known_right[k] = w.mul_add(look_up(leads.known_right, lead), totals.known_right[k])
  }
}

// A long history's odds are brought back between `low` and `high` after each stretch, by an exact
// factor of `shift`. An answer multiplies them by 2^-11 to 2^20, so during a stretch they stay
// below 2^961. Those that were scaled down stay above 2^80, where adding a lift changes nothing.
const shift_bits = 384
const shift = 2.0.powi(shift_bits)
const low = 2.0.powi(256)
const high = low * shift

// What the forward pass leaves for the backward one, for each stretch.
type Trail {
  odds: [Row; stretch_digits] = [[0.0; lanes]; stretch_digits],  // Before each digit.
  scale: Row = [0.0; lanes],  // What they were multiplied by after the last.
}

simd fn run_long(blocks: [LongBlock], steps: Steps, leads: Leads, edit all: Totals) {
  var longest: Size = 0
  for block in blocks { longest = max(longest, block.stretches.size) }

  var totals = all, trails = List.filled(longest, Trail {})
  for block in blocks {
    var lead = [u64(0); lanes], odds = [0.0; lanes], shifts = [0.0; lanes]
    for k in 0..lanes { lead[k] = u64(block.leads[k]) }
    for k in 0..lanes { odds[k] = look_up(leads.odds, lead[k]) }

    for number, stretch in block.stretches {
      edit trail = trails[number]
      for at in 0..stretch_digits {
        trail.odds[at] = odds
        after = forward(odds, digits_at(stretch, at), steps)
        place = number * stretch_digits + at
        for k in 0..lanes {
          odds[k] = if place < block.digits[k] { after[k] } else { odds[k] }
        }
      }

      var scale = [1.0; lanes]
      for k in 0..lanes {
        is_high = odds[k] >= high
        is_low = (odds[k] < low) & (shifts[k] > 0.0)
        scale[k] = if is_high { 1.0 / shift } else if is_low { shift } else { 1.0 }
        shifts[k] += if is_high { 1.0 } else if is_low { -1.0 } else { 0.0 }
        odds[k] *= scale[k]
      }

      trail.scale = scale
    }

    // A lane that has no history gets no weight.
    var total = [0.0; lanes], weight = [0.0; lanes]
    for k in 0..lanes {
      total[k] = if block.digits[k] == 0 { 1.0 } else { 1.0 + odds[k] }
      weight[k] = if block.digits[k] == 0 { 0.0 } else { 1.0 / total[k] }
      totals.unknown_after[k] += weight[k]
      totals.product.exponent[k] += shifts[k] * shift_bits
    }

    totals.product.multiply(total)
    for number, stretch in reverse block.stretches {
      trail = trails[number]
      for k in 0..lanes { weight[k] *= trail.scale[k] }
      for at in reverse 0..stretch_digits {
        place = number * stretch_digits + at
        var used = [0.0; lanes]
        for k in 0..lanes {
          used[k] = if place < block.digits[k] { weight[k] } else { 0.0 }
        }

        before = backward(used, trail.odds[at], digits_at(stretch, at), steps, edit totals)
        for k in 0..lanes {
          weight[k] = if place < block.digits[k] { before[k] } else { weight[k] }
        }
      }
    }

    backward_lead(weight, lead, leads, edit totals)
  }

  all = totals
}

inline fn digits_at(stretch: [u16; lanes], at: Int) -> Digits {
  require 0 <= at < stretch_digits

  var digits = [u64(0); lanes]
  for k in 0..lanes { digits[k] = u64(stretch[k]) }
  for k in 0..lanes { digits[k] >>= digit_size * at }
  digits
}

// A running product in each lane, as scaled * 2^exponent. It saves a logarithm for each history.
type Product { scaled: Row = [1.0; lanes], exponent: Row = [0.0; lanes] }

// Each factor is from 1 to `high`, so this keeps the scaled product from 2^-350 to 2^350.
inline fn Product.multiply(edit self, factors: Row) {
  for k in 0..lanes {
    scaled = @scaled[k] * factors[k]
    is_high = scaled > product_top
    @scaled[k] = if is_high { scaled * product_shift } else { scaled }
    @exponent[k] = if is_high { @exponent[k] + 700.0 } else { @exponent[k] }
  }
}

const product_top = 2.0.powi(350)
const product_shift = 2.0.powi(-700)

// Each count is below 2^repeat_bits, so a mantissa to that power is still a small enough factor.
inline fn Product.multiply_powers(edit self, factors: Row, counts: [Int; lanes]) {
  var base = Product.of(factors), power = [1.0; lanes]
  for bit in 0..repeat_bits {
    for k in 0..lanes {
      power[k] = if counts[k] & (1 << bit) != 0 { power[k] * base.scaled[k] } else { power[k] }
      base.scaled[k] *= base.scaled[k]
    }
  }

  @multiply(power)
  for k in 0..lanes {
    @exponent[k] = base.exponent[k].mul_add(F64(counts[k]), @exponent[k])
  }
}

const fraction_bits = 52
const fraction_mask: u64 = (1 << fraction_bits) - 1
const exponent_bias = 1023

// Splits positive numbers into exponents, and mantissas from 1 to 2.
inline fn Product.of(row: Row) -> Product {
  var split = Product {}
  for k in 0..lanes {
    bits = row[k].bits()
    split.exponent[k] = F64(Int(bits >> fraction_bits) - exponent_bias)
    split.scaled[k] = F64.from_bits((bits & fraction_mask) | 1.0.bits())
  }

  split
}

// The logarithm of all the lanes' products together.
inline fn Product.ln(self) -> F64 {
  split = Product.of(@scaled)
  var mantissa = 1.0
  for k in 0..lanes { mantissa *= split.scaled[k] }
  mantissa.ln() + (sum_of(@exponent) + sum_of(split.exponent)) * 2.0.ln()
}

inline fn sum_of(row: Row) -> F64 {
  var sum = 0.0
  for value in row { sum += value }
  sum
}
