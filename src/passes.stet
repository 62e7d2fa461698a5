// The forward and backward passes, with a separate history in each SIMD lane.
//
// The forward pass finds the odds of knowing before each answer, given the earlier ones. The
// backward pass finds a weight for each answer, such that odds * weight is the chance of knowing at
// that answer, given the whole history. Nothing is forgotten, so the weight is just the product of
// the gains from there on, over 1 + the final odds. Neither pass divides for each answer.

import ./model { Gains }
import ./packing { Block, Cell, Step, lanes }

type Row = [F64; lanes]

// The odds are brought back between `low` and `high` after each stretch of steps, by an exact
// factor of `shift`. A step multiplies them by 2^-11 to 2^20, so during a stretch they stay below
// 2^961. Those that were scaled down stay above 2^80, where adding a lift changes nothing.
const stretch_steps = 16
const low = 2.0.powi(256)
const shift = 2.0.powi(384)
const high = low * shift

// Each of these is a total over histories.
pub data Sums {
  known_first: F64 = 0.0,    // The chance of knowing before the first answer.
  unknown_after: F64 = 0.0,  // The chance of not knowing after the last.
  known_right: F64 = 0.0,    // The expected number of right answers given while knowing.
  known_wrong: F64 = 0.0,    // The same for wrong answers.
  surprise: F64 = 0.0,       // Minus the log of the chance of not knowing after the last answer.
}

pub fn Sums.add(edit self, other: Sums) {
  @known_first += other.known_first
  @unknown_after += other.unknown_after
  @known_right += other.known_right
  @known_wrong += other.known_wrong
  @surprise += other.surprise
}

// What the forward pass leaves for the backward one.
type Trail {
  odds: List<Row>,    // Before each step.
  scales: List<Row>,  // What the odds were multiplied by after each stretch.
}

// A running product in each lane, as mantissa * 2^exponent. It saves a logarithm for each history.
type Product { mantissa: Row = [1.0; lanes], exponent: [Int; lanes] = [0; lanes] }

pub simd fn run(blocks: [Block], gains: Gains) -> Sums {
  var longest: Size = 0
  for block in blocks { longest = max(longest, block.size) }

  var trail = Trail {
    odds: List.filled(longest, [0.0; lanes]),
    scales: List.filled(longest.ceil_div(stretch_steps), [0.0; lanes]),
  }

  var known_first = [0.0; lanes], unknown_after = [0.0; lanes]
  var known_right = [0.0; lanes], known_wrong = [0.0; lanes]
  var product = Product {}
  for block in blocks {
    odds = forward(block, gains, edit trail, edit product.exponent)

    // A lane that has no history gets no weight.
    first = block[0]
    var total = [0.0; lanes], weight = [0.0; lanes]
    for k in 0..lanes {
      total[k] = if first[k] is :padding { 1.0 } else { 1.0 + odds[k] }
      weight[k] = if first[k] is :padding { 0.0 } else { 1.0 / total[k] }
      unknown_after[k] += weight[k]
    }

    product.multiply(total)
    backward(block, gains, trail, edit weight, edit known_right, edit known_wrong)
    for k in 0..lanes { known_first[k] += gains.start * weight[k] }
  }

  Sums {
    known_first: sum_of(known_first),
    unknown_after: sum_of(unknown_after),
    known_right: sum_of(known_right),
    known_wrong: sum_of(known_wrong),
    surprise: product.ln(),
  }
}

// Returns the final odds, scaled down by a power of two that it adds to `exponent`.
inline fn forward(
  block: [Step],
  gains: Gains,
  edit trail: Trail,
  edit exponent: [Int; lanes],
) -> Row {
  var odds = [gains.start; lanes], shifts = [0; lanes]
  for stretch in 0..block.size.ceil_div(stretch_steps) {
    start = stretch * stretch_steps
    for at in start..min(start + stretch_steps, block.size) {
      step = widen(block[at])
      edit before = trail.odds[at]
      for k in 0..lanes { before[k] = odds[k] }
      for k in 0..lanes {
        gain = if step[k] == right { gains.right } else { gains.wrong }
        next = odds[k].mul_add(gain, gains.lift)
        odds[k] = if step[k] == padding { odds[k] } else { next }
      }
    }

    var scale = [1.0; lanes]
    for k in 0..lanes {
      is_high = odds[k] >= high
      is_low = (odds[k] < low) & (shifts[k] > 0)
      scale[k] = if is_high { 1.0 / shift } else if is_low { shift } else { 1.0 }
      shifts[k] += Int(is_high) - Int(is_low)
      odds[k] *= scale[k]
    }

    trail.scales[stretch] = scale
  }

  for k in 0..lanes { exponent[k] += shifts[k] * 384 }
  odds
}

// Carries the weights from after the last step to before the first.
inline fn backward(
  block: [Step],
  gains: Gains,
  trail: Trail,
  edit weight: Row,
  edit known_right: Row,
  edit known_wrong: Row,
) {
  for stretch in reverse 0..block.size.ceil_div(stretch_steps) {
    scale = trail.scales[stretch]
    for k in 0..lanes { weight[k] *= scale[k] }

    start = stretch * stretch_steps
    for at in reverse start..min(start + stretch_steps, block.size) {
      step = widen(block[at])
      odds = trail.odds[at]
      for k in 0..lanes {
        weight[k] *= if step[k] == right {
          gains.right
        } else if step[k] == wrong {
          gains.wrong
        } else {
          1.0
        }

        known = odds[k] * weight[k]
        known_right[k] += if step[k] == right { known } else { 0.0 }
        known_wrong[k] += if step[k] == wrong { known } else { 0.0 }
      }
    }
  }
}

const padding = Int(Cell.padding)
const wrong = Int(Cell.wrong)
const right = Int(Cell.right)

// Makes the cells as wide as the floats, which is cheaper than widening each comparison's result.
inline fn widen(step: Step) -> [Int; lanes] {
  var wide = [0; lanes]
  for k in 0..lanes { wide[k] = Int(step[k]) }
  wide
}

const fraction_bits = 52
const fraction_mask: u64 = (1 << fraction_bits) - 1
const exponent_bias = 1023

inline fn Product.multiply(edit self, factors: Row) {
  for k in 0..lanes {
    bits = (@mantissa[k] * factors[k]).bits()
    @exponent[k] += Int(bits >> fraction_bits) - exponent_bias
    @mantissa[k] = F64.from_bits((bits & fraction_mask) | 1.0.bits())
  }
}

// The logarithm of all the lanes' products together.
inline fn Product.ln(self) -> F64 {
  var mantissa = 1.0
  for k in 0..lanes { mantissa *= @mantissa[k] }
  mantissa.ln() + F64(@exponent.sum()) * 2.0.ln()
}

inline fn sum_of(row: Row) -> F64 {
  var sum = 0.0
  for value in row { sum += value }
  sum
}
