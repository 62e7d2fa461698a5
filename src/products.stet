// Multiplies many large numbers without overflow, for the likelihood.

part of passes

// A running product in each lane, as scaled * 2^exponent. It saves a logarithm for each history.
type Product { scaled: Row = [1.0; lanes], exponent: Row = [0.0; lanes] }

spec fn Product.lane(self, k: Int) -> Running {
  require 0 <= k < lanes

  Running { scaled: @scaled[k], exponent: @exponent[k] }
}

// Each factor is from 1 to `high`, so this keeps the scaled product from 2^-350 to 2^350.
inline fn Product.multiply(edit self, factors: Row) {
  claim every k in 0..lanes { identical(@lane(k), (old self).lane(k).times(factors[k])) }

  for k in 0..lanes {
    scaled = @scaled[k] * factors[k]
    is_high = scaled > product_top
    @scaled[k] = if is_high { scaled * product_shift } else { scaled }
    @exponent[k] = if is_high { @exponent[k] + 700.0 } else { @exponent[k] }
  }
}

pub const product_top = 2.0.powi(350)
pub const product_shift = 2.0.powi(-700)

// Each count is below 2^repeat_bits, so a mantissa to that power is still a small enough factor.
inline fn Product.multiply_powers(edit self, factors: Row, counts: [Int; lanes]) {
  proved require every count in counts { 0 <= count < 1 << repeat_bits }

  claim every k in 0..lanes {
    identical(@lane(k), (old self).lane(k).times_power(factors[k], u8(counts[k])))
  }

  var base = Product.of(factors), power = [1.0; lanes]
  for bit in 0..repeat_bits {
    for k in 0..lanes {
      power[k] = if counts[k] & (1 << bit) != 0 { power[k] * base.scaled[k] } else { power[k] }
      base.scaled[k] *= base.scaled[k]
    }
  }

  @multiply(power)
  for k in 0..lanes {
    @exponent[k] = base.exponent[k].mul_add(F64(counts[k]), @exponent[k])
  }
}

const fraction_bits = 52
const fraction_mask: u64 = (1 << fraction_bits) - 1
const exponent_bias = 1023

// Splits positive numbers into exponents, and mantissas from 1 to 2.
inline fn Product.of(row: Row) -> Product {
  claim every k in 0..lanes {
    identical(result.lane(k), Running {
      scaled: mantissa_of(row[k]),
      exponent: exponent_of(row[k]),
    })
  }

  var split = Product {}
  for k in 0..lanes {
    (split.scaled[k], split.exponent[k]) = (mantissa_of(row[k]), exponent_of(row[k]))
  }

  split
}

pub inline fn mantissa_of(x: F64) -> F64 { F64.from_bits((x.bits() & fraction_mask) | 1.0.bits()) }

pub inline fn exponent_of(x: F64) -> F64 { F64(Int(x.bits() >> fraction_bits) - exponent_bias) }

// The logarithm of all the lanes' products together.
inline fn Product.ln(self) -> F64 {
  split = Product.of(@scaled)
  var mantissa = 1.0
  for k in 0..lanes { mantissa *= split.scaled[k] }
  mantissa.ln() + (sum_of(@exponent) + sum_of(split.exponent)) * 2.0.ln()
}
