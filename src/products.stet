// Multiplies many large numbers without overflow, for the likelihood.

part of passes

// A scaled product that passes the top is brought down by this many bits, which its exponent gains.
pub const product_top = 2.0.powi(350)
pub const product_shift_bits = 700
pub const product_shift = 2.0.powi(-product_shift_bits)

// A running product in each lane, as scaled * 2^exponent. It saves a logarithm for most histories.
type Product { scaled: Row = [1.0; lanes], exponent: Row = [0.0; lanes] }

spec fn Product.lane(self, k: Int) -> Running {
  require 0 <= k < lanes

  Running { scaled: @scaled[k], exponent: @exponent[k] }
}

// Each factor is from 1 to `high`, so this keeps the scaled product from 2^-350 to 2^350.
inline fn Product.multiply(edit self, factors: Row) {
  claim every k in 0..lanes { identical(@lane(k), (old self).lane(k).times(factors[k])) }

  for k in 0..lanes {
    scaled = @scaled[k] * factors[k]
    is_high = scaled > product_top
    @scaled[k] = if is_high { scaled * product_shift } else { scaled }
    @exponent[k] = if is_high { @exponent[k] + product_shift_bits } else { @exponent[k] }
  }
}

// Multiplies each lane by its factor * 2^exponent, to the power of its weight.
inline fn Product.multiply_powers(edit self, factors: Row, exponents: Row, weights: Row) {
  claim every k in 0..lanes {
    identical(@lane(k), (old self).lane(k).times_power(factors[k], exponents[k], weights[k]))
  }

  for k in 0..lanes {
    @exponent[k] = weights[k].mul_add(log2_of(factors[k]) + exponents[k], @exponent[k])
  }
}

// The same, but a lane whose weight is 1 takes no logarithm, and in a large class that's nearly
// all.
inline fn Product.multiply_long(edit self, factors: Row, exponents: Row, weights: Row) {
  claim every k in 0..lanes {
    identical(@lane(k), (old self).lane(k).times_long(factors[k], exponents[k], weights[k]))
  }

  var powers = copy self, is_any_partial = false
  for k in 0..lanes { @exponent[k] += exponents[k] }
  @multiply(factors)
  for k in 0..lanes { is_any_partial |= weights[k] != 1.0 }
  if not is_any_partial { return }

  powers.multiply_powers(factors, exponents, weights)
  for k in 0..lanes {
    @scaled[k] = if weights[k] != 1.0 { powers.scaled[k] } else { @scaled[k] }
    @exponent[k] = if weights[k] != 1.0 { powers.exponent[k] } else { @exponent[k] }
  }
}

const root_two = 2.0.sqrt()

// The series for log2((1 + z) / (1 - z)) has these times z, z^3, z^5 and so on. Here z is within
// 0.18 of 0, so the later terms are too small to matter.
const log_terms = log_series()

fn log_series() -> [F64; 10] {
  var terms = [0.0; 10]
  for at in 0..terms.size { terms[at] = 2.0 / (F64(2 * at + 1) * 2.0.ln()) }
  terms
}

// The logarithm of a finite number that's 1 or more. Unlike `F64.log2`, this runs in SIMD lanes.
pub inline fn log2_of(x: F64) -> F64 {
  mantissa = mantissa_of(x)
  z = (mantissa - root_two) / (mantissa + root_two)
  square = z * z

  // Taking two terms at a time halves the wait for the sum.
  var sum = 0.0
  for pair in reverse 0..log_terms.size / 2 {
    sum = sum.mul_add(square * square, square.mul_add(log_terms[2 * pair + 1], log_terms[2 * pair]))
  }

  sum.mul_add(z, exponent_of(x) + 0.5)
}

const fraction_bits = 52
const fraction_mask: u64 = (1 << fraction_bits) - 1
const exponent_bias = 1023

// Splits positive numbers into exponents, and mantissas from 1 to 2.
inline fn Product.of(row: Row) -> Product {
  claim every k in 0..lanes {
    identical(result.lane(k), Running {
      scaled: mantissa_of(row[k]),
      exponent: exponent_of(row[k]),
    })
  }

  var split = Product {}
  for k in 0..lanes {
    (split.scaled[k], split.exponent[k]) = (mantissa_of(row[k]), exponent_of(row[k]))
  }

  split
}

inline fn mantissa_of(x: F64) -> F64 { F64.from_bits((x.bits() & fraction_mask) | 1.0.bits()) }

inline fn exponent_of(x: F64) -> F64 { F64(Int(x.bits() >> fraction_bits) - exponent_bias) }

// The logarithm of all the lanes' products together.
inline fn Product.ln(self) -> F64 {
  split = Product.of(@scaled)
  var mantissa = 1.0
  for k in 0..lanes { mantissa *= split.scaled[k] }
  mantissa.ln() + (sum_of(@exponent) + sum_of(split.exponent)) * 2.0.ln()
}
