// The forward and backward passes, with a separate history in each SIMD lane.
//
// The forward pass finds the odds of knowing before each answer, given the earlier ones. The
// backward pass finds a weight for each answer, such that odds * weight is the chance of knowing at
// that answer, given the whole history. Nothing is forgotten, so the weight is just the product of
// the gains from there on, over 1 + the final odds. Neither pass divides for each answer.
//
// Both take a digit of four answers at a time, and look up what it does in tables of 16 floats,
// which is a single instruction with AVX-512.

import ./encoding {
  answer_at, digit_size, lead_size, max_short_digits, short_history, stretch_digits,
}
import ./model { Answer, Gains }
import ./one_lane { Back, Path, Running, Scaled, Share, Step, path_of, step_of }
import ./packing { Batch, Block, LongBlock, RepeatedBlock, Sample, lanes, repeat_bits }

type Row = [F64; lanes]
type Digits = [u64; lanes]  // Each lane's next digit is in its low bits.
type Table = [F64; 16]

inline fn look_up(table: Table, digits: u64) -> F64 { table[Int(digits & 15)] }

// Each of these is a total over histories.
pub data Sums {
  known_first: F64,    // The chance of knowing before the first answer.
  unknown_after: F64,  // The chance of not knowing after the last.
  known: F64,          // The expected number of answers given while knowing.
  known_right: F64,    // The same for right answers alone.
  surprise: F64,       // Minus the log of the chance of not knowing after the last answer.
}

// What each digit does. It takes odds of x to x * gain + lift. With a weight of w after it, the
// chances of knowing at its answers add up to w * (x * gain + known) * digit_size, and at its right
// ones to w * (x * gain_right + known_right).
type Steps { gain: Table, lift: Table, known: Table, gain_right: Table, known_right: Table }

// The same for each lead. The odds before it are always the starting ones, so they're included.
type Leads { odds: Table, known_first: Table, known: Table, known_right: Table }

// The first answers in a digit.
spec fn answers_in(digit: Int, count: Int) -> [Answer] {
  require 0 <= digit < 16, 0 <= count <= digit_size

  range_list(0, count).map(at => answer_at(u32(digit), at))
}

spec fn Steps.has(self, digit: Int, step: Step) -> Bool {
  require 0 <= digit < 16

  identical(@gain[digit], step.gain)
    and identical(@lift[digit], step.odds)
    and identical(@known[digit], step.known)
    and identical(@gain_right[digit], step.rights * step.gain)
    and identical(@known_right[digit], step.known_right)
}

spec fn Leads.has(self, digit: Int, start: F64, lead: Step) -> Bool {
  require 0 <= digit < 16

  identical(@odds[digit], lead.odds)
    and identical(@known_first[digit], lead.gain * start)
    and identical(@known[digit], lead.known)
    and identical(@known_right[digit], lead.known_right)
}

// Whether each digit's entries take account of each of its answers once, in order.
spec fn are_tables_for(gains: Gains, steps: Steps, leads: Leads) -> Bool {
  opaque

  every digit in 0..16 {
    steps.has(digit, step_of(gains, 0.0, answers_in(digit, digit_size)))
      and leads.has(
        digit,
        gains.start,
        step_of(gains, gains.start, answers_in(digit, lead_size(u32(digit)))),
      )
  }
}

// Follows each digit through its first `sizes[digit]` answers, from odds of `start`.
inline fn Steps.new(gains: Gains, start: F64, sizes: [Int; 16]) -> Steps {
  proved require every size in sizes { 0 <= size <= digit_size }

  claim every digit, size in sizes {
    result.has(digit, step_of(gains, start, answers_in(digit, size)))
  }

  var steps = Steps {
    gain: [1.0; 16],
    lift: [start; 16],
    known: [0.0; 16],
    gain_right: [0.0; 16],
    known_right: [0.0; 16],
  }

  for at in 0..digit_size {
    invariant every digit, size in sizes {
      identical(steps.so_far(digit), step_of(gains, start, answers_in(digit, min(at, size))))
    }

    steps.add_answer(gains, at, sizes)
    prove every digit, size in sizes {
      at >= size or answers_in(digit, at + 1)[..at] == answers_in(digit, at)
    }
  }

  spec whole = steps
  for digit in 0..16 { steps.gain_right[digit] *= steps.gain[digit] }
  prove every digit in 0..16 { steps.has(digit, whole.so_far(digit)) }
  steps
}

// Until the tables are finished, `gain_right` only counts right answers.
spec fn Steps.so_far(self, digit: Int) -> Step {
  require 0 <= digit < 16

  Step {
    gain: @gain[digit],
    odds: @lift[digit],
    known: @known[digit],
    known_right: @known_right[digit],
    rights: @gain_right[digit],
  }
}

inline fn Steps.add_answer(edit self, gains: Gains, at: Int, sizes: [Int; 16]) {
  require 0 <= at < digit_size

  claim every digit, size in sizes {
    before = (old self).so_far(digit)
    identical(
      @so_far(digit),
      if at < size { before.after(gains, answer_at(u32(digit), at)) } else { before },
    )
  }

  for digit in 0..16 {
    invariant every other, size in sizes {
      before = (old self).so_far(other)
      identical(
        @so_far(other),
        if other < digit and at < size {
          before.after(gains, answer_at(u32(other), at))
        } else {
          before
        },
      )
    }

    is_used = at < sizes[digit]
    is_right = is_used & ((digit >> at) & 1 == 1)
    factor = if is_right { gains.right } else { gains.wrong }
    (gain, odds, rights) = (@gain[digit], @lift[digit], @gain_right[digit])
    (known, known_right) = (@known[digit], @known_right[digit])
    with_right = if is_right { known_right + odds } else { known_right }
    @gain[digit] = if is_used { gain * factor } else { gain }
    @lift[digit] = if is_used { odds * factor + gains.lift } else { odds }
    @known[digit] = if is_used { (known + odds / digit_size) * factor } else { known }
    @gain_right[digit] = if is_right { rights + 1.0 } else { rights }
    @known_right[digit] = if is_used { with_right * factor } else { known_right }
  }
}

const lead_sizes = [0, 0, 1, 1, 2, 2, 2, 2, 3, 3, 3, 3, 3, 3, 3, 3]

inline fn Leads.new(gains: Gains) -> Leads {
  claim every digit in 0..16 {
    result.has(
      digit,
      gains.start,
      step_of(gains, gains.start, answers_in(digit, lead_size(u32(digit)))),
    )
  }

  prove every digit in 0..16 { lead_sizes[digit] == lead_size(u32(digit)) }
  steps = Steps(gains, gains.start, lead_sizes)
  var known_first = steps.gain
  for digit in 0..16 { known_first[digit] *= gains.start }
  Leads { odds: steps.lift, known_first, known: steps.known, known_right: steps.known_right }
}

// Each lane's share of the Sums. `known` is divided by `digit_size`.
type Totals {
  known_first: Row = [0.0; lanes],
  unknown_after: Row = [0.0; lanes],
  known: Row = [0.0; lanes],
  known_right: Row = [0.0; lanes],
  product: Product = Product {},  // Of 1 + each history's final odds.
}

spec fn Totals.lane(self, k: Int) -> Share {
  require 0 <= k < lanes

  Share {
    known_first: @known_first[k],
    unknown_after: @unknown_after[k],
    known: @known[k],
    known_right: @known_right[k],
    product: @product.lane(k),
  }
}

// Takes back all that was added since `before` to a lane whose count is 0, since that's padding.
inline fn Totals.ignore_padding(edit self, before: Totals, counts: [Int; lanes]) {
  claim every k in 0..lanes {
    identical(@lane(k), if counts[k] == 0 { before.lane(k) } else { (old self).lane(k) })
  }

  @known_first = unless_zero(counts, @known_first, before.known_first)
  @unknown_after = unless_zero(counts, @unknown_after, before.unknown_after)
  @known = unless_zero(counts, @known, before.known)
  @known_right = unless_zero(counts, @known_right, before.known_right)
  @product.scaled = unless_zero(counts, @product.scaled, before.product.scaled)
  @product.exponent = unless_zero(counts, @product.exponent, before.product.exponent)
}

inline fn unless_zero(counts: [Int; lanes], row: Row, otherwise: Row) -> Row {
  claim every k in 0..lanes {
    identical(result[k], if counts[k] == 0 { otherwise[k] } else { row[k] })
  }

  var chosen = row
  for k in 0..lanes {
    chosen[k] = if counts[k] == 0 { otherwise[k] } else { row[k] }
  }

  chosen
}

// These add one lane's histories to its share, each once. Padding adds nothing.
spec fn with_singles(share: Share, blocks: [Block], digits: Int, k: Int, gains: Gains) -> Share {
  require 0 <= digits <= max_short_digits, 0 <= k < lanes

  last = blocks.last() else return share
  with_singles(share, blocks[..blocks.size - 1], digits, k, gains)
    .plus_single(short_path(gains, last[k], digits))
}

spec fn with_repeated(
  share: Share,
  blocks: [RepeatedBlock],
  digits: Int,
  k: Int,
  gains: Gains,
) -> Share {
  require 0 <= digits <= max_short_digits, 0 <= k < lanes

  last = blocks.last() else return share
  earlier = with_repeated(share, blocks[..blocks.size - 1], digits, k, gains)
  if last.repeats[k] == 0 { return earlier }
  earlier.plus_repeated(short_path(gains, last.words[k], digits), last.repeats[k])
}

spec fn with_batch(share: Share, batch: Batch, digits: Int, k: Int, gains: Gains) -> Share {
  require 0 <= digits <= max_short_digits, 0 <= k < lanes

  with_repeated(
    with_singles(share, batch.blocks, digits, k, gains),
    batch.repeated,
    digits,
    k,
    gains,
  )
}

spec fn short_path(gains: Gains, word: u32, digits: Int) -> Path {
  require 0 <= digits <= max_short_digits

  path_of(gains, short_history(word, digits))
}

proof fn tables_give_short_path(gains: Gains, steps: Steps, leads: Leads, word: u32, digits: Int) {
  require are_tables_for(gains, steps, leads), 0 <= digits <= max_short_digits

  spec path = short_path(gains, word, digits)

  claim path.steps.size == digits and leads.has(digit_in(word, 0), path.start, path.lead)
  claim every at, step in path.steps { steps.has(digit_in(word, at + 1), step) }

  history = short_history(word, digits)
  first = lead_size(word)
  unfold path_of(gains, history)
  unfold are_tables_for(gains, steps, leads)
  prove history.size % digit_size == first and history.size / digit_size == digits
  digit_has_its_answers(word, 0)
  prove history[..first] == answers_in(digit_in(word, 0), first)
  prove every at in 0..digits {
    history[first + at * digit_size..first + (at + 1) * digit_size]
      == answers_in(digit_in(word, at + 1), digit_size)
  } by {
    digit_has_its_answers(word, at + 1)
  }
}

spec fn digit_in(bits: u32, at: Int) -> Int {
  require 0 <= at < 8

  claim 0 <= result < 16

  Int((u64(bits) >> (digit_size * at)) & 15)
}

proof fn digit_has_its_answers(bits: u32, at: Int) {
  require 0 <= at < 8

  claim every place in 0..4 {
    answer_at(u32(digit_in(bits, at)), place) == answer_at(bits, at * digit_size + place)
  }

  claim lead_size(u32(digit_in(bits, 0))) == lead_size(bits)
}

pub simd fn run(sample: Sample, gains: Gains) -> Sums {
  steps = Steps(gains, 0.0, [digit_size; 16])
  leads = Leads(gains)
  prove are_tables_for(gains, steps, leads)
  var totals = Totals {}
  run_short<0>(sample.batches[0], proof_only(gains), steps, leads, edit totals)
  run_short<1>(sample.batches[1], proof_only(gains), steps, leads, edit totals)
  run_short<2>(sample.batches[2], proof_only(gains), steps, leads, edit totals)
  run_short<3>(sample.batches[3], proof_only(gains), steps, leads, edit totals)
  run_short<4>(sample.batches[4], proof_only(gains), steps, leads, edit totals)
  run_short<5>(sample.batches[5], proof_only(gains), steps, leads, edit totals)
  run_short<6>(sample.batches[6], proof_only(gains), steps, leads, edit totals)
  run_short<7>(sample.batches[7], proof_only(gains), steps, leads, edit totals)
  run_long(sample.long, steps, leads, edit totals)

  Sums {
    known_first: sum_of(totals.known_first),
    unknown_after: sum_of(totals.unknown_after),
    known: sum_of(totals.known) * digit_size,
    known_right: sum_of(totals.known_right),
    surprise: totals.product.ln(),
  }
}

// The number of digits is fixed, so that all that the passes share can stay in registers.
simd fn run_short<digits>(
  batch: Batch,
  gains: ProofOnly<Gains>,
  steps: Steps,
  leads: Leads,
  edit all: Totals,
) {
  proved require digits <= max_short_digits and are_tables_for(gains, steps, leads)

  claim every k in 0..lanes {
    identical(all.lane(k), with_batch((old all).lane(k), batch, digits, k, gains))
  }

  var totals = all
  for done, block in batch.blocks {
    invariant every k in 0..lanes {
      identical(totals.lane(k), with_singles(all.lane(k), batch.blocks[..done], digits, k, gains))
    }

    add_singles<digits>(block, gains, steps, leads, edit totals)
  }

  spec after_singles = totals
  for done, block in batch.repeated {
    invariant every k in 0..lanes {
      identical(
        totals.lane(k),
        with_repeated(after_singles.lane(k), batch.repeated[..done], digits, k, gains),
      )
    }

    add_repeated<digits>(block, gains, steps, leads, edit totals)
  }

  all = totals
}

inline fn add_singles<digits>(
  block: Block,
  gains: ProofOnly<Gains>,
  steps: Steps,
  leads: Leads,
  edit totals: Totals,
) {
  proved require digits <= max_short_digits and are_tables_for(gains, steps, leads)

  claim every k in 0..lanes {
    identical(totals.lane(k), (old totals).lane(k).plus_single(short_path(gains, block[k], digits)))
  }

  totals.product.multiply(pass_short<digits>(block, [1.0; lanes], gains, steps, leads, edit totals))
}

inline fn add_repeated<digits>(
  block: RepeatedBlock,
  gains: ProofOnly<Gains>,
  steps: Steps,
  leads: Leads,
  edit totals: Totals,
) {
  proved require digits <= max_short_digits and are_tables_for(gains, steps, leads)

  claim every k, students in block.repeats {
    share = (old totals).lane(k)
    identical(
      totals.lane(k),
      if students == 0 {
        share
      } else {
        share.plus_repeated(short_path(gains, block.words[k], digits), students)
      },
    )
  }

  var repeats = [0; lanes], weights = [0.0; lanes]
  for k in 0..lanes { repeats[k] = Int(block.repeats[k]) }
  for k in 0..lanes { weights[k] = F64(repeats[k]) }

  before = totals
  total = pass_short<digits>(block.words, weights, gains, steps, leads, edit totals)
  totals.product.multiply_powers(total, repeats)
  totals.ignore_padding(before, repeats)
}

// Returns 1 + the final odds. An answer multiplies them by under 2^20, so they can't overflow.
inline fn pass_short<digits>(
  block: Block,
  repeats: Row,
  gains: ProofOnly<Gains>,
  steps: Steps,
  leads: Leads,
  edit totals: Totals,
) -> Row {
  proved require digits <= max_short_digits and are_tables_for(gains, steps, leads)

  spec paths = block.map(word => short_path(gains, word, digits))

  claim every k in 0..lanes {
    identical(result[k], short_path(gains, block[k], digits).total())
  }

  claim every k in 0..lanes {
    identical(
      totals.lane(k),
      (old totals).lane(k).plus_sums(short_path(gains, block[k], digits), repeats[k]),
    )
  }

  prove every k in 0..lanes {
    paths[k].steps.size == digits
      and leads.has(digit_in(block[k], 0), paths[k].start, paths[k].lead)
      and every at, step in paths[k].steps { steps.has(digit_in(block[k], at + 1), step) }
  } by {
    tables_give_short_path(gains, steps, leads, block[k], digits)
  }

  var words = [u64(0); lanes], odds = [0.0; lanes]
  for k in 0..lanes { words[k] = u64(block[k]) }
  for k in 0..lanes { odds[k] = look_up(leads.odds, words[k]) }

  var trail = [[0.0; lanes]; digits], digit_at = [[u64(0); lanes]; digits]
  for at in 0..digits {
    invariant every k in 0..lanes { identical(odds[k], paths[k].odds(at)) }
    invariant every done in 0..at {
      every k in 0..lanes {
        identical(trail[done][k], paths[k].odds(done))
          and steps.has(Int(digit_at[done][k] & 15), paths[k].steps[done])
      }
    }

    digit_at[at] = digits_after(words, at + 1)
    trail[at] = odds
    odds = forward(odds, digit_at[at], steps)
  }

  var total = [0.0; lanes], share = [0.0; lanes]
  for k in 0..lanes {
    total[k] = 1.0 + odds[k]
    share[k] = repeats[k] / total[k]
  }

  // The weights are only divided by the total at the end, so that the pass needn't wait for that.
  var own = Backs {
    weight: [1.0; lanes],
    known_first: [0.0; lanes],
    known: [-0.0; lanes],
    known_right: [-0.0; lanes],
  }

  for at in reverse 0..digits {
    invariant every k in 0..lanes { identical(own.lane(k), paths[k].back(at)) }

    own = own.before(trail[at], digit_at[at], steps)
  }

  totals.add(share, own.before_lead(words, leads))
  total
}

// Drops the first digits in each lane.
inline fn digits_after(words: Digits, count: Int) -> Digits {
  require 0 <= count < 8

  claim every k in 0..lanes { result[k] == words[k] >> (digit_size * count) }

  var digits = words
  for k in 0..lanes { digits[k] = words[k] >> (digit_size * count) }
  digits
}

inline fn Totals.add(edit self, share: Row, own: Backs) {
  claim identical(@product, old @product)
  claim every k in 0..lanes {
    identical(@known_first[k], share[k].mul_add(own.known_first[k], (old @known_first)[k]))
      and identical(@unknown_after[k], (old @unknown_after)[k] + share[k])
      and identical(@known[k], share[k].mul_add(own.known[k], (old @known)[k]))
      and identical(@known_right[k], share[k].mul_add(own.known_right[k], (old @known_right)[k]))
  }

  for k in 0..lanes {
    @known_first[k] = share[k].mul_add(own.known_first[k], @known_first[k])
    @unknown_after[k] += share[k]
    @known[k] = share[k].mul_add(own.known[k], @known[k])
    @known_right[k] = share[k].mul_add(own.known_right[k], @known_right[k])
  }
}

// Returns the odds after these digits.
inline fn forward(odds: Row, digits: Digits, steps: Steps) -> Row {
  claim every k in 0..lanes {
    identical(
      result[k],
      odds[k].mul_add(look_up(steps.gain, digits[k]), look_up(steps.lift, digits[k])),
    )
  }

  var after = [0.0; lanes]
  for k in 0..lanes {
    after[k] = odds[k].mul_add(look_up(steps.gain, digits[k]), look_up(steps.lift, digits[k]))
  }

  after
}

// What the backward pass carries: each lane's weight, and its sums for the answers so far.
type Backs { weight: Row, known_first: Row, known: Row, known_right: Row }

spec fn Backs.lane(self, k: Int) -> Back {
  require 0 <= k < lanes

  Back {
    weight: @weight[k],
    known_first: @known_first[k],
    known: @known[k],
    known_right: @known_right[k],
  }
}

// Goes back over these digits, given the odds before them.
inline fn Backs.before(self, odds: Row, digits: Digits, steps: Steps) -> Backs {
  claim every k in 0..lanes {
    every step: Step {
      if steps.has(Int(digits[k] & 15), step) {
        identical(result.lane(k), @lane(k).before(odds[k], step))
      }
    }
  }

  var earlier = self
  for k in 0..lanes {
    gain = look_up(steps.gain, digits[k])
    known = odds[k].mul_add(gain, look_up(steps.known, digits[k]))
    known_right =
      odds[k].mul_add(look_up(steps.gain_right, digits[k]), look_up(steps.known_right, digits[k]))
    earlier.known[k] = @weight[k].mul_add(known, @known[k])
    earlier.known_right[k] = @weight[k].mul_add(known_right, @known_right[k])
    earlier.weight[k] = @weight[k] * gain
  }

  earlier
}

inline fn Backs.before_lead(self, digits: Digits, leads: Leads) -> Backs {
  claim every k in 0..lanes {
    every start: F64 {
      every lead: Step {
        if leads.has(Int(digits[k] & 15), start, lead) {
          identical(result.lane(k), @lane(k).before_lead(start, lead))
        }
      }
    }
  }

  var first = self
  for k in 0..lanes {
    (weight, lead) = (@weight[k], digits[k])
    first.known_first[k] = weight.mul_add(look_up(leads.known_first, lead), @known_first[k])
    first.known[k] = weight.mul_add(look_up(leads.known, lead), @known[k])
    first.known_right[k] = weight.mul_add(look_up(leads.known_right, lead), @known_right[k])
  }

  first
}

// A long history's odds are brought back between `low` and `high` after each stretch, by an exact
// factor of `shift`. An answer multiplies them by 2^-11 to 2^20, so during a stretch they stay
// below 2^961. Those that were scaled down stay above 2^80, where adding a lift changes nothing.
pub const shift_bits = 384
pub const shift = 2.0.powi(shift_bits)
pub const low = 2.0.powi(256)
pub const high = low * shift

// What the forward pass leaves for the backward one, for each stretch.
type Trail {
  odds: [Row; stretch_digits] = [[0.0; lanes]; stretch_digits],  // Before each digit.
  scale: Row = [0.0; lanes],  // What they were multiplied by after the last.
}

simd fn run_long(blocks: [LongBlock], steps: Steps, leads: Leads, edit all: Totals) {
  var longest: Size = 0
  for block in blocks { longest = max(longest, block.stretches.size) }

  var totals = all, trails = List.filled(longest, Trail {})
  for block in blocks {
    var lead = [u64(0); lanes], odds = [0.0; lanes], shifts = [0.0; lanes]
    for k in 0..lanes { lead[k] = u64(block.leads[k]) }
    for k in 0..lanes { odds[k] = look_up(leads.odds, lead[k]) }

    for number, stretch in block.stretches {
      edit trail = trails[number]
      for at in 0..stretch_digits {
        trail.odds[at] = odds
        after = forward(odds, digits_at(stretch, at), steps)
        place = number * stretch_digits + at
        for k in 0..lanes {
          odds[k] = if place < block.digits[k] { after[k] } else { odds[k] }
        }
      }

      var scale = [1.0; lanes]
      for k in 0..lanes {
        is_high = odds[k] >= high
        is_low = (odds[k] < low) & (shifts[k] > 0.0)
        scale[k] = if is_high { 1.0 / shift } else if is_low { shift } else { 1.0 }
        shifts[k] += if is_high { 1.0 } else if is_low { -1.0 } else { 0.0 }
        odds[k] *= scale[k]
      }

      trail.scale = scale
    }

    // A lane that has no history gets no weight.
    var total = [0.0; lanes], weight = [0.0; lanes]
    for k in 0..lanes {
      total[k] = if block.digits[k] == 0 { 1.0 } else { 1.0 + odds[k] }
      weight[k] = if block.digits[k] == 0 { 0.0 } else { 1.0 / total[k] }
      totals.unknown_after[k] += weight[k]
      totals.product.exponent[k] += shifts[k] * shift_bits
    }

    totals.product.multiply(total)
    var backs = Backs {
      weight,
      known_first: totals.known_first,
      known: totals.known,
      known_right: totals.known_right,
    }

    for number, stretch in reverse block.stretches {
      trail = trails[number]
      for k in 0..lanes { backs.weight[k] *= trail.scale[k] }
      for at in reverse 0..stretch_digits {
        place = number * stretch_digits + at
        earlier = backs.before(trail.odds[at], digits_at(stretch, at), steps)
        for k in 0..lanes {
          is_used = place < block.digits[k]
          backs.weight[k] = if is_used { earlier.weight[k] } else { backs.weight[k] }
          backs.known[k] = if is_used { earlier.known[k] } else { backs.known[k] }
          backs.known_right[k] = if is_used { earlier.known_right[k] } else { backs.known_right[k] }
        }
      }
    }

    first = backs.before_lead(lead, leads)
    (totals.known_first, totals.known, totals.known_right) =
      (first.known_first, first.known, first.known_right)
  }

  all = totals
}

inline fn digits_at(stretch: [u16; lanes], at: Int) -> Digits {
  require 0 <= at < stretch_digits

  var digits = [u64(0); lanes]
  for k in 0..lanes { digits[k] = u64(stretch[k]) }
  for k in 0..lanes { digits[k] >>= digit_size * at }
  digits
}

// A running product in each lane, as scaled * 2^exponent. It saves a logarithm for each history.
type Product { scaled: Row = [1.0; lanes], exponent: Row = [0.0; lanes] }

spec fn Product.lane(self, k: Int) -> Running {
  require 0 <= k < lanes

  Running { scaled: @scaled[k], exponent: @exponent[k] }
}

// Each factor is from 1 to `high`, so this keeps the scaled product from 2^-350 to 2^350.
inline fn Product.multiply(edit self, factors: Row) {
  claim every k in 0..lanes { identical(@lane(k), (old self).lane(k).times(factors[k])) }

  for k in 0..lanes {
    scaled = @scaled[k] * factors[k]
    is_high = scaled > product_top
    @scaled[k] = if is_high { scaled * product_shift } else { scaled }
    @exponent[k] = if is_high { @exponent[k] + 700.0 } else { @exponent[k] }
  }
}

pub const product_top = 2.0.powi(350)
pub const product_shift = 2.0.powi(-700)

// Each count is below 2^repeat_bits, so a mantissa to that power is still a small enough factor.
inline fn Product.multiply_powers(edit self, factors: Row, counts: [Int; lanes]) {
  proved require every count in counts { 0 <= count < 1 << repeat_bits }

  claim every k in 0..lanes {
    identical(@lane(k), (old self).lane(k).times_power(factors[k], u8(counts[k])))
  }

  var base = Product.of(factors), power = [1.0; lanes]
  for bit in 0..repeat_bits {
    invariant every k in 0..lanes {
      identical(base.scaled[k], one_lane.squared(mantissa_of(factors[k]), bit))
        and identical(base.exponent[k], exponent_of(factors[k]))
        and identical(power[k], one_lane.power(mantissa_of(factors[k]), counts[k], bit))
    }

    for k in 0..lanes {
      power[k] = if counts[k] & (1 << bit) != 0 { power[k] * base.scaled[k] } else { power[k] }
      base.scaled[k] *= base.scaled[k]
    }
  }

  @multiply(power)
  for k in 0..lanes {
    @exponent[k] = base.exponent[k].mul_add(F64(counts[k]), @exponent[k])
  }
}

const fraction_bits = 52
const fraction_mask: u64 = (1 << fraction_bits) - 1
const exponent_bias = 1023

// Splits positive numbers into exponents, and mantissas from 1 to 2.
inline fn Product.of(row: Row) -> Product {
  claim every k in 0..lanes {
    identical(result.lane(k), Running {
      scaled: mantissa_of(row[k]),
      exponent: exponent_of(row[k]),
    })
  }

  var split = Product {}
  for k in 0..lanes {
    (split.scaled[k], split.exponent[k]) = (mantissa_of(row[k]), exponent_of(row[k]))
  }

  split
}

pub inline fn mantissa_of(x: F64) -> F64 { F64.from_bits((x.bits() & fraction_mask) | 1.0.bits()) }

pub inline fn exponent_of(x: F64) -> F64 { F64(Int(x.bits() >> fraction_bits) - exponent_bias) }

// The logarithm of all the lanes' products together.
inline fn Product.ln(self) -> F64 {
  split = Product.of(@scaled)
  var mantissa = 1.0
  for k in 0..lanes { mantissa *= split.scaled[k] }
  mantissa.ln() + (sum_of(@exponent) + sum_of(split.exponent)) * 2.0.ln()
}

inline fn sum_of(row: Row) -> F64 {
  var sum = 0.0
  for value in row { sum += value }
  sum
}
