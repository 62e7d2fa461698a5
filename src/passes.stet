// The forward and backward passes, with a separate history in each SIMD lane.
//
// The forward pass finds the odds of knowing before each answer, given the earlier ones. The
// backward pass finds a weight for each answer, such that odds * weight is the chance of knowing at
// that answer, given the whole history. Nothing is forgotten, so the weight is just the product of
// the gains from there on, over 1 + the final odds. Neither pass divides for each answer.
//
// Both take a digit of four answers at a time, and look up what it does in tables of 16 floats,
// which is a single instruction with AVX-512.

import ./counting { batches }
import ./encoding {
  answer_at, digit_size, lead_size, max_short_digits, short_history, stretch_digits,
}
import ./model { Answer, Gains }
import ./one_lane { Back, Path, Running, Scaled, Share, Step, path_of, step_of }
import ./packing { Batch, Block, LongBlock, RepeatedBlock, Sample, lanes, repeat_bits }

type Row = [F64; lanes]
type Digits = [u64; lanes]  // Each lane's next digit is in its low bits.
type Table = [F64; 16]

inline fn look_up(table: Table, digits: u64) -> F64 { table[Int(digits & 15)] }

// Each of these is a total over histories.
pub data Sums {
  known_first: F64,    // The chance of knowing before the first answer.
  unknown_after: F64,  // The chance of not knowing after the last.
  known: F64,          // The expected number of answers given while knowing.
  known_right: F64,    // The same for right answers alone.
  surprise: F64,       // Minus the log of the chance of not knowing after the last answer.
}

// What each digit does. It takes odds of x to x * gain + lift. With a weight of w after it, the
// chances of knowing at its answers add up to w * (x * gain + known) * digit_size, and at its right
// ones to w * (x * gain_right + known_right).
type Steps { gain: Table, lift: Table, known: Table, gain_right: Table, known_right: Table }

// The same for each lead. The odds before it are always the starting ones, so they're included.
type Leads { odds: Table, known_first: Table, known: Table, known_right: Table }

// The first answers in a digit.
spec fn answers_in(digit: Int, count: Int) -> [Answer] {
  require 0 <= digit < 16, 0 <= count <= digit_size

  range_list(0, count).map(at => answer_at(u32(digit), at))
}

spec fn Steps.has(self, digit: Int, step: Step) -> Bool {
  require 0 <= digit < 16

  identical(@gain[digit], step.gain)
    and identical(@lift[digit], step.odds)
    and identical(@known[digit], step.known)
    and identical(@gain_right[digit], step.rights * step.gain)
    and identical(@known_right[digit], step.known_right)
}

spec fn Leads.has(self, digit: Int, start: F64, lead: Step) -> Bool {
  require 0 <= digit < 16

  identical(@odds[digit], lead.odds)
    and identical(@known_first[digit], lead.gain * start)
    and identical(@known[digit], lead.known)
    and identical(@known_right[digit], lead.known_right)
}

// Whether each digit's entries take account of each of its answers once, in order.
spec fn are_tables_for(gains: Gains, steps: Steps, leads: Leads) -> Bool {
  opaque

  every digit in 0..16 {
    steps.has(digit, step_of(gains, 0.0, answers_in(digit, digit_size)))
      and leads.has(
        digit,
        gains.start,
        step_of(gains, gains.start, answers_in(digit, lead_size(u32(digit)))),
      )
  }
}

// Follows each digit through its first `sizes[digit]` answers, from odds of `start`.
inline fn Steps.new(gains: Gains, start: F64, sizes: [Int; 16]) -> Steps {
  proved require every size in sizes { 0 <= size <= digit_size }

  claim every digit, size in sizes {
    result.has(digit, step_of(gains, start, answers_in(digit, size)))
  }

  var steps = Steps {
    gain: [1.0; 16],
    lift: [start; 16],
    known: [0.0; 16],
    gain_right: [0.0; 16],
    known_right: [0.0; 16],
  }

  for at in 0..digit_size {
    invariant every digit, size in sizes {
      identical(steps.so_far(digit), step_of(gains, start, answers_in(digit, min(at, size))))
    }

    steps.add_answer(gains, at, sizes)
    prove every digit, size in sizes {
      at >= size or answers_in(digit, at + 1)[..at] == answers_in(digit, at)
    }
  }

  spec whole = steps
  for digit in 0..16 { steps.gain_right[digit] *= steps.gain[digit] }
  prove every digit in 0..16 { steps.has(digit, whole.so_far(digit)) }
  steps
}

// Until the tables are finished, `gain_right` only counts right answers.
spec fn Steps.so_far(self, digit: Int) -> Step {
  require 0 <= digit < 16

  Step {
    gain: @gain[digit],
    odds: @lift[digit],
    known: @known[digit],
    known_right: @known_right[digit],
    rights: @gain_right[digit],
  }
}

inline fn Steps.add_answer(edit self, gains: Gains, at: Int, sizes: [Int; 16]) {
  require 0 <= at < digit_size

  claim every digit, size in sizes {
    before = (old self).so_far(digit)
    identical(
      @so_far(digit),
      if at < size { before.after(gains, answer_at(u32(digit), at)) } else { before },
    )
  }

  for digit in 0..16 {
    invariant every other, size in sizes {
      before = (old self).so_far(other)
      identical(
        @so_far(other),
        if other < digit and at < size {
          before.after(gains, answer_at(u32(other), at))
        } else {
          before
        },
      )
    }

    is_used = at < sizes[digit]
    is_right = is_used & ((digit >> at) & 1 == 1)
    factor = if is_right { gains.right } else { gains.wrong }
    (gain, odds, rights) = (@gain[digit], @lift[digit], @gain_right[digit])
    (known, known_right) = (@known[digit], @known_right[digit])
    with_right = if is_right { known_right + odds } else { known_right }
    @gain[digit] = if is_used { gain * factor } else { gain }
    @lift[digit] = if is_used { odds * factor + gains.lift } else { odds }
    @known[digit] = if is_used { (known + odds / digit_size) * factor } else { known }
    @gain_right[digit] = if is_right { rights + 1.0 } else { rights }
    @known_right[digit] = if is_used { with_right * factor } else { known_right }
  }
}

const lead_sizes = [0, 0, 1, 1, 2, 2, 2, 2, 3, 3, 3, 3, 3, 3, 3, 3]

inline fn Leads.new(gains: Gains) -> Leads {
  claim every digit in 0..16 {
    result.has(
      digit,
      gains.start,
      step_of(gains, gains.start, answers_in(digit, lead_size(u32(digit)))),
    )
  }

  prove every digit in 0..16 { lead_sizes[digit] == lead_size(u32(digit)) }
  steps = Steps(gains, gains.start, lead_sizes)
  var known_first = steps.gain
  for digit in 0..16 { known_first[digit] *= gains.start }
  Leads { odds: steps.lift, known_first, known: steps.known, known_right: steps.known_right }
}

// Each lane's share of the Sums. `known` is divided by `digit_size`.
type Totals {
  known_first: Row = [0.0; lanes],
  unknown_after: Row = [0.0; lanes],
  known: Row = [0.0; lanes],
  known_right: Row = [0.0; lanes],
  product: Product = Product {},  // Of 1 + each history's final odds.
}

spec fn Totals.lane(self, k: Int) -> Share {
  require 0 <= k < lanes

  Share {
    known_first: @known_first[k],
    unknown_after: @unknown_after[k],
    known: @known[k],
    known_right: @known_right[k],
    product: @product.lane(k),
  }
}

// Takes back all that was added since `before` to a lane whose count is 0, since that's padding.
inline fn Totals.ignore_padding(edit self, before: Totals, counts: [Int; lanes]) {
  claim every k in 0..lanes {
    identical(@lane(k), if counts[k] == 0 { before.lane(k) } else { (old self).lane(k) })
  }

  @known_first = unless_zero(counts, @known_first, before.known_first)
  @unknown_after = unless_zero(counts, @unknown_after, before.unknown_after)
  @known = unless_zero(counts, @known, before.known)
  @known_right = unless_zero(counts, @known_right, before.known_right)
  @product.scaled = unless_zero(counts, @product.scaled, before.product.scaled)
  @product.exponent = unless_zero(counts, @product.exponent, before.product.exponent)
}

inline fn unless_zero(counts: [Int; lanes], row: Row, otherwise: Row) -> Row {
  claim every k in 0..lanes {
    identical(result[k], if counts[k] == 0 { otherwise[k] } else { row[k] })
  }

  var chosen = row
  for k in 0..lanes {
    chosen[k] = if counts[k] == 0 { otherwise[k] } else { row[k] }
  }

  chosen
}

// These add one lane's histories to its share, each once. Padding adds nothing.
spec fn with_singles(share: Share, blocks: [Block], digits: Int, k: Int, gains: Gains) -> Share {
  require 0 <= digits <= max_short_digits, 0 <= k < lanes

  last = blocks.last() else return share
  with_singles(share, blocks[..blocks.size - 1], digits, k, gains)
    .plus_single(short_path(gains, last[k], digits))
}

spec fn with_repeated(
  share: Share,
  blocks: [RepeatedBlock],
  digits: Int,
  k: Int,
  gains: Gains,
) -> Share {
  require 0 <= digits <= max_short_digits, 0 <= k < lanes

  last = blocks.last() else return share
  earlier = with_repeated(share, blocks[..blocks.size - 1], digits, k, gains)
  if last.repeats[k] == 0 { return earlier }
  earlier.plus_repeated(short_path(gains, last.words[k], digits), last.repeats[k])
}

spec fn with_batch(share: Share, batch: Batch, digits: Int, k: Int, gains: Gains) -> Share {
  require 0 <= digits <= max_short_digits, 0 <= k < lanes

  with_repeated(
    with_singles(share, batch.blocks, digits, k, gains),
    batch.repeated,
    digits,
    k,
    gains,
  )
}

spec fn short_path(gains: Gains, word: u32, digits: Int) -> Path {
  require 0 <= digits <= max_short_digits

  path_of(gains, short_history(word, digits))
}

proof fn tables_give_short_path(gains: Gains, steps: Steps, leads: Leads, word: u32, digits: Int) {
  require are_tables_for(gains, steps, leads), 0 <= digits <= max_short_digits

  spec path = short_path(gains, word, digits)

  claim path.steps.size == digits and leads.has(digit_in(word, 0), path.start, path.lead)
  claim every at, step in path.steps { steps.has(digit_in(word, at + 1), step) }

  history = short_history(word, digits)
  first = lead_size(word)
  unfold path_of(gains, history)
  unfold are_tables_for(gains, steps, leads)
  prove history.size % digit_size == first and history.size / digit_size == digits
  digit_has_its_answers(word, 0)
  prove history[..first] == answers_in(digit_in(word, 0), first)
  prove every at in 0..digits {
    history[first + at * digit_size..first + (at + 1) * digit_size]
      == answers_in(digit_in(word, at + 1), digit_size)
  } by {
    digit_has_its_answers(word, at + 1)
  }
}

spec fn digit_in(bits: u32, at: Int) -> Int {
  require 0 <= at < 8

  claim 0 <= result < 16

  Int((u64(bits) >> (digit_size * at)) & 15)
}

proof fn digit_has_its_answers(bits: u32, at: Int) {
  require 0 <= at < 8

  claim every place in 0..4 {
    answer_at(u32(digit_in(bits, at)), place) == answer_at(bits, at * digit_size + place)
  }

  claim lead_size(u32(digit_in(bits, 0))) == lead_size(bits)
}

// What one lane's totals should come to, from each of its histories in turn.
spec fn share_of(sample: Sample, k: Int, gains: Gains) -> Share {
  require 0 <= k < lanes

  with_long(with_batches(sample, batches, k, gains), sample.long, k, gains)
}

spec fn with_batches(sample: Sample, count: Int, k: Int, gains: Gains) -> Share {
  require 0 <= count <= batches, 0 <= k < lanes

  if count == 0 { return Share {} }
  with_batch(
    with_batches(sample, count - 1, k, gains),
    sample.batches[count - 1],
    count - 1,
    k,
    gains,
  )
}

pub simd fn run(sample: Sample, gains: Gains) -> Sums {
  claim any totals: Totals {
    identical(result, totals.sums())
      and every k in 0..lanes { identical(totals.lane(k), share_of(sample, k, gains)) }
  }

  totals_by_lane(sample, gains).sums()
}

inline fn totals_by_lane(sample: Sample, gains: Gains) -> Totals {
  claim every k in 0..lanes { identical(result.lane(k), share_of(sample, k, gains)) }

  steps = Steps(gains, 0.0, [digit_size; 16])
  leads = Leads(gains)
  prove are_tables_for(gains, steps, leads)
  var totals = Totals {}
  run_short<0>(sample, proof_only(gains), steps, leads, edit totals)
  run_short<1>(sample, proof_only(gains), steps, leads, edit totals)
  run_short<2>(sample, proof_only(gains), steps, leads, edit totals)
  run_short<3>(sample, proof_only(gains), steps, leads, edit totals)
  run_short<4>(sample, proof_only(gains), steps, leads, edit totals)
  run_short<5>(sample, proof_only(gains), steps, leads, edit totals)
  run_short<6>(sample, proof_only(gains), steps, leads, edit totals)
  run_short<7>(sample, proof_only(gains), steps, leads, edit totals)
  run_long(sample.long, proof_only(gains), steps, leads, edit totals)
  totals
}

inline fn Totals.sums(self) -> Sums {
  Sums {
    known_first: sum_of(@known_first),
    unknown_after: sum_of(@unknown_after),
    known: sum_of(@known) * digit_size,
    known_right: sum_of(@known_right),
    surprise: @product.ln(),
  }
}

// The number of digits is fixed, so that all that the passes share can stay in registers.
simd fn run_short<digits>(
  sample: Sample,
  gains: ProofOnly<Gains>,
  steps: Steps,
  leads: Leads,
  edit all: Totals,
) {
  proved require digits <= max_short_digits and are_tables_for(gains, steps, leads)
  proved require every k in 0..lanes {
    identical(all.lane(k), with_batches(sample, digits, k, gains))
  }

  claim every k in 0..lanes {
    identical(all.lane(k), with_batches(sample, digits + 1, k, gains))
  }

  batch = sample.batches[digits]
  var totals = all
  for done, block in batch.blocks {
    invariant every k in 0..lanes {
      identical(totals.lane(k), with_singles(all.lane(k), batch.blocks[..done], digits, k, gains))
    }

    add_singles<digits>(block, gains, steps, leads, edit totals)
  }

  spec after_singles = totals
  for done, block in batch.repeated {
    invariant every k in 0..lanes {
      identical(
        totals.lane(k),
        with_repeated(after_singles.lane(k), batch.repeated[..done], digits, k, gains),
      )
    }

    add_repeated<digits>(block, gains, steps, leads, edit totals)
  }

  all = totals
}

inline fn add_singles<digits>(
  block: Block,
  gains: ProofOnly<Gains>,
  steps: Steps,
  leads: Leads,
  edit totals: Totals,
) {
  proved require digits <= max_short_digits and are_tables_for(gains, steps, leads)

  claim every k in 0..lanes {
    identical(totals.lane(k), (old totals).lane(k).plus_single(short_path(gains, block[k], digits)))
  }

  totals.product.multiply(pass_short<digits>(block, [1.0; lanes], gains, steps, leads, edit totals))
}

inline fn add_repeated<digits>(
  block: RepeatedBlock,
  gains: ProofOnly<Gains>,
  steps: Steps,
  leads: Leads,
  edit totals: Totals,
) {
  proved require digits <= max_short_digits and are_tables_for(gains, steps, leads)

  claim every k, students in block.repeats {
    share = (old totals).lane(k)
    identical(
      totals.lane(k),
      if students == 0 {
        share
      } else {
        share.plus_repeated(short_path(gains, block.words[k], digits), students)
      },
    )
  }

  var repeats = [0; lanes], weights = [0.0; lanes]
  for k in 0..lanes { repeats[k] = Int(block.repeats[k]) }
  for k in 0..lanes { weights[k] = F64(repeats[k]) }

  before = totals
  total = pass_short<digits>(block.words, weights, gains, steps, leads, edit totals)
  totals.product.multiply_powers(total, repeats)
  totals.ignore_padding(before, repeats)
}

// Returns 1 + the final odds. An answer multiplies them by under 2^20, so they can't overflow.
inline fn pass_short<digits>(
  block: Block,
  repeats: Row,
  gains: ProofOnly<Gains>,
  steps: Steps,
  leads: Leads,
  edit totals: Totals,
) -> Row {
  proved require digits <= max_short_digits and are_tables_for(gains, steps, leads)

  spec paths = block.map(word => short_path(gains, word, digits))

  claim every k in 0..lanes {
    identical(result[k], short_path(gains, block[k], digits).total())
  }

  claim every k in 0..lanes {
    identical(
      totals.lane(k),
      (old totals).lane(k).plus_sums(short_path(gains, block[k], digits), repeats[k]),
    )
  }

  prove every k in 0..lanes {
    paths[k].steps.size == digits
      and leads.has(digit_in(block[k], 0), paths[k].start, paths[k].lead)
      and every at, step in paths[k].steps { steps.has(digit_in(block[k], at + 1), step) }
  } by {
    tables_give_short_path(gains, steps, leads, block[k], digits)
  }

  var words = [u64(0); lanes], odds = [0.0; lanes]
  for k in 0..lanes { words[k] = u64(block[k]) }
  for k in 0..lanes { odds[k] = look_up(leads.odds, words[k]) }

  var trail = [[0.0; lanes]; digits], digit_at = [[u64(0); lanes]; digits]
  for at in 0..digits {
    invariant every k in 0..lanes { identical(odds[k], paths[k].odds(at)) }
    invariant every done in 0..at {
      every k in 0..lanes {
        identical(trail[done][k], paths[k].odds(done))
          and steps.has(Int(digit_at[done][k] & 15), paths[k].steps[done])
      }
    }

    digit_at[at] = digits_after(words, at + 1)
    trail[at] = odds
    odds = forward(odds, digit_at[at], steps)
  }

  var total = [0.0; lanes], share = [0.0; lanes]
  for k in 0..lanes {
    total[k] = 1.0 + odds[k]
    share[k] = repeats[k] / total[k]
  }

  // The weights are only divided by the total at the end, so that the pass needn't wait for that.
  var own = Backs {
    weight: [1.0; lanes],
    known_first: [0.0; lanes],
    known: [-0.0; lanes],
    known_right: [-0.0; lanes],
  }

  for at in reverse 0..digits {
    invariant every k in 0..lanes { identical(own.lane(k), paths[k].back(at)) }

    own = own.before(trail[at], digit_at[at], steps)
  }

  totals.add(share, own.before_lead(words, leads))
  total
}

// Drops the first digits in each lane.
inline fn digits_after(words: Digits, count: Int) -> Digits {
  require 0 <= count < 8

  claim every k in 0..lanes { result[k] == words[k] >> (digit_size * count) }

  var digits = words
  for k in 0..lanes { digits[k] = words[k] >> (digit_size * count) }
  digits
}

inline fn Totals.add(edit self, share: Row, own: Backs) {
  claim identical(@product, old @product)
  claim every k in 0..lanes {
    identical(@known_first[k], share[k].mul_add(own.known_first[k], (old @known_first)[k]))
      and identical(@unknown_after[k], (old @unknown_after)[k] + share[k])
      and identical(@known[k], share[k].mul_add(own.known[k], (old @known)[k]))
      and identical(@known_right[k], share[k].mul_add(own.known_right[k], (old @known_right)[k]))
  }

  for k in 0..lanes {
    @known_first[k] = share[k].mul_add(own.known_first[k], @known_first[k])
    @unknown_after[k] += share[k]
    @known[k] = share[k].mul_add(own.known[k], @known[k])
    @known_right[k] = share[k].mul_add(own.known_right[k], @known_right[k])
  }
}

// Returns the odds after these digits.
inline fn forward(odds: Row, digits: Digits, steps: Steps) -> Row {
  claim every k in 0..lanes {
    identical(
      result[k],
      odds[k].mul_add(look_up(steps.gain, digits[k]), look_up(steps.lift, digits[k])),
    )
  }

  var after = [0.0; lanes]
  for k in 0..lanes {
    after[k] = odds[k].mul_add(look_up(steps.gain, digits[k]), look_up(steps.lift, digits[k]))
  }

  after
}

// What the backward pass carries: each lane's weight, and its sums for the answers so far.
type Backs { weight: Row, known_first: Row, known: Row, known_right: Row }

spec fn Backs.lane(self, k: Int) -> Back {
  require 0 <= k < lanes

  Back {
    weight: @weight[k],
    known_first: @known_first[k],
    known: @known[k],
    known_right: @known_right[k],
  }
}

// Goes back over these digits, given the odds before them.
inline fn Backs.before(self, odds: Row, digits: Digits, steps: Steps) -> Backs {
  claim identical(result.known_first, @known_first)
  claim every k in 0..lanes {
    every step: Step {
      if steps.has(Int(digits[k] & 15), step) {
        identical(result.lane(k), @lane(k).before(odds[k], step))
      }
    }
  }

  var earlier = self
  for k in 0..lanes {
    gain = look_up(steps.gain, digits[k])
    known = odds[k].mul_add(gain, look_up(steps.known, digits[k]))
    known_right =
      odds[k].mul_add(look_up(steps.gain_right, digits[k]), look_up(steps.known_right, digits[k]))
    earlier.known[k] = @weight[k].mul_add(known, @known[k])
    earlier.known_right[k] = @weight[k].mul_add(known_right, @known_right[k])
    earlier.weight[k] = @weight[k] * gain
  }

  earlier
}

inline fn Backs.before_lead(self, digits: Digits, leads: Leads) -> Backs {
  claim every k in 0..lanes {
    every start: F64 {
      every lead: Step {
        if leads.has(Int(digits[k] & 15), start, lead) {
          identical(result.lane(k), @lane(k).before_lead(start, lead))
        }
      }
    }
  }

  var first = self
  for k in 0..lanes {
    (weight, lead) = (@weight[k], digits[k])
    first.known_first[k] = weight.mul_add(look_up(leads.known_first, lead), @known_first[k])
    first.known[k] = weight.mul_add(look_up(leads.known, lead), @known[k])
    first.known_right[k] = weight.mul_add(look_up(leads.known_right, lead), @known_right[k])
  }

  first
}

// A long history's odds are brought back between `low` and `high` after each stretch, by an exact
// factor of `shift`. An answer multiplies them by 2^-11 to 2^20, so during a stretch they stay
// below 2^961. Those that were scaled down stay above 2^80, where adding a lift changes nothing.
pub const shift_bits = 384
pub const shift = 2.0.powi(shift_bits)
pub const low = 2.0.powi(256)
pub const high = low * shift

// What the forward pass leaves for the backward one, for each stretch.
type Trail {
  odds: [Row; stretch_digits] = [[0.0; lanes]; stretch_digits],  // Before each digit.
  scale: Row = [0.0; lanes],  // What they were multiplied by after the last.
}

spec fn with_long(share: Share, blocks: [LongBlock], k: Int, gains: Gains) -> Share {
  require 0 <= k < lanes

  last = blocks.last() else return share
  earlier = with_long(share, blocks[..blocks.size - 1], k, gains)
  if last.digits[k] == 0 { earlier } else { earlier.plus_long(path_of(gains, last.history(k))) }
}

simd fn run_long(
  blocks: [LongBlock],
  gains: ProofOnly<Gains>,
  steps: Steps,
  leads: Leads,
  edit all: Totals,
) {
  proved require are_tables_for(gains, steps, leads)

  claim every k in 0..lanes {
    identical(all.lane(k), with_long((old all).lane(k), blocks, k, gains))
  }

  var longest: Size = 0
  for block in blocks { longest = max(longest, block.stretches.size) }

  var totals = all, trails = List.filled(longest, Trail {})
  for done, block in blocks {
    invariant every k in 0..lanes {
      identical(totals.lane(k), with_long(all.lane(k), blocks[..done], k, gains))
    }

    spec paths = range_list(0, lanes).map(k => path_of(gains, block.history(k)))
    prove every k in 0..lanes { is_path_of(paths[k], block, k, steps, leads) } by {
      tables_give_long_path(gains, steps, leads, block, k)
    }

    add_long(block, proof_only(paths), steps, leads, edit trails, edit totals)
  }

  all = totals
}

// Whether looking up a lane's lead and digits gives this path.
spec fn is_path_of(path: Path, block: LongBlock, k: Int, steps: Steps, leads: Leads) -> Bool {
  require 0 <= k < lanes

  path.steps.size == block.digits[k]
    and leads.has(digit_in(block.leads[k], 0), path.start, path.lead)
    and every at, step in path.steps {
      steps.has(digit_in(block.stretches[at / stretch_digits][k], at % stretch_digits), step)
    }
}

spec fn are_paths_of(paths: [Path], block: LongBlock, steps: Steps, leads: Leads) -> Bool {
  paths.size == lanes and every k, path in paths { is_path_of(path, block, k, steps, leads) }
}

proof fn tables_give_long_path(gains: Gains, steps: Steps, leads: Leads, block: LongBlock, k: Int) {
  require are_tables_for(gains, steps, leads), 0 <= k < lanes

  claim is_path_of(path_of(gains, block.history(k)), block, k, steps, leads)

  history = block.history(k)
  first = lead_size(block.leads[k])
  unfold path_of(gains, history)
  unfold are_tables_for(gains, steps, leads)
  prove history.size % digit_size == first and history.size / digit_size == block.digits[k]
  digit_has_its_answers(block.leads[k], 0)
  prove history[..first] == answers_in(digit_in(block.leads[k], 0), first)
  prove every at in 0..block.digits[k] {
    history[first + at * digit_size..first + (at + 1) * digit_size] == answers_in(
      digit_in(block.stretches[at / stretch_digits][k], at % stretch_digits),
      digit_size,
    )
  } by {
    digit_has_its_answers(block.stretches[at / stretch_digits][k], at % stretch_digits)
  }
}

inline fn add_long(
  block: LongBlock,
  paths: ProofOnly<List<Path>>,
  steps: Steps,
  leads: Leads,
  edit trails: [Trail],
  edit totals: Totals,
) {
  proved require are_paths_of(paths, block, steps, leads)

  claim every k, path in paths {
    share = (old totals).lane(k)
    identical(totals.lane(k), if block.digits[k] == 0 { share } else { share.plus_long(path) })
  }

  var lead = [u64(0); lanes], fronts = Fronts { odds: [0.0; lanes], shifts: [0.0; lanes] }
  for k in 0..lanes { lead[k] = u64(block.leads[k]) }
  for k in 0..lanes { fronts.odds[k] = look_up(leads.odds, lead[k]) }

  for number in 0..block.stretches.size {
    invariant fronts.are_after(number, paths)
    invariant number <= trails.size and every done in 0..number { trails[done].is_of(done, paths) }

    fronts.cross(block, number, paths, steps, proof_only(leads), edit trails[number])
  }

  before = totals
  var total = [0.0; lanes]
  var backs = Backs {
    weight: [0.0; lanes],
    known_first: totals.known_first,
    known: totals.known,
    known_right: totals.known_right,
  }

  for k in 0..lanes {
    total[k] = 1.0 + fronts.odds[k]
    backs.weight[k] = 1.0 / total[k]
    totals.unknown_after[k] += backs.weight[k]
    totals.product.exponent[k] += fronts.shifts[k] * shift_bits
  }

  totals.product.multiply(total)
  spec last = backs
  for number in reverse 0..block.stretches.size {
    invariant backs.are_before(number, last, paths)

    backs.cross(block, number, paths, proof_only(last), steps, proof_only(leads), trails[number])
  }

  first = backs.before_lead(lead, leads)
  (totals.known_first, totals.known, totals.known_right) =
    (first.known_first, first.known, first.known_right)
  totals.ignore_padding(before, block.digits)
}

// What the forward pass carries: each lane's odds, and how often they've been divided by `shift`.
type Fronts { odds: Row, shifts: Row }

spec fn Fronts.lane(self, k: Int) -> Scaled {
  require 0 <= k < lanes

  Scaled { odds: @odds[k], shifts: @shifts[k] }
}

// Whether each lane has taken all of its steps in this many stretches.
spec fn Fronts.are_after(self, stretches: Int, paths: [Path]) -> Bool {
  0 <= stretches and paths.size == lanes and every k, path in paths {
    identical(@lane(k), path.scaled(path.steps_in(stretches * stretch_digits)))
  }
}

spec fn Trail.is_of(self, number: Int, paths: [Path]) -> Bool {
  first = number * stretch_digits
  0 <= number and paths.size == lanes and every k, path in paths {
    first >= path.steps.size
      or (identical(@scale[k], path.unscaled(path.steps_in(first + stretch_digits)).scale())
        and every at in 0..stretch_digits {
          first + at >= path.steps.size or identical(@odds[at][k], path.scaled(first + at).odds)
        })
  }
}

// Goes forward over one stretch.
inline fn Fronts.cross(
  edit self,
  block: LongBlock,
  number: Size,
  paths: ProofOnly<List<Path>>,
  steps: Steps,
  leads: ProofOnly<Leads>,
  edit trail: Trail,
) {
  proved require are_paths_of(paths, block, steps, leads) and @are_after(number, paths)

  claim @are_after(number + 1, paths) and trail.is_of(number, paths)

  first = number * stretch_digits
  for at in 0..stretch_digits {
    invariant every k, path in paths {
      identical(
        @lane(k),
        if at == 0 or first >= path.steps.size {
          (old self).lane(k)
        } else {
          path.unscaled(path.steps_in(first + at))
        },
      )
    }

    invariant every k, path in paths {
      every done in 0..at {
        first + done >= path.steps.size
          or identical(trail.odds[done][k], path.scaled(first + done).odds)
      }
    }

    trail.odds[at] = @odds
    digits = digits_at(block.stretches[number], at)
    prove every k, path in paths {
      first + at >= path.steps.size or steps.has(Int(digits[k] & 15), path.steps[first + at])
    }

    @odds = if_within(block, first + at, forward(@odds, digits, steps), @odds)
  }

  trail.scale = @rescale(block, first)
}

// Brings the odds back between `low` and `high`, and returns what they were multiplied by.
inline fn Fronts.rescale(edit self, block: LongBlock, first: Int) -> Row {
  claim every k in 0..lanes {
    before = (old self).lane(k)
    identical(result[k], before.scale())
      and identical(@lane(k), if first < block.digits[k] { before.rescaled() } else { before })
  }

  var scale = [1.0; lanes], scaled = copy self
  for k in 0..lanes {
    is_high = @odds[k] >= high
    is_low = (@odds[k] < low) & (@shifts[k] > 0.0)
    scale[k] = if is_high { 1.0 / shift } else if is_low { shift } else { 1.0 }
    scaled.shifts[k] += if is_high { 1.0 } else if is_low { -1.0 } else { 0.0 }
    scaled.odds[k] *= scale[k]
  }

  @odds = if_within(block, first, scaled.odds, @odds)
  @shifts = if_within(block, first, scaled.shifts, @shifts)
  scale
}

// Whether each lane has gone back over all of its steps but those in this many stretches.
spec fn Backs.are_before(self, stretches: Int, last: Backs, paths: [Path]) -> Bool {
  0 <= stretches and paths.size == lanes and every k, path in paths {
    identical(@lane(k), path.long_back(last.lane(k), path.steps_in(stretches * stretch_digits)))
  }
}

// Goes back over one stretch.
inline fn Backs.cross(
  edit self,
  block: LongBlock,
  number: Size,
  paths: ProofOnly<List<Path>>,
  last: ProofOnly<Backs>,
  steps: Steps,
  leads: ProofOnly<Leads>,
  trail: Trail,
) {
  proved require are_paths_of(paths, block, steps, leads) and trail.is_of(number, paths)
  proved require @are_before(number + 1, last, paths)

  claim @are_before(number, last, paths)

  first = number * stretch_digits
  var weight = copy @weight
  for k in 0..lanes { weight[k] *= trail.scale[k] }
  @weight = if_within(block, first, weight, @weight)

  for at in reverse 0..stretch_digits {
    invariant every k, path in paths {
      left = path.steps_in(first + at)
      back = path.long_back(last.lane(k), left)
      identical(
        @lane(k),
        if at == 0 or first >= path.steps.size { back } else { path.unwound(back, left) },
      )
    }

    digits = digits_at(block.stretches[number], at)
    prove every k, path in paths {
      first + at >= path.steps.size or steps.has(Int(digits[k] & 15), path.steps[first + at])
    }

    earlier = @before(trail.odds[at], digits, steps)
    @weight = if_within(block, first + at, earlier.weight, @weight)
    @known = if_within(block, first + at, earlier.known, @known)
    @known_right = if_within(block, first + at, earlier.known_right, @known_right)
  }
}

// Chooses `row` in the lanes that have a digit at this place, and `otherwise` where that's padding.
inline fn if_within(block: LongBlock, place: Int, row: Row, otherwise: Row) -> Row {
  claim every k in 0..lanes {
    identical(result[k], if place < block.digits[k] { row[k] } else { otherwise[k] })
  }

  var chosen = row
  for k in 0..lanes {
    chosen[k] = if place < block.digits[k] { row[k] } else { otherwise[k] }
  }

  chosen
}

inline fn digits_at(stretch: [u16; lanes], at: Int) -> Digits {
  require 0 <= at < stretch_digits

  claim every k in 0..lanes { result[k] & 15 == digit_in(stretch[k], at) }

  var digits = [u64(0); lanes]
  for k in 0..lanes { digits[k] = u64(stretch[k]) }
  digits_after(digits, at)
}

// A running product in each lane, as scaled * 2^exponent. It saves a logarithm for each history.
type Product { scaled: Row = [1.0; lanes], exponent: Row = [0.0; lanes] }

spec fn Product.lane(self, k: Int) -> Running {
  require 0 <= k < lanes

  Running { scaled: @scaled[k], exponent: @exponent[k] }
}

// Each factor is from 1 to `high`, so this keeps the scaled product from 2^-350 to 2^350.
inline fn Product.multiply(edit self, factors: Row) {
  claim every k in 0..lanes { identical(@lane(k), (old self).lane(k).times(factors[k])) }

  for k in 0..lanes {
    scaled = @scaled[k] * factors[k]
    is_high = scaled > product_top
    @scaled[k] = if is_high { scaled * product_shift } else { scaled }
    @exponent[k] = if is_high { @exponent[k] + 700.0 } else { @exponent[k] }
  }
}

pub const product_top = 2.0.powi(350)
pub const product_shift = 2.0.powi(-700)

// Each count is below 2^repeat_bits, so a mantissa to that power is still a small enough factor.
inline fn Product.multiply_powers(edit self, factors: Row, counts: [Int; lanes]) {
  proved require every count in counts { 0 <= count < 1 << repeat_bits }

  claim every k in 0..lanes {
    identical(@lane(k), (old self).lane(k).times_power(factors[k], u8(counts[k])))
  }

  var base = Product.of(factors), power = [1.0; lanes]
  for bit in 0..repeat_bits {
    invariant every k in 0..lanes {
      identical(base.scaled[k], one_lane.squared(mantissa_of(factors[k]), bit))
        and identical(base.exponent[k], exponent_of(factors[k]))
        and identical(power[k], one_lane.power(mantissa_of(factors[k]), counts[k], bit))
    }

    for k in 0..lanes {
      power[k] = if counts[k] & (1 << bit) != 0 { power[k] * base.scaled[k] } else { power[k] }
      base.scaled[k] *= base.scaled[k]
    }
  }

  @multiply(power)
  for k in 0..lanes {
    @exponent[k] = base.exponent[k].mul_add(F64(counts[k]), @exponent[k])
  }
}

const fraction_bits = 52
const fraction_mask: u64 = (1 << fraction_bits) - 1
const exponent_bias = 1023

// Splits positive numbers into exponents, and mantissas from 1 to 2.
inline fn Product.of(row: Row) -> Product {
  claim every k in 0..lanes {
    identical(result.lane(k), Running {
      scaled: mantissa_of(row[k]),
      exponent: exponent_of(row[k]),
    })
  }

  var split = Product {}
  for k in 0..lanes {
    (split.scaled[k], split.exponent[k]) = (mantissa_of(row[k]), exponent_of(row[k]))
  }

  split
}

pub inline fn mantissa_of(x: F64) -> F64 { F64.from_bits((x.bits() & fraction_mask) | 1.0.bits()) }

pub inline fn exponent_of(x: F64) -> F64 { F64(Int(x.bits() >> fraction_bits) - exponent_bias) }

// The logarithm of all the lanes' products together.
inline fn Product.ln(self) -> F64 {
  split = Product.of(@scaled)
  var mantissa = 1.0
  for k in 0..lanes { mantissa *= split.scaled[k] }
  mantissa.ln() + (sum_of(@exponent) + sum_of(split.exponent)) * 2.0.ln()
}

inline fn sum_of(row: Row) -> F64 {
  var sum = 0.0
  for value in row { sum += value }
  sum
}
