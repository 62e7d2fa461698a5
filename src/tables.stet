// Tables of what each digit and each lead does, at one set of rates.

part of passes

type Table = [F64; 16]

inline fn look_up(table: Table, digits: u64) -> F64 { table[Int(digits & 15)] }

// What each digit does. It takes odds of x to x * gain + lift. With a hindsight of h after it, the
// chances of knowing at its answers add up to h * (x * gain + known) * digit_size, and at its right
// ones to h * (x * gain_right + known_right).
type Steps { gain: Table, lift: Table, known: Table, gain_right: Table, known_right: Table }

// The same for each lead. The odds before it are always the starting ones, so they're included.
type Leads { odds: Table, known_first: Table, known: Table, known_right: Table }

// The first answers in a digit.
spec fn answers_in(digit: Int, count: Int) -> [Answer] {
  require 0 <= digit < 16, 0 <= count <= digit_size

  range_list(0, count).map(at => answer_at(u32(digit), at))
}

spec fn Steps.has(self, digit: Int, step: Step) -> Bool {
  require 0 <= digit < 16

  identical(@gain[digit], step.gain)
    and identical(@lift[digit], step.odds)
    and identical(@known[digit], step.known)
    and identical(@gain_right[digit], step.rights * step.gain)
    and identical(@known_right[digit], step.known_right)
}

spec fn Leads.has(self, digit: Int, start: F64, lead: Step) -> Bool {
  require 0 <= digit < 16

  identical(@odds[digit], lead.odds)
    and identical(@known_first[digit], lead.gain * start)
    and identical(@known[digit], lead.known)
    and identical(@known_right[digit], lead.known_right)
}

// Whether each digit's entries take account of each of its answers once, in order.
spec fn are_tables_for(gains: Gains, steps: Steps, leads: Leads) -> Bool {
  opaque

  every digit in 0..16 {
    steps.has(digit, step_of(gains, 0.0, answers_in(digit, digit_size)))
      and leads.has(
        digit,
        gains.start,
        step_of(gains, gains.start, answers_in(digit, lead_size(u32(digit)))),
      )
  }
}

// Follows each digit through its first `sizes[digit]` answers, from odds of `start`.
inline fn Steps.new(gains: Gains, start: F64, sizes: [Int; 16]) -> Steps {
  proved require every size in sizes { 0 <= size <= digit_size }

  claim every digit, size in sizes {
    result.has(digit, step_of(gains, start, answers_in(digit, size)))
  }

  var steps = Steps {
    gain: [1.0; 16],
    lift: [start; 16],
    known: [0.0; 16],
    gain_right: [0.0; 16],
    known_right: [0.0; 16],
  }

  for at in 0..digit_size {
    invariant every digit, size in sizes {
      identical(steps.so_far(digit), step_of(gains, start, answers_in(digit, min(at, size))))
    }

    steps.add_answer(gains, at, sizes)
  }

  for digit in 0..16 { steps.gain_right[digit] *= steps.gain[digit] }
  steps
}

// Until the tables are finished, `gain_right` only counts right answers.
spec fn Steps.so_far(self, digit: Int) -> Step {
  require 0 <= digit < 16

  Step {
    gain: @gain[digit],
    odds: @lift[digit],
    known: @known[digit],
    known_right: @known_right[digit],
    rights: @gain_right[digit],
  }
}

inline fn Steps.add_answer(edit self, gains: Gains, at: Int, sizes: [Int; 16]) {
  require 0 <= at < digit_size

  claim every digit, size in sizes {
    before = (old self).so_far(digit)
    identical(
      @so_far(digit),
      if at < size { before.after(gains, answer_at(u32(digit), at)) } else { before },
    )
  }

  for digit in 0..16 {
    is_used = at < sizes[digit]
    is_right = is_used & ((digit >> at) & 1 == 1)
    factor = if is_right { gains.right } else { gains.wrong }
    (gain, odds, rights) = (@gain[digit], @lift[digit], @gain_right[digit])
    (known, known_right) = (@known[digit], @known_right[digit])
    with_right = if is_right { known_right + odds } else { known_right }
    @gain[digit] = if is_used { gain * factor } else { gain }
    @lift[digit] = if is_used { odds * factor + gains.lift } else { odds }
    @known[digit] = if is_used { (known + odds / digit_size) * factor } else { known }
    @gain_right[digit] = if is_right { rights + 1.0 } else { rights }
    @known_right[digit] = if is_used { with_right * factor } else { known_right }
  }
}

const lead_sizes = [0, 0, 1, 1, 2, 2, 2, 2, 3, 3, 3, 3, 3, 3, 3, 3]

inline fn Leads.new(gains: Gains) -> Leads {
  claim every digit in 0..16 {
    result.has(
      digit,
      gains.start,
      step_of(gains, gains.start, answers_in(digit, lead_size(u32(digit)))),
    )
  }

  steps = Steps(gains, gains.start, lead_sizes)
  var known_first = steps.gain
  for digit in 0..16 { known_first[digit] *= gains.start }
  Leads { odds: steps.lift, known_first, known: steps.known, known_right: steps.known_right }
}

spec fn digit_in(bits: u32, at: Int) -> Int {
  require 0 <= at < 8

  claim 0 <= result < 16

  Int((u64(bits) >> (digit_size * at)) & 15)
}

proof fn digit_has_its_answers(bits: u32, at: Int) {
  require 0 <= at < 8

  claim every place in 0..4 {
    answer_at(u32(digit_in(bits, at)), place) == answer_at(bits, at * digit_size + place)
  }

  claim lead_size(u32(digit_in(bits, 0))) == lead_size(bits)
}
