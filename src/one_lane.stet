// What the passes do in one lane, said of plain lists of answers. Only proofs use this.
//
// There's no padding here, and no other lane. Each answer is in one step of its history's path, and
// each pass takes each step once: the forward one in order, and the backward one in reverse.

import ./encoding { digit_size, stretch_digits }
import ./model { Answer, Gains }
import ./passes { high, low, product_shift, product_shift_bits, product_top, shift, shift_bits }

// What a few answers do together. See `Steps` in tables.stet.
pub data Step { gain: F64, odds: F64, known: F64, known_right: F64, rights: F64 }

pub spec fn step_of(gains: Gains, start: F64, answers: [Answer]) -> Step {
  last = answers.last()
    else return Step { gain: 1.0, odds: start, known: 0.0, known_right: 0.0, rights: 0.0 }
  step_of(gains, start, answers[..answers.size - 1]).after(gains, last)
}

pub spec fn Step.after(self, gains: Gains, answer: Answer) -> Step {
  factor = if answer is :right { gains.right } else { gains.wrong }
  Step {
    gain: @gain * factor,
    odds: @odds * factor + gains.lift,
    known: (@known + @odds / digit_size) * factor,
    known_right: (if answer is :right { @known_right + @odds } else { @known_right }) * factor,
    rights: if answer is :right { @rights + 1.0 } else { @rights },
  }
}

// A history as a step for its lead, and then one for each digit.
pub spec data Path { start: F64, lead: Step, steps: List<Step> }

pub spec fn path_of(gains: Gains, history: [Answer]) -> Path {
  opaque

  claim result.steps.size == history.size / digit_size

  first = history.size % digit_size
  Path {
    start: gains.start,
    lead: step_of(gains, gains.start, history[..first]),
    steps: range_list(0, history.size / digit_size).map(at => {
      step_of(gains, 0.0, history[first + at * digit_size..first + (at + 1) * digit_size])
    }),
  }
}

// The forward pass over a short history: the odds after this many steps.
pub spec fn Path.odds(self, steps: Int) -> F64 {
  require 0 <= steps <= @steps.size

  if steps == 0 { return @lead.odds }
  @odds(steps - 1).mul_add(@steps[steps - 1].gain, @steps[steps - 1].odds)
}

// What the backward pass carries.
pub data Back { hindsight: F64, known_first: F64, known: F64, known_right: F64 }

pub spec fn Back.before(self, odds: F64, step: Step) -> Back {
  Back {
    hindsight: @hindsight * step.gain,
    known_first: @known_first,
    known: @hindsight.mul_add(odds.mul_add(step.gain, step.known), @known),
    known_right: @hindsight.mul_add(
      odds.mul_add(step.rights * step.gain, step.known_right),
      @known_right,
    ),
  }
}

pub spec fn Back.before_lead(self, start: F64, lead: Step) -> Back {
  Back {
    hindsight: @hindsight,
    known_first: @hindsight.mul_add(lead.gain * start, @known_first),
    known: @hindsight.mul_add(lead.known, @known),
    known_right: @hindsight.mul_add(lead.known_right, @known_right),
  }
}

// The backward pass over a short history, when it has this many steps left.
pub spec fn Path.back(self, left: Int) -> Back {
  require 0 <= left <= @steps.size
  decreases @steps.size - left

  if left == @steps.size {
    return Back { hindsight: 1.0, known_first: 0.0, known: -0.0, known_right: -0.0 }
  }

  @back(left + 1).before(@odds(left), @steps[left])
}

// A long history's odds, which have been divided by `shift` this many times.
pub data Scaled { odds: F64, shifts: F64 }

pub spec fn Scaled.scale(self) -> F64 {
  if @odds >= high { 1.0 / shift } else if @odds < low and @shifts > 0.0 { shift } else { 1.0 }
}

pub spec fn Scaled.rescaled(self) -> Scaled {
  change = if @odds >= high { 1.0 } else if @odds < low and @shifts > 0.0 { -1.0 } else { 0.0 }
  Scaled { odds: @odds * @scale(), shifts: @shifts + change }
}

// How many steps it has among a lane's first places.
pub spec fn Path.steps_in(self, places: Int) -> Int { min(places, @steps.size) }

pub spec fn Path.ends_stretch(self, steps: Int) -> Bool {
  steps > 0 and (steps % stretch_digits == 0 or steps == @steps.size)
}

// The forward pass over a long history: the odds after this many steps, before any rescaling there.
pub spec fn Path.unscaled(self, steps: Int) -> Scaled {
  require 0 <= steps <= @steps.size

  if steps == 0 { return Scaled { odds: @lead.odds, shifts: 0.0 } }
  earlier = @unscaled(steps - 1)
  before = if @ends_stretch(steps - 1) { earlier.rescaled() } else { earlier }
  Scaled {
    odds: before.odds.mul_add(@steps[steps - 1].gain, @steps[steps - 1].odds),
    shifts: before.shifts,
  }
}

// The same, after it.
pub spec fn Path.scaled(self, steps: Int) -> Scaled {
  require 0 <= steps <= @steps.size

  if @ends_stretch(steps) { @unscaled(steps).rescaled() } else { @unscaled(steps) }
}

// The backward pass over a long history, when it has this many steps left.
pub spec fn Path.long_back(self, last: Back, left: Int) -> Back {
  require 0 <= left <= @steps.size
  decreases @steps.size - left

  if left == @steps.size { return last }
  @unwound(@long_back(last, left + 1), left + 1).before(@scaled(left).odds, @steps[left])
}

// Takes back any rescaling that followed this many steps.
pub spec fn Path.unwound(self, back: Back, steps: Int) -> Back {
  require 0 <= steps <= @steps.size

  if @ends_stretch(steps) {
    Back { ..back, hindsight: back.hindsight * @unscaled(steps).scale() }
  } else {
    back
  }
}

// A running product, as scaled * 2^exponent.
pub data Running { scaled: F64 = 1.0, exponent: F64 = 0.0 }

pub spec fn Running.times(self, factor: F64) -> Running {
  scaled = @scaled * factor
  if scaled > product_top {
    Running { scaled: scaled * product_shift, exponent: @exponent + product_shift_bits }
  } else {
    Running { scaled, exponent: @exponent }
  }
}

pub spec fn Running.times_power(self, factor: F64, exponent: F64, weight: F64) -> Running {
  Running { ..self, exponent: weight.mul_add(passes.log2_of(factor) + exponent, @exponent) }
}

pub spec fn Running.times_long(self, factor: F64, exponent: F64, weight: F64) -> Running {
  if weight != 1.0 { return @times_power(factor, exponent, weight) }
  Running { ..self, exponent: @exponent + exponent }.times(factor)
}

// One lane's totals.
pub data Share {
  known_first: F64 = 0.0,
  unknown_after: F64 = 0.0,
  known: F64 = 0.0,
  known_right: F64 = 0.0,
  product: Running = Running {},
}

// Adds a short history to every total but the product.
pub spec fn Share.plus_sums(self, path: Path, weight: F64) -> Share {
  share = weight / path.total()
  own = path.back(0).before_lead(path.start, path.lead)
  Share {
    known_first: share.mul_add(own.known_first, @known_first),
    unknown_after: @unknown_after + share,
    known: share.mul_add(own.known, @known),
    known_right: share.mul_add(own.known_right, @known_right),
    product: @product,
  }
}

pub spec fn Path.total(self) -> F64 { 1.0 + @odds(@steps.size) }

pub spec fn Share.plus_single(self, path: Path) -> Share {
  opaque

  Share { ..@plus_sums(path, 1.0), product: @product.times(path.total()) }
}

pub spec fn Share.plus_repeated(self, path: Path, weight: F64) -> Share {
  opaque

  Share { ..@plus_sums(path, weight), product: @product.times_power(path.total(), 0.0, weight) }
}

pub spec fn Share.plus_long(self, path: Path, weight: F64) -> Share {
  opaque

  end = path.scaled(path.steps.size)
  total = 1.0 + end.odds
  last = Back {
    hindsight: weight / total,
    known_first: @known_first,
    known: @known,
    known_right: @known_right,
  }

  first = path.long_back(last, 0).before_lead(path.start, path.lead)
  Share {
    known_first: first.known_first,
    unknown_after: @unknown_after + last.hindsight,
    known: first.known,
    known_right: first.known_right,
    product: @product.times_long(total, end.shifts * shift_bits, weight),
  }
}
