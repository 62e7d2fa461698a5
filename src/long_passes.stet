// The passes over long histories, which end at different places in their block.

part of passes

// A long history's odds are brought back between `low` and `high` after each stretch, by an exact
// factor of `shift`. An answer multiplies them by 2^-11 to 2^20, so during a stretch they stay
// below 2^961. Those that were scaled down stay above 2^80, where adding a lift changes nothing.
pub const shift_bits = 384
pub const shift = 2.0.powi(shift_bits)
pub const low = 2.0.powi(256)
pub const high = low * shift

// What the forward pass leaves for the backward one, for each stretch.
type Trail {
  odds: [Row; stretch_digits] = [[0.0; lanes]; stretch_digits],  // Before each digit.
  scale: Row = [0.0; lanes],  // What they were multiplied by after the last.
}

spec fn with_long(share: Share, blocks: [LongBlock], k: Int, gains: Gains, limit: Limit) -> Share {
  require 0 <= k < lanes

  last = blocks.last() else return share
  earlier = with_long(share, blocks[..blocks.size - 1], k, gains, limit)
  if last.digits[k] == 0 { return earlier }
  earlier.plus_long(path_of(gains, last.history(k)), weight_of(1, last.history(k).size, limit))
}

simd fn run_long(
  blocks: [LongBlock],
  gains: ProofOnly<Gains>,
  limit: Limit,
  steps: Steps,
  leads: Leads,
  edit all: Totals,
) {
  proved require are_tables_for(gains, steps, leads)

  claim every k in 0..lanes {
    identical(all.lane(k), with_long((old all).lane(k), blocks, k, gains, limit))
  }

  var longest: Size = 0
  for block in blocks { longest = max(longest, block.stretches.size) }

  var totals = all, trails = List.filled(longest, Trail {})
  for done, block in blocks {
    invariant every k in 0..lanes {
      identical(totals.lane(k), with_long(all.lane(k), blocks[..done], k, gains, limit))
    }

    spec paths = range_list(0, lanes).map(k => path_of(gains, block.history(k)))
    prove every k in 0..lanes { is_path_of(paths[k], block, k, steps, leads) } by {
      tables_give_long_path(gains, steps, leads, block, k)
    }

    add_long(block, proof_only(paths), limit, steps, leads, edit trails, edit totals)
  }

  all = totals
}

// Whether looking up a lane's lead and digits gives this path.
spec fn is_path_of(path: Path, block: LongBlock, k: Int, steps: Steps, leads: Leads) -> Bool {
  require 0 <= k < lanes

  path.steps.size == block.digits[k]
    and leads.has(digit_in(block.leads[k], 0), path.start, path.lead)
    and every at, step in path.steps {
      steps.has(digit_in(block.stretches[at / stretch_digits][k], at % stretch_digits), step)
    }
}

spec fn are_paths_of(paths: [Path], block: LongBlock, steps: Steps, leads: Leads) -> Bool {
  paths.size == lanes and every k, path in paths { is_path_of(path, block, k, steps, leads) }
}

proof fn tables_give_long_path(gains: Gains, steps: Steps, leads: Leads, block: LongBlock, k: Int) {
  require are_tables_for(gains, steps, leads), 0 <= k < lanes

  claim is_path_of(path_of(gains, block.history(k)), block, k, steps, leads)

  history = block.history(k)
  first = lead_size(block.leads[k])
  prove history.size % digit_size == first and history.size / digit_size == block.digits[k]
  digit_has_its_answers(block.leads[k], 0)
  prove history[..first] == answers_in(digit_in(block.leads[k], 0), first)
  prove every at in 0..block.digits[k] {
    history[first + at * digit_size..first + (at + 1) * digit_size] == answers_in(
      digit_in(block.stretches[at / stretch_digits][k], at % stretch_digits),
      digit_size,
    )
  }
}

inline fn add_long(
  block: LongBlock,
  paths: ProofOnly<List<Path>>,
  limit: Limit,
  steps: Steps,
  leads: Leads,
  edit trails: [Trail],
  edit totals: Totals,
) {
  proved require are_paths_of(paths, block, steps, leads)

  claim every k, path in paths {
    share = (old totals).lane(k)
    weight = weight_of(1, block.history(k).size, limit)
    identical(
      totals.lane(k),
      if block.digits[k] == 0 { share } else { share.plus_long(path, weight) },
    )
  }

  var lead = [u64(0); lanes], fronts = Fronts { odds: [0.0; lanes], shifts: [0.0; lanes] }
  for k in 0..lanes { lead[k] = u64(block.leads[k]) }
  for k in 0..lanes { fronts.odds[k] = look_up(leads.odds, lead[k]) }

  // In a large class, few blocks need these divisions.
  var weights = [1.0; lanes]
  if may_exceed(block.stretches.size * stretch_digits, limit) {
    for k in 0..lanes {
      weights[k] = weight_of(1, size_of(lead[k], block.digits[k]), limit)
    }
  }

  for number in 0..block.stretches.size {
    invariant fronts.are_after(number, paths)
    invariant number <= trails.size and every done in 0..number { trails[done].is_of(done, paths) }

    fronts.cross(block, number, paths, steps, proof_only(leads), edit trails[number])
  }

  before = totals
  var total = [0.0; lanes], exponents = [0.0; lanes]
  var backs = Backs {
    hindsight: [0.0; lanes],
    known_first: totals.known_first,
    known: totals.known,
    known_right: totals.known_right,
  }

  // Starting the hindsight from the history's weight multiplies all of its sums by that weight.
  for k in 0..lanes {
    total[k] = 1.0 + fronts.odds[k]
    backs.hindsight[k] = weights[k] / total[k]
    totals.unknown_after[k] += backs.hindsight[k]
    exponents[k] = fronts.shifts[k] * shift_bits
  }

  spec last = backs
  for number in reverse 0..block.stretches.size {
    invariant backs.are_before(number, last, paths)

    backs.cross(block, number, paths, proof_only(last), steps, proof_only(leads), trails[number])
  }

  first = backs.before_lead(lead, leads)
  (totals.known_first, totals.known, totals.known_right) =
    (first.known_first, first.known, first.known_right)

  // Any logarithm comes last, so that the next block can begin while it's worked out.
  totals.product.multiply_long(total, exponents, weights)
  totals.ignore_padding(before, block.digits)
}

// What the forward pass carries: each lane's odds, and how often they've been divided by `shift`.
type Fronts { odds: Row, shifts: Row }

spec fn Fronts.lane(self, k: Int) -> Scaled {
  require 0 <= k < lanes

  Scaled { odds: @odds[k], shifts: @shifts[k] }
}

// Whether each lane has taken all of its steps in this many stretches.
spec fn Fronts.are_after(self, stretches: Int, paths: [Path]) -> Bool {
  0 <= stretches and paths.size == lanes and every k, path in paths {
    identical(@lane(k), path.scaled(path.steps_in(stretches * stretch_digits)))
  }
}

spec fn Trail.is_of(self, number: Int, paths: [Path]) -> Bool {
  first = number * stretch_digits
  0 <= number and paths.size == lanes and every k, path in paths {
    first >= path.steps.size
      or (identical(@scale[k], path.unscaled(path.steps_in(first + stretch_digits)).scale())
        and every at in 0..stretch_digits {
          first + at >= path.steps.size or identical(@odds[at][k], path.scaled(first + at).odds)
        })
  }
}

// Goes forward over one stretch.
inline fn Fronts.cross(
  edit self,
  block: LongBlock,
  number: Size,
  paths: ProofOnly<List<Path>>,
  steps: Steps,
  leads: ProofOnly<Leads>,
  edit trail: Trail,
) {
  proved require are_paths_of(paths, block, steps, leads) and @are_after(number, paths)

  claim @are_after(number + 1, paths) and trail.is_of(number, paths)

  first = number * stretch_digits
  for at in 0..stretch_digits {
    invariant every k, path in paths {
      identical(
        @lane(k),
        if at == 0 or first >= path.steps.size {
          (old self).lane(k)
        } else {
          path.unscaled(path.steps_in(first + at))
        },
      )
    }

    invariant every k, path in paths {
      every done in 0..at {
        first + done >= path.steps.size
          or identical(trail.odds[done][k], path.scaled(first + done).odds)
      }
    }

    trail.odds[at] = @odds
    digits = digits_at(block.stretches[number], at)

    @odds = if_within(block, first + at, forward(@odds, digits, steps), @odds)
  }

  trail.scale = @rescale(block, first)
}

// Brings the odds back between `low` and `high`, and returns what they were multiplied by.
inline fn Fronts.rescale(edit self, block: LongBlock, first: Int) -> Row {
  claim every k in 0..lanes {
    before = (old self).lane(k)
    identical(result[k], before.scale())
      and identical(@lane(k), if first < block.digits[k] { before.rescaled() } else { before })
  }

  var scale = [1.0; lanes], scaled = copy self
  for k in 0..lanes {
    is_high = @odds[k] >= high
    is_low = (@odds[k] < low) & (@shifts[k] > 0.0)
    scale[k] = if is_high { 1.0 / shift } else if is_low { shift } else { 1.0 }
    scaled.shifts[k] += if is_high { 1.0 } else if is_low { -1.0 } else { 0.0 }
    scaled.odds[k] *= scale[k]
  }

  @odds = if_within(block, first, scaled.odds, @odds)
  @shifts = if_within(block, first, scaled.shifts, @shifts)
  scale
}

// Whether each lane has gone back over all of its steps but those in this many stretches.
spec fn Backs.are_before(self, stretches: Int, last: Backs, paths: [Path]) -> Bool {
  0 <= stretches and paths.size == lanes and every k, path in paths {
    identical(@lane(k), path.long_back(last.lane(k), path.steps_in(stretches * stretch_digits)))
  }
}

// Goes back over one stretch.
inline fn Backs.cross(
  edit self,
  block: LongBlock,
  number: Size,
  paths: ProofOnly<List<Path>>,
  last: ProofOnly<Backs>,
  steps: Steps,
  leads: ProofOnly<Leads>,
  trail: Trail,
) {
  proved require are_paths_of(paths, block, steps, leads) and trail.is_of(number, paths)
  proved require @are_before(number + 1, last, paths)

  claim @are_before(number, last, paths)

  first = number * stretch_digits
  var hindsight = copy @hindsight
  for k in 0..lanes { hindsight[k] *= trail.scale[k] }
  @hindsight = if_within(block, first, hindsight, @hindsight)

  for at in reverse 0..stretch_digits {
    invariant every k, path in paths {
      left = path.steps_in(first + at)
      back = path.long_back(last.lane(k), left)
      identical(
        @lane(k),
        if at == 0 or first >= path.steps.size { back } else { path.unwound(back, left) },
      )
    }

    digits = digits_at(block.stretches[number], at)

    earlier = @before(trail.odds[at], digits, steps)
    @hindsight = if_within(block, first + at, earlier.hindsight, @hindsight)
    @known = if_within(block, first + at, earlier.known, @known)
    @known_right = if_within(block, first + at, earlier.known_right, @known_right)
  }
}

// Chooses `row` in the lanes that have a digit at this place, and `otherwise` where that's padding.
inline fn if_within(block: LongBlock, place: Int, row: Row, otherwise: Row) -> Row {
  claim every k in 0..lanes {
    identical(result[k], if place < block.digits[k] { row[k] } else { otherwise[k] })
  }

  var chosen = row
  for k in 0..lanes {
    chosen[k] = if place < block.digits[k] { row[k] } else { otherwise[k] }
  }

  chosen
}

inline fn digits_at(stretch: [u16; lanes], at: Int) -> Digits {
  require 0 <= at < stretch_digits

  claim every k in 0..lanes { result[k] & 15 == digit_in(stretch[k], at) }

  var digits = [u64(0); lanes]
  for k in 0..lanes { digits[k] = u64(stretch[k]) }
  digits_after(digits, at)
}
