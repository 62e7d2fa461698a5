// The passes over short histories, whose digits all fit in one word.

part of passes

// These add one lane's histories to its share, each once. Padding adds nothing.
spec fn with_singles(share: Share, blocks: [Block], digits: Int, k: Int, gains: Gains) -> Share {
  require 0 <= digits <= max_short_digits, 0 <= k < lanes

  last = blocks.last() else return share
  with_singles(share, blocks[..blocks.size - 1], digits, k, gains)
    .plus_single(short_path(gains, last[k], digits))
}

spec fn with_repeated(
  share: Share,
  blocks: [RepeatedBlock],
  digits: Int,
  k: Int,
  gains: Gains,
  limit: Limit,
) -> Share {
  require 0 <= digits <= max_short_digits, 0 <= k < lanes

  last = blocks.last() else return share
  earlier = with_repeated(share, blocks[..blocks.size - 1], digits, k, gains, limit)
  if last.repeats[k] == 0 { return earlier }
  earlier.plus_repeated(
    short_path(gains, last.words[k], digits),
    repeated_weight(last, digits, k, limit),
  )
}

spec fn repeated_weight(block: RepeatedBlock, digits: Int, k: Int, limit: Limit) -> F64 {
  require 0 <= digits <= max_short_digits, 0 <= k < lanes

  weight_of(block.repeats[k], short_history(block.words[k], digits).size, limit)
}

spec fn with_batch(
  share: Share,
  batch: Batch,
  digits: Int,
  k: Int,
  gains: Gains,
  limit: Limit,
) -> Share {
  require 0 <= digits <= max_short_digits, 0 <= k < lanes

  with_repeated(
    with_singles(share, batch.blocks, digits, k, gains),
    batch.repeated,
    digits,
    k,
    gains,
    limit,
  )
}

spec fn short_path(gains: Gains, word: u32, digits: Int) -> Path {
  require 0 <= digits <= max_short_digits

  path_of(gains, short_history(word, digits))
}

// The number of digits is fixed, so that all that the passes share can stay in registers.
simd fn run_short<digits>(
  sample: Sample,
  gains: ProofOnly<Gains>,
  limit: Limit,
  steps: Steps,
  leads: Leads,
  edit all: Totals,
) {
  proved require digits <= max_short_digits and are_tables_for(gains, steps, leads)
  proved require every k in 0..lanes {
    identical(all.lane(k), with_batches(sample, digits, k, gains, limit))
  }

  claim every k in 0..lanes {
    identical(all.lane(k), with_batches(sample, digits + 1, k, gains, limit))
  }

  batch = sample.batches[digits]
  var totals = all
  for done, block in batch.blocks {
    invariant every k in 0..lanes {
      identical(totals.lane(k), with_singles(all.lane(k), batch.blocks[..done], digits, k, gains))
    }

    add_singles<digits>(block, gains, steps, leads, edit totals)
  }

  spec after_singles = totals
  for done, block in batch.repeated {
    invariant every k in 0..lanes {
      identical(
        totals.lane(k),
        with_repeated(after_singles.lane(k), batch.repeated[..done], digits, k, gains, limit),
      )
    }

    add_repeated<digits>(block, gains, limit, steps, leads, edit totals)
  }

  all = totals
}

inline fn add_singles<digits>(
  block: Block,
  gains: ProofOnly<Gains>,
  steps: Steps,
  leads: Leads,
  edit totals: Totals,
) {
  proved require digits <= max_short_digits and are_tables_for(gains, steps, leads)

  claim every k in 0..lanes {
    identical(totals.lane(k), (old totals).lane(k).plus_single(short_path(gains, block[k], digits)))
  }

  totals.product.multiply(pass_short<digits>(block, [1.0; lanes], gains, steps, leads, edit totals))
}

inline fn add_repeated<digits>(
  block: RepeatedBlock,
  gains: ProofOnly<Gains>,
  limit: Limit,
  steps: Steps,
  leads: Leads,
  edit totals: Totals,
) {
  proved require digits <= max_short_digits and are_tables_for(gains, steps, leads)

  claim every k, students in block.repeats {
    share = (old totals).lane(k)
    identical(
      totals.lane(k),
      if students == 0 {
        share
      } else {
        share.plus_repeated(
          short_path(gains, block.words[k], digits),
          repeated_weight(block, digits, k, limit),
        )
      },
    )
  }

  var repeats = [0; lanes], weights = [0.0; lanes]
  for k in 0..lanes { repeats[k] = Int(block.repeats[k]) }
  for k in 0..lanes { weights[k] = F64(repeats[k]) }
  if may_exceed(digits, limit) {
    for k in 0..lanes {
      weights[k] = weight_of(repeats[k], size_of(block.words[k], digits), limit)
    }
  }

  before = totals
  total = pass_short<digits>(block.words, weights, gains, steps, leads, edit totals)
  totals.product.multiply_powers(total, [0.0; lanes], weights)
  totals.ignore_padding(before, repeats)
}

// Returns 1 + the final odds. An answer multiplies them by under 2^20, so they can't overflow.
inline fn pass_short<digits>(
  block: Block,
  weights: Row,
  gains: ProofOnly<Gains>,
  steps: Steps,
  leads: Leads,
  edit totals: Totals,
) -> Row {
  proved require digits <= max_short_digits and are_tables_for(gains, steps, leads)

  spec paths = block.map(word => short_path(gains, word, digits))

  claim every k in 0..lanes {
    identical(result[k], short_path(gains, block[k], digits).total())
  }

  claim every k in 0..lanes {
    identical(
      totals.lane(k),
      (old totals).lane(k).plus_sums(short_path(gains, block[k], digits), weights[k]),
    )
  }

  prove every k in 0..lanes {
    paths[k].steps.size == digits
      and leads.has(digit_in(block[k], 0), paths[k].start, paths[k].lead)
      and every at, step in paths[k].steps { steps.has(digit_in(block[k], at + 1), step) }
  } by {
    tables_give_short_path(gains, steps, leads, block[k], digits)
  }

  var words = [u64(0); lanes], odds = [0.0; lanes]
  for k in 0..lanes { words[k] = u64(block[k]) }
  for k in 0..lanes { odds[k] = look_up(leads.odds, words[k]) }

  var trail = [[0.0; lanes]; digits], digit_at = [[u64(0); lanes]; digits]
  for at in 0..digits {
    invariant every k in 0..lanes { identical(odds[k], paths[k].odds(at)) }
    invariant every done in 0..at {
      every k in 0..lanes {
        identical(trail[done][k], paths[k].odds(done))
          and steps.has(Int(digit_at[done][k] & 15), paths[k].steps[done])
      }
    }

    digit_at[at] = digits_after(words, at + 1)
    trail[at] = odds
    odds = forward(odds, digit_at[at], steps)
  }

  var total = [0.0; lanes], share = [0.0; lanes]
  for k in 0..lanes {
    total[k] = 1.0 + odds[k]
    share[k] = weights[k] / total[k]
  }

  // The backward pass only takes its share at the end, so that it needn't wait for the division.
  var own = Backs {
    hindsight: [1.0; lanes],
    known_first: [0.0; lanes],
    known: [-0.0; lanes],
    known_right: [-0.0; lanes],
  }

  for at in reverse 0..digits {
    invariant every k in 0..lanes { identical(own.lane(k), paths[k].back(at)) }

    own = own.before(trail[at], digit_at[at], steps)
  }

  totals.add(share, own.before_lead(words, leads))
  total
}

inline fn Totals.add(edit self, share: Row, own: Backs) {
  claim identical(@product, old @product)
  claim every k in 0..lanes {
    identical(@known_first[k], share[k].mul_add(own.known_first[k], (old @known_first)[k]))
      and identical(@unknown_after[k], (old @unknown_after)[k] + share[k])
      and identical(@known[k], share[k].mul_add(own.known[k], (old @known)[k]))
      and identical(@known_right[k], share[k].mul_add(own.known_right[k], (old @known_right)[k]))
  }

  for k in 0..lanes {
    @known_first[k] = share[k].mul_add(own.known_first[k], @known_first[k])
    @unknown_after[k] += share[k]
    @known[k] = share[k].mul_add(own.known[k], @known[k])
    @known_right[k] = share[k].mul_add(own.known_right[k], @known_right[k])
  }
}

proof fn tables_give_short_path(gains: Gains, steps: Steps, leads: Leads, word: u32, digits: Int) {
  require are_tables_for(gains, steps, leads), 0 <= digits <= max_short_digits

  spec path = short_path(gains, word, digits)

  claim path.steps.size == digits and leads.has(digit_in(word, 0), path.start, path.lead)
  claim every at, step in path.steps { steps.has(digit_in(word, at + 1), step) }

  history = short_history(word, digits)
  first = lead_size(word)
  prove history.size % digit_size == first and history.size / digit_size == digits
  digit_has_its_answers(word, 0)

  // The lead has the first answers, and each digit has the next four.
  prove history[..first] == answers_in(digit_in(word, 0), first)
  prove every at in 0..digits {
    history[first + at * digit_size..first + (at + 1) * digit_size]
      == answers_in(digit_in(word, at + 1), digit_size)
  }
}
