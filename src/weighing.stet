// Limits each history's weight in a fit, so that nobody can outweigh their class just by giving
// more answers.

import ./counting { Counts, Repeated, Roll }
import ./encoding { digit_size, size_of }

// The most answers that one history counts for.
pub type Limit = Int where it >= min_limit

const min_limit = 20

// No history is this long, so with this limit every answer counts in full, and the passes need no
// separate case for that.
pub const no_limit = Int.max_value()

// In a large class, the limit is one answer for this many histories.
const histories_per_answer = 10

// What a fit multiplies a history's contributions by, if this many students have it.
pub inline fn weight_of(students: Int, size: Int, limit: Limit) -> F64 {
  // Apart from rounding, each student's history weighs as much as its answers or the limit,
  // whichever is less.
  claim if students >= 1 and size >= 1 {
    (result * F64(size) / (F64(students) * F64(min(size, limit))) - 1.0).abs() <= 1e-14
  }

  if size > limit { F64(students) * F64(limit) / F64(size) } else { F64(students) }
}

// Whether a history with this many digits after its lead could be over the limit.
pub inline fn may_exceed(digits: Size, limit: Limit) -> Bool {
  (digits + 1) * digit_size - 1 > limit
}

// The counts as they are when no history is over the limit.
pub fn in_full(counts: Counts<Int>) -> Counts<F64> {
  Counts {
    histories: F64(counts.histories),
    rights: F64(counts.rights),
    wrongs: F64(counts.wrongs),
  }
}

// A fit's limit, and what its counts come to when each history has its weight.
pub data Weighing { limit: Limit, counts: Counts<F64>, is_any_over: Bool }

pub fn Weighing.new(roll: Roll) -> Weighing {
  claim result.limit == max(20, roll.counts.histories / 10)

  limit = max(min_limit, roll.counts.histories / histories_per_answer)
  var weighed = Weighing { limit, counts: in_full(roll.counts), is_any_over: false }
  for digits, kinds in roll.short {
    if not may_exceed(digits, limit) { continue }
    for Repeated { word, students } in kinds {
      weighed.drop_excess(students, size_of(word, digits), encoding.rights_in_word(word))
    }
  }

  for long in roll.long {
    weighed.drop_excess(1, size_of(long.lead, long.digits), long.rights())
  }

  weighed
}

// Takes back the part of a history that doesn't count.
fn Weighing.drop_excess(edit self, students: Int, size: Int, rights: Int) {
  if size <= @limit { return }

  @is_any_over = true
  excess = F64(students) - weight_of(students, size, @limit)
  @counts.histories -= excess
  @counts.rights -= excess * F64(rights)
  @counts.wrongs -= excess * F64(size - rights)
}
