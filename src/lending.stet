// Lends out blocks of room, in which histories can grow.

import ./grouping { Group }
import ./model { Answer }
import ./tracing

// Every block's size and place is a multiple of this.
pub const min_block = tracing.max_short + 1

// Says whose history this is, and for which skill.
pub data Label { seat: Size, skill: Size, group: Group }

// What proofs know about a block that's in use. It begins with these answers.
pub data Loan { label: Label, size: Size, answers: List<Answer> }

pub type Pool {
  pub readonly cells: List<Answer>,
  spare: Map<Size, List<Size>>,  // The places of the blocks that are free, by their size.
  spare_smallest: List<Size>,    // The same for the smallest size, which changes hands most.

  // These are by place. The first has every block, whether it's free or not.
  sizes: ProofOnly<SpecMap<Size, Size>>,
  pub readonly loans: ProofOnly<SpecMap<Size, Loan>>,
}
  claim @cells.size % min_block == 0
  claim every place, size in @sizes {
    place % min_block == 0 and size > 0 and place + size <= @cells.size
  }
  // No two blocks overlap.
  claim every place, size in @sizes {
    every later, _ in @sizes { later <= place or place + size <= later }
  }
  claim every place, loan in @loans {
    @sizes.get(place) == loan.size
      and loan.answers.size <= loan.size
      and appears_in(@cells, place, loan.answers)
  }
  claim are_free(@spare_smallest, min_block, @sizes, @loans)
  claim every size, places in @spare {
    size != min_block and are_free(places, size, @sizes, @loans)
  }

// Whether these blocks have this size and aren't in use, and none is listed twice.
spec fn are_free(
  places: [Size],
  size: Int,
  sizes: SpecMap<Size, Size>,
  loans: SpecMap<Size, Loan>,
) -> Bool {
  every at, place in places {
    sizes.get(place) == size
      and not loans.has(place)
      and every earlier in 0..at { places[earlier] != place }
  }
}

spec fn appears_in(cells: [Answer], place: Int, answers: [Answer]) -> Bool {
  0 <= place <= cells.size - answers.size
    and every at, answer in answers { cells[place + at] == answer }
}

pub fn Pool.new() -> Pool {
  claim result.loans.is_empty()

  Pool {
    cells: [],
    spare: Map(),
    spare_smallest: [],
    sizes: proof_only(SpecMap<Size, Size>()),
    loans: proof_only(SpecMap<Size, Loan>()),
  }
}

// Whether every loan is as it was before, except for the one at this place.
pub spec fn Pool.keeps_all_but(self, before: Pool, place: Int) -> Bool {
  every other: Size {
    other == place or identical(@loans.get(other), before.loans.get(other))
  }
}

// Whether every loan for any other history is as it was before.
pub spec fn Pool.keeps_others(self, before: Pool, label: Label) -> Bool {
  every place, loan in before.loans { loan.label == label or identical(@loans.get(place), loan) }
}

// Returns the place of an empty block.
pub fn Pool.lend(edit self, size: Size, label: Label) -> Size {
  proved require size > 0 and size % min_block == 0

  claim not (old @loans).has(result) and @keeps_all_but(old self, result)
  claim @loans.get(result) == Loan { label, size, answers: [] }

  reused = if size == min_block {
    @spare_smallest.pop()
  } else {
    @spare.get_or_insert(size, []).pop()
  }

  place = reused else @cells.size
  if reused is none {
    @cells.grow_by(size, :wrong)
    @sizes = proof_only(@sizes.with_entry(place, size))
  }

  @loans = proof_only(@loans.with_entry(place, Loan { label, size, answers: [] }))
  place
}

// Moves a block's answers, of which there are `count`, to a larger block, and returns its place.
pub fn Pool.enlarge(
  edit self,
  place: Size,
  size: Size,
  count: Size,
  larger: Size,
  label: Label,
) -> Size {
  proved require @loans.get(place) is some(loan)
    and loan.label == label
    and loan.size == size
    and loan.answers.size == count
  proved require larger > count and larger % min_block == 0

  spec moved = Loan { ..(old @loans)[place], size: larger }

  claim @loans.get(result) == moved and @keeps_others(old self, label)

  target = @lend(larger, label)
  @cells.copy_items(place, target, count)
  @loans = proof_only(@loans.with_entry(target, moved))
  @give_back(place, size)
  target
}

pub inline fn Pool.give_back(edit self, place: Size, size: Size) {
  proved require @loans.get(place) is some(loan) and loan.size == size

  claim @keeps_all_but(old self, place)

  if size == min_block {
    @spare_smallest.push(place)
  } else {
    @spare.get_or_insert(size, []).push(place)
  }

  @loans = proof_only(@loans.without(place))
}

// Adds to the answers in the block at `place`, which end at `end`.
pub inline fn Pool.append(edit self, place: ProofOnly<Size>, end: Size, answers: [Answer]) {
  proved require @loans.get(place) is some(loan)
    and end == place + loan.answers.size
    and loan.answers.size + answers.size <= loan.size

  spec loan = (old @loans)[place]

  claim @keeps_all_but(old self, place)
  claim @loans.get(place) == Loan { ..loan, answers: loan.answers + answers }

  write(edit @cells, end, answers)
  @loans = proof_only(@loans.with_entry(place, Loan { ..loan, answers: loan.answers + answers }))
}

inline fn write(edit cells: [Answer], start: Size, answers: [Answer]) {
  proved require start + answers.size <= cells.size

  claim every at in 0..cells.size {
    cells[at]
      == if start <= at < start + answers.size { answers[at - start] } else { (old cells)[at] }
  }

  for at, answer in answers { cells[start + at] = answer }
}
