// Lays separate histories side by side, one in each SIMD lane.

import ./counting { Counts, Repeated, Roll, batches, has_word, students_with }
import ./encoding { LongHistory, digit_size, long_history, stretch_digits }
import ./model { Answer }
import ./weighing { Weighing }

pub const lanes = 8

// A history that's repeated more often than this takes several lanes.
const max_repeats = 255

// Each lane has a short history's lead, with its digits above that.
pub type Block = [u32; lanes]

// Each lane stands for this many students with the same history. One that stands for 0 is padding.
pub data RepeatedBlock { words: Block = [0; lanes], repeats: [u8; lanes] = [0; lanes] }

// Short histories that all have the same number of digits.
pub data Batch { blocks: List<Block> = [], repeated: List<RepeatedBlock> = [] }

// A lane has `digits` digits after its lead, and then padding. If it has none, it's all padding.
pub type LongBlock {
  pub readonly leads: [u8; lanes] = [0; lanes],
  pub readonly digits: [Int; lanes] = [0; lanes],
  pub readonly stretches: List<[u16; lanes]> = [],
}
  claim every count in @digits { 0 <= count <= @stretches.size * stretch_digits }

// Reads a lane's lead and digits, and none of its padding.
pub spec fn LongBlock.history(self, lane: Int) -> [Answer] {
  require 0 <= lane < lanes

  long_history(@leads[lane], @digits[lane], @stretches.map(stretch => stretch[lane]))
}

pub data Sample {
  // The short histories, by their number of digits.
  batches: [Batch; batches] = [Batch {}; batches],

  long: List<LongBlock> = [],
  counts: Counts<Int>,
  weighed: Weighing,
}

// How many students the lanes with this word stand for.
pub spec fn Batch.students_with(self, word: u32) -> Int {
  lanes_with(@blocks, word) + repeats_of(@repeated, word)
}

spec fn lanes_with(blocks: [Block], word: u32) -> Int {
  blocks.sum(block => block.count(each => each == word))
}

spec fn repeats_of(blocks: [RepeatedBlock], word: u32) -> Int {
  blocks.sum(block => block.repeats_of(word))
}

spec fn RepeatedBlock.repeats_of(self, word: u32) -> Int {
  range_list(0, lanes).sum(lane => if @words[lane] == word { @repeats[lane] } else { 0 })
}

// Whether this lane has the whole of a long history in order, and then only padding.
pub spec fn LongBlock.has(self, lane: Int, long: LongHistory) -> Bool {
  0 <= lane < lanes
    and @leads[lane] == long.lead
    and @digits[lane] == long.digits
    and long.stretches.size <= @stretches.size
    and every at, stretch in @stretches { stretch[lane] == (long.stretches.get(at) else 0) }
}

// So the history that the passes read from a lane is the one that was put there.
pub proof fn lane_reads_back(block: LongBlock, lane: Int, long: LongHistory, history: [Answer]) {
  require block.has(lane, long), long.is_made_of(history)

  claim block.history(lane) == history
}

// Whether the first lanes have these histories, one each, and the rest are padding.
spec fn have_in_turn(blocks: [LongBlock], longs: [LongHistory]) -> Bool {
  blocks.size == longs.size.ceil_div(lanes) and every number, block in blocks {
    every lane in 0..lanes {
      if longs.get(number * lanes + lane) is some(long) {
        block.has(lane, long)
      } else {
        block.digits[lane] == 0
      }
    }
  }
}

spec fn hold_each_once(blocks: [LongBlock], longs: [LongHistory]) -> Bool {
  any order: List<LongHistory> { is_permutation(order, longs) and have_in_turn(blocks, order) }
}

// Whether each of these histories is counted in exactly one lane, and no lane counts anything else.
// The limit on a history's weight comes from these histories alone, and no single is over it.
pub spec fn Sample.holds(self, histories: [List<Answer>]) -> Bool {
  counting.are_counts_of(@counts, histories)
    and @weighed.limit == max(20, histories.count(history => history.size > 0) / 10)
    and (every digits, batch in @batches {
      batch.blocks.is_empty() or (digits + 1) * digit_size - 1 <= @weighed.limit
    })
    and (every digits, batch in @batches {
      every word: u32 {
        batch.students_with(word) == histories.count(history => has_word(history, digits, word))
      }
    })
    and any longs: List<LongHistory> {
      counting.are_made_of(longs, histories) and hold_each_once(@long, longs)
    }
}

pub fn pack(take roll: Roll) -> Sample {
  claim result.counts == roll.counts
  claim every histories: List<List<Answer>> {
    if roll.is_of(histories) { result.holds(histories) }
  }

  weighed = Weighing(roll)
  var short = [Batch {}; batches]
  for digits in 0..batches {
    invariant every done in 0..digits {
      every word: u32 {
        short[done].students_with(word) == students_with(roll.short[done], word)
      }
    }

    // The passes give a single its full weight, so those that may get less go with the repeated.
    short[digits] = if weighing.may_exceed(digits, weighed.limit) {
      Batch { repeated: pack_repeated(roll.short[digits]) }
    } else {
      pack_short(roll.short[digits])
    }
  }

  Sample { batches: short, long: pack_long(take roll.long), counts: roll.counts, weighed }
}

fn pack_short(kinds: [Repeated]) -> Batch {
  claim every word: u32 { result.students_with(word) == students_with(kinds, word) }

  var (singles, repeated) = split(kinds)

  // Singles that don't fill a block go with the repeated ones, so that only those need padding.
  full = singles.size / lanes * lanes
  for at in full..singles.size {
    invariant every word: u32 {
      students_with(repeated, word)
          + singles[..full].count(each => each == word)
          + singles[at..].count(each => each == word)
        == students_with(kinds, word)
    }

    repeated.push(Repeated { word: singles[at], students: 1 })
  }

  Batch { blocks: pack_singles(singles[..full]), repeated: pack_repeated(repeated) }
}

// Returns the words that just one student has, and then the others.
fn split(kinds: [Repeated]) -> (List<u32>, List<Repeated>) {
  claim every word: u32 {
    result.0.count(each => each == word) + students_with(result.1, word)
      == students_with(kinds, word)
  }

  // Each kind is written to both lists, and kept in at most one, to avoid branches.
  var singles = List.filled(kinds.size, u32(0)), single_count = 0
  var repeated = List.filled(kinds.size, Repeated { word: 0, students: 0 }), repeated_count = 0
  for kind in kinds {
    singles[single_count] = kind.word
    single_count += Int(kind.students == 1)
    repeated[repeated_count] = kind
    repeated_count += Int(kind.students > 1)
  }

  singles.truncate(single_count)
  repeated.truncate(repeated_count)
  (singles, repeated)
}

fn pack_singles(words: [u32]) -> List<Block> {
  proved require words.size % lanes == 0

  claim every word: u32 {
    lanes_with(result, word) == words.count(each => each == word)
  }

  var blocks = List<Block>()
  blocks.reserve_exact(words.size / lanes)
  for number in 0..words.size / lanes {
    var block = [u32(0); lanes]
    block.copy_from(words[number * lanes..(number + 1) * lanes])
    blocks.push(block)
  }

  blocks
}

fn pack_repeated(kinds: [Repeated]) -> List<RepeatedBlock> {
  claim every word: u32 { repeats_of(result, word) == students_with(kinds, word) }

  var blocks = List<RepeatedBlock>(), used: Size = 0
  for at, kind in kinds {
    invariant are_padding_from(blocks, used)

    var left = kind.students
    while left > 0 {
      invariant every word: u32 {
        repeats_of(blocks, word)
          == students_with(kinds[..at], word)
            + if word == kind.word { kind.students - left } else { 0 }
      }

      repeats = u8(min(left, max_repeats))
      fill_lane(edit blocks, used, kind.word, repeats)
      used += 1
      left -= repeats
    }
  }

  blocks
}

spec fn are_padding_from(blocks: [RepeatedBlock], used: Int) -> Bool {
  0 <= used
    and blocks.size == used.ceil_div(lanes)
    and (used % lanes == 0
      or every lane in used % lanes..lanes { blocks[used / lanes].repeats[lane] == 0 })
}

inline fn fill_lane(edit blocks: List<RepeatedBlock>, used: Size, word: u32, repeats: u8) {
  proved require are_padding_from(blocks, used)

  claim are_padding_from(blocks, used + 1)
  claim every other: u32 {
    repeats_of(blocks, other)
      == repeats_of(old blocks, other) + if other == word { repeats } else { 0 }
  }

  if used % lanes == 0 { blocks.push(RepeatedBlock {}) }
  blocks[used / lanes].fill(used % lanes, word, repeats)
}

inline fn RepeatedBlock.fill(edit self, lane: Size, word: u32, repeats: u8) {
  proved require lane < lanes and @repeats[lane] == 0

  claim every other in 0..lanes { other == lane or @repeats[other] == (old @repeats)[other] }
  claim every other: u32 {
    @repeats_of(other) == (old self).repeats_of(other) + if other == word { repeats } else { 0 }
  }

  @words[lane] = word
  @repeats[lane] = repeats
}

// Histories of like length share a block, so that there's little padding.
fn pack_long(take longs: List<LongHistory>) -> List<LongBlock> {
  claim hold_each_once(result, longs)

  longs.sort_by_int(long => -long.digits)
  List.filled_by(longs.size.ceil_div(lanes), number => {
    pack_block(longs[number * lanes..min((number + 1) * lanes, longs.size)])
  })
}

fn pack_block(group: [LongHistory]) -> LongBlock {
  require group.size <= lanes

  claim every lane in 0..lanes {
    if group.get(lane) is some(long) { result.has(lane, long) } else { result.digits[lane] == 0 }
  }

  var block = LongBlock {}
  for lane, long in group {
    invariant every later in lane..lanes {
      block.digits[later] == 0 and every stretch in block.stretches { stretch[later] == 0 }
    }

    block.fill(lane, long)
  }

  block
}

inline fn LongBlock.fill(edit self, lane: Size, long: LongHistory) {
  proved require lane < lanes

  claim @leads == (old @leads).with_item_at(lane, long.lead)
    and @digits == (old @digits).with_item_at(lane, long.digits)
  claim @stretches.size == max(old @stretches.size, long.stretches.size)
  claim every at, stretch in @stretches {
    every k in 0..lanes {
      stretch[k]
        == if k == lane and at < long.stretches.size {
          long.stretches[at]
        } else if at < old @stretches.size {
          (old @stretches)[at][k]
        } else {
          0
        }
    }
  }

  (@leads[lane], @digits[lane]) = (long.lead, long.digits)
  @stretches.grow_to(long.stretches.size, [0; lanes])
  for at, stretch in long.stretches { @stretches[at][lane] = stretch }
}
