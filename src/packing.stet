// Lays separate histories side by side, one in each SIMD lane.

import ./counting { Counts, Repeated, Roll, batches }
import ./encoding { Long }

pub const lanes = 8

// A history that's repeated more often than this takes several lanes.
pub const repeat_bits = 8
const max_repeats = (1 << repeat_bits) - 1

// Each lane has a short history's lead, with its digits above that.
pub type Block = [u32; lanes]

// Each lane stands for this many students with the same history. One that stands for 0 is padding.
pub data RepeatedBlock { words: Block = [0; lanes], repeats: [u8; lanes] = [0; lanes] }

// Short histories that all have the same number of digits.
pub data Batch { blocks: List<Block> = [], repeated: List<RepeatedBlock> = [] }

// A lane has `digits` digits after its lead, and then padding. If it has none, it's all padding.
pub data LongBlock {
  leads: [u8; lanes] = [0; lanes],
  digits: [Int; lanes] = [0; lanes],
  stretches: List<[u16; lanes]> = [],
}

pub data Sample {
  // The short histories, by their number of digits.
  batches: [Batch; batches] = [Batch {}; batches],

  long: List<LongBlock> = [],
  histories: Int = 0,
  rights: Int = 0,
  wrongs: Int = 0,
}

pub fn pack(take roll: Roll) -> Sample {
  var short = [Batch {}; batches]
  for digits in 0..batches { short[digits] = pack_short(roll.short[digits]) }

  Counts { histories, rights, wrongs } = roll.counts
  Sample { batches: short, long: pack_long(take roll.long), histories, rights, wrongs }
}

fn pack_short(kinds: [Repeated]) -> Batch {
  // Each kind is written to both lists, and kept in at most one, to avoid branches.
  var singles = List.filled(kinds.size, u32(0)), single_count = 0
  var repeated = List.filled(kinds.size, Repeated { word: 0, students: 0 }), repeated_count = 0
  for kind in kinds {
    singles[single_count] = kind.word
    single_count += Int(kind.students == 1)
    repeated[repeated_count] = kind
    repeated_count += Int(kind.students > 1)
  }

  // Singles that don't fill a block go with the repeated ones, so that only those need padding.
  repeated.truncate(repeated_count)
  full = single_count / lanes
  for word in singles[full * lanes..single_count] { repeated.push(Repeated { word, students: 1 }) }

  var blocks = List.filled(full, [u32(0); lanes])
  for number, edit block in blocks { block.copy_from(singles.chunk(number, lanes)) }
  Batch { blocks, repeated: pack_repeated(repeated) }
}

fn pack_repeated(kinds: [Repeated]) -> List<RepeatedBlock> {
  var blocks = List<RepeatedBlock>(), used = 0
  for kind in kinds {
    for done in 0..Int(kind.students) by max_repeats {
      if used % lanes == 0 { blocks.push(RepeatedBlock {}) }
      blocks[used / lanes].words[used % lanes] = kind.word
      blocks[used / lanes].repeats[used % lanes] = u8(min(kind.students - done, max_repeats))
      used += 1
    }
  }

  blocks
}

// Histories of like length share a block, so that there's little padding.
fn pack_long(take longs: List<Long>) -> List<LongBlock> {
  longs.sort_by_int(long => -long.digits)
  longs.chunks(lanes).map(group => pack_block(group))
}

fn pack_block(group: [Long]) -> LongBlock {
  require group.size <= lanes

  var block = LongBlock {}
  for lane, long in group {
    (block.leads[lane], block.digits[lane]) = (long.lead, long.digits)
    block.stretches.grow_to(long.stretches.size, [0; lanes])
    for at, stretch in long.stretches { block.stretches[at][lane] = stretch }
  }

  block
}
