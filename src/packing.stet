// Lays separate histories side by side, one in each SIMD lane.

import sorted/numbers
import ./encoding { digit_size, max_short_digits }
import ./grouping { Group, groups }
import ./model { Answer }

pub const lanes = 8

// A history that's repeated more often than this takes several lanes.
pub const repeat_bits = 8
const max_repeats = (1 << repeat_bits) - 1

// Each lane has a short history's lead, with its digits above that.
pub type Block = [u32; lanes]

// Each lane stands for this many students with the same history. One that stands for 0 is padding.
pub data RepeatedBlock { words: Block = [0; lanes], repeats: [u8; lanes] = [0; lanes] }

// Short histories that all have the same number of digits.
pub data Batch { blocks: List<Block> = [], repeated: List<RepeatedBlock> = [] }

// A lane has `digits` digits after its lead, and then padding. If it has none, it's all padding.
pub data LongBlock {
  leads: [u8; lanes] = [0; lanes],
  digits: [Int; lanes] = [0; lanes],
  stretches: List<[u16; lanes]> = [],
}

pub data Sample {
  // The short histories, by their number of digits.
  batches: [Batch; max_short_digits + 1] = [Batch {}; max_short_digits + 1],

  long: List<LongBlock> = [],
  histories: Int = 0,
  rights: Int = 0,
  wrongs: Int = 0,
}

// One skill's histories as digits, each with its student's group.
pub type Census {
  // From the low bits up, each has a group, a word, and then its number of digits.
  short: List<u64>,
  long: List<Long>,
}

type Long { group: Group, lead: u8, digits: Size, stretches: List<u16>, rights: Int }

pub fn Census.new() -> Census { Census { short: [], long: [] } }

// An empty history is left out.
pub fn Census.add(edit self, group: Group, history: [Answer]) {
  if history.is_empty() { return }

  digits = history.size / digit_size
  if digits <= max_short_digits {
    @short.push((u64(digits) << 40) | (u64(encoding.word_of(history)) << 8) | group)
    return
  }

  long = encoding.Long(history)
  rights = history.count(answer => answer is :right)
  @long.push(Long { group, lead: long.lead, digits, stretches: long.stretches, rights })
}

// A short history, and how many students in each group have it.
type Kind { word: u32, students: [u32; groups] }

// A census that's ready to be packed, with any group left out.
pub type Sorted {
  short: [List<Kind>; max_short_digits + 1],  // By their number of digits.
  long: List<Long>,                           // The longest come first.
}

pub fn Census.sorted(take self) -> Sorted {
  numbers.sort_u64s(edit @short)
  @long.sort_by_int(long => -long.digits)

  var short = [List<Kind>(); max_short_digits + 1], rest = @short[..]
  for digits, edit kinds in short {
    count = rest.partition_point(entry => entry >> 40 <= digits)
    kinds = count_kinds(rest[..count])
    rest = rest[count..]
  }

  Sorted { short, long: take @long }
}

// Whether the next entry is of a new kind is hard to predict, so this has no branch for it.
fn count_kinds(entries: [u64]) -> List<Kind> {
  var size = min(entries.size, 1)
  for at in 1..entries.size { size += Int(entries[at] >> 8 != entries[at - 1] >> 8) }

  var kinds = List.filled(size, Kind { word: 0, students: [0; groups] })
  var count = 0, last: u32 = 0  // No word is 0, since every lead has a 1.
  for entry in entries {
    word = u32.wrap(entry >> 8)
    count += Int(word != last)
    last = word
    kinds[count - 1].word = word
    kinds[count - 1].students[u8.wrap(entry)] += 1
  }

  kinds
}

// Packs every history but those of one group. What's left out has no effect on the result, not even
// on the order of the lanes, which would change how their sums are rounded.
pub fn Sorted.pack(self, left_out: Group?) -> Sample {
  var sample = Sample {}
  for digits, kinds in @short { sample.add_short(digits, kinds, left_out) }

  var kept = List<read Long>()
  for long in @long {
    if long.group == left_out { continue }
    kept.push(long)
    sample.count(1, long.digits * digit_size + u64(long.lead).bit_width() - 1, long.rights)
  }

  sample.long = kept.chunks(lanes).map(group => pack_long(group))
  sample
}

fn Sample.count(edit self, repeats: Int, size: Int, rights: Int) {
  @histories += repeats
  @rights += repeats * rights
  @wrongs += repeats * (size - rights)
}

fn Sample.add_short(edit self, digits: Size, kinds: [Kind], left_out: Group?) {
  // Each kind is written to both lists, and kept in at most one, to avoid branches.
  var singles = List.filled(kinds.size + 1, u32(0)), single_count = 0
  var repeated = List.filled(kinds.size + 1, (u32(0), u32(0))), repeated_count = 0
  for kind in kinds {
    var repeats = kind.students.sum(count => Int(count))
    if left_out is some(group) { repeats -= kind.students[group] }

    size = digits * digit_size + u64(kind.word & 15).bit_width() - 1
    @count(repeats, size, kind.word.count_ones() - 1)
    singles[single_count] = kind.word
    single_count += Int(repeats == 1)
    repeated[repeated_count] = (kind.word, u32(repeats))
    repeated_count += Int(repeats > 1)
  }

  // Singles that don't fill a block go with the repeated ones, so that only those need padding.
  repeated.truncate(repeated_count)
  full = single_count / lanes
  for word in singles[full * lanes..single_count] { repeated.push((word, 1)) }

  var blocks = List.filled(full, [u32(0); lanes])
  for number, edit block in blocks { block.copy_from(singles.chunk(number, lanes)) }
  @batches[digits] = Batch { blocks, repeated: pack_repeated(repeated) }
}

fn pack_repeated(kinds: [(u32, u32)]) -> List<RepeatedBlock> {
  var blocks = List<RepeatedBlock>(), used = 0
  for (word, repeats) in kinds {
    for done in 0..Int(repeats) by max_repeats {
      if used % lanes == 0 { blocks.push(RepeatedBlock {}) }
      blocks[used / lanes].words[used % lanes] = word
      blocks[used / lanes].repeats[used % lanes] = u8(min(repeats - done, max_repeats))
      used += 1
    }
  }

  blocks
}

fn pack_long(group: [read Long]) -> LongBlock {
  require group.size <= lanes

  var block = LongBlock {}
  for lane, long in group {
    (block.leads[lane], block.digits[lane]) = (long.lead, long.digits)
    block.stretches.grow_to(long.stretches.size, [0; lanes])
    for at, stretch in long.stretches { block.stretches[at][lane] = stretch }
  }

  block
}
