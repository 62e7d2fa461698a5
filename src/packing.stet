// Lays separate histories side by side, one in each SIMD lane.
//
// The passes take answers four at a time, as a digit whose lowest bit is 1 if the first of them is
// right. What's left over comes first, as the lead: a digit with zero to three answers in its low
// bits, and then a 1 to mark their end.

import sorted/numbers
import ./model { Answer }

pub const lanes = 8
pub const digit_size = 4

// A history with no more digits than this after its lead is short, and fits in a u32.
pub const max_short_digits = 7

// A long history's digits come in stretches of this many, which fit in a u16.
pub const stretch_digits = 4

// A history that's repeated more often than this takes several lanes.
pub const repeat_bits = 8
const max_repeats = (1 << repeat_bits) - 1

// Each lane has a short history's lead, with its digits above that.
pub type Block = [u32; lanes]

// Each lane stands for this many students with the same history. One that stands for 0 is padding.
pub data RepeatedBlock { words: Block = [0; lanes], repeats: [u8; lanes] = [0; lanes] }

// Short histories that all have the same number of digits.
pub data Batch { blocks: List<Block> = [], repeated: List<RepeatedBlock> = [] }

// A lane has `digits` digits after its lead, and then padding. If it has none, it's all padding.
pub data LongBlock {
  leads: [u8; lanes] = [0; lanes],
  digits: [Int; lanes] = [0; lanes],
  stretches: List<[u16; lanes]> = [],
}

pub data Sample {
  batches: [Batch; max_short_digits + 1],  // By their number of digits.
  long: List<LongBlock>,
  histories: Int,
  rights: Int,
  wrongs: Int,
}

// One skill's histories as digits, each with its student's group.
pub type Census {
  // From the low bits up, each has a group, a word, and then its number of digits.
  short: List<u64>,
  long: List<Long>,
}

type Long { group: u8, lead: u8, digits: Size, stretches: List<u16>, rights: Int }

pub fn Census.new() -> Census { Census { short: [], long: [] } }

// An empty history is left out.
pub fn Census.add(edit self, group: u8, history: [Answer]) {
  if history.is_empty() { return }

  digits = history.size / digit_size
  lead_size = history.size % digit_size
  lead = bits_of(history[..lead_size]) | (1 << lead_size)
  rest = history[lead_size..]
  if digits <= max_short_digits {
    word = lead | (bits_of(rest) << digit_size)
    @short.push((u64(digits) << 40) | (u64(word) << 8) | group)
    return
  }

  stretches = rest.chunks(stretch_digits * digit_size).map(part => u16(bits_of(part)))
  rights = history.count(answer => answer is :right)
  @long.push(Long { group, lead: u8(lead), digits, stretches, rights })
}

fn bits_of(answers: [Answer]) -> u32 {
  require answers.size <= 32

  var bits: u32 = 0
  for at, answer in answers { bits |= u32(answer is :right) << at }
  bits
}

// Brings equal short histories together, and long ones of like length.
pub fn Census.sort(edit self) {
  numbers.sort_u64s(edit @short)
  @long.sort_by_int(long => -long.digits)
}

// Packs every history but those of one group. What's left out has no effect on the result, not even
// on the order of the lanes, which would change how their sums are rounded.
pub fn Census.pack(self, left_out: u8?) -> Sample {
  var sample = Sample {
    batches: [Batch {}; max_short_digits + 1],
    long: [],
    histories: 0,
    rights: 0,
    wrongs: 0,
  }

  var singles = List<u32>(), repeated = List<(u32, u8)>(), at = 0
  for digits in 0..=max_short_digits {
    while at < @short.size and @short[at] >> 40 == digits {
      history = @short[at] >> 8
      var repeats = 0
      while at < @short.size and @short[at] >> 8 == history and repeats < max_repeats {
        repeats += Int(u8.wrap(@short[at]) != left_out)
        at += 1
      }

      word = u32.wrap(history)
      if repeats == 1 {
        singles.push(word)
      } else if repeats > 1 {
        repeated.push((word, u8(repeats)))
      }

      size = digits * digit_size + u64(word & 15).bit_width() - 1
      sample.count(repeats, size, word.count_ones() - 1)
    }

    sample.batches[digits] = pack_short(singles, edit repeated)
    singles.clear()
    repeated.clear()
  }

  var kept = List<read Long>()
  for long in @long {
    if long.group == left_out { continue }
    kept.push(long)
    sample.count(1, long.digits * digit_size + u64(long.lead).bit_width() - 1, long.rights)
  }

  sample.long = kept.chunks(lanes).map(group => pack_long(group))
  sample
}

fn Sample.count(edit self, repeats: Int, size: Int, rights: Int) {
  @histories += repeats
  @rights += repeats * rights
  @wrongs += repeats * (size - rights)
}

// Singles that don't fill a block go with the repeated ones, so that only those need padding.
fn pack_short(singles: [u32], edit repeated: List<(u32, u8)>) -> Batch {
  full = singles.size / lanes
  for word in singles[full * lanes..] { repeated.push((word, 1)) }

  var batch = Batch {
    blocks: List.filled(full, [0; lanes]),
    repeated: List.filled(repeated.size.ceil_div(lanes), RepeatedBlock {}),
  }

  for number, edit block in batch.blocks { block.copy_from(singles.chunk(number, lanes)) }
  for at, (word, repeats) in repeated {
    batch.repeated[at / lanes].words[at % lanes] = word
    batch.repeated[at / lanes].repeats[at % lanes] = repeats
  }

  batch
}

fn pack_long(group: [read Long]) -> LongBlock {
  require group.size <= lanes

  var block = LongBlock {}
  for lane, long in group {
    (block.leads[lane], block.digits[lane]) = (long.lead, long.digits)
    block.stretches.grow_to(long.stretches.size, [0; lanes])
    for at, stretch in long.stretches { block.stretches[at][lane] = stretch }
  }

  block
}
