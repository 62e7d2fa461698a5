// Turns a history into digits, and says how to read it back.
//
// The passes take answers four at a time, as a digit whose lowest bit is 1 if the first of them is
// right. What's left over comes first, as the lead: a digit with zero to three answers in its low
// bits, and then a 1 to mark their end.

import ./model { Answer }

pub const digit_size = 4

// A history with no more digits than this after its lead is short, and fits in a u32.
pub const max_short_digits = 7

// A long history's digits come in stretches of this many, which fit in a u16.
pub const stretch_digits = 4
pub const stretch_size = stretch_digits * digit_size

pub spec fn is_long(history: [Answer]) -> Bool { history.size / digit_size > max_short_digits }

pub spec fn answer_at(bits: u32, at: Int) -> Answer {
  require 0 <= at < 32

  if (bits >> at) & 1 == 1 { :right } else { :wrong }
}

// How many answers the lead in these low bits has.
pub spec fn lead_size(bits: u32) -> Int {
  claim 0 <= result < digit_size

  if bits & 8 != 0 { 3 } else if bits & 4 != 0 { 2 } else if bits & 2 != 0 { 1 } else { 0 }
}

// How many answers a history has, if its lead is in these low bits.
pub inline fn size_of(bits: u64, digits: Size) -> Int {
  claim result == lead_size(u32(bits & 15)) + digits * digit_size

  lead = bits & 15
  Int(lead >= 2) + Int(lead >= 4) + Int(lead >= 8) + digits * digit_size
}

// Each 1 is a right answer, but for the one that ends the lead.
pub fn rights_in_word(word: u32) -> Int { word.count_ones() - 1 }

// Reads a short history, which is a lead with its digits above it.
pub spec fn short_history(word: u32, digits: Int) -> [Answer] {
  require 0 <= digits <= max_short_digits

  size = lead_size(word)
  range_list(0, size + digits * digit_size)
    .map(at => answer_at(word, if at < size { at } else { at - size + digit_size }))
}

pub spec fn long_history(lead: u8, digits: Int, stretches: [u16]) -> [Answer] {
  require 0 <= digits

  size = lead_size(lead)
  range_list(0, size + digits * digit_size).map(at => {
    if at < size {
      answer_at(lead, at)
    } else {
      answer_at(stretches.get((at - size) / stretch_size) else 0, (at - size) % stretch_size)
    }
  })
}

pub inline fn word_of(history: [Answer]) -> u32 {
  require history.size / digit_size <= max_short_digits

  claim short_history(result, history.size / digit_size) == history
  claim never panics
  claim terminates

  join(bits_of(history), history.size % digit_size)
}

// Makes a lead of the first `size` bits, and puts the next 28 above it.
inline fn join(bits: u32, size: Int) -> u32 {
  require 0 <= size < digit_size

  claim lead_size(result) == size
  claim every at in 0..31 {
    at >= size + 28
      or answer_at(bits, at)
        == answer_at(result, if at < size { at } else { at - size + digit_size })
  }

  (bits & ((1 << size) - 1)) | (1 << size) | ((bits >> size) <<% digit_size)
}

fn bits_of(answers: [Answer]) -> u32 {
  require answers.size <= 32

  claim every at, answer in answers { answer_at(result, at) == answer }
  claim never panics
  claim terminates

  var bits: u32 = 0
  for at, answer in answers {
    invariant every k in 0..32 { has_bit32(bits, k) == (k < at and answers[k] is :right) }

    bits |= u32(answer is :right) << at
  }

  bits
}

pub type LongHistory {
  pub readonly lead: u8,
  pub readonly digits: Size,
  pub readonly stretches: List<u16>,
}
  claim @stretches.size == @digits.ceil_div(stretch_digits)

pub spec fn LongHistory.history(self) -> [Answer] { long_history(@lead, @digits, @stretches) }

// Whether this is just what `LongHistory.new` makes of the history.
pub spec fn LongHistory.is_made_of(self, history: [Answer]) -> Bool {
  @lead == lead_of(history)
    and @digits == history.size / digit_size
    and @stretches.size == @digits.ceil_div(stretch_digits)
    and every at, stretch in @stretches { stretch == stretch_of(history, at) }
}

pub fn LongHistory.new(history: [Answer]) -> LongHistory {
  claim result.is_made_of(history)

  digits = history.size / digit_size
  stretches = List.filled_by(digits.ceil_div(stretch_digits), at => stretch_of(history, at))
  LongHistory { lead: lead_of(history), digits, stretches }
}

pub fn LongHistory.rights(self) -> Int {
  rights_in_word(@lead) + @stretches.sum(stretch => stretch.count_ones())
}

fn lead_of(history: [Answer]) -> u8 {
  claim lead_size(result) == history.size % digit_size
  claim every at in 0..history.size % digit_size { answer_at(result, at) == history[at] }
  claim never panics
  claim terminates

  size = history.size % digit_size
  u8.wrap(join(bits_of(history[..size]), size))
}

fn stretch_of(history: [Answer], number: Size) -> u16 {
  require number * stretch_digits < history.size / digit_size

  spec first = history.size % digit_size + number * stretch_size

  claim every at in first..min(first + stretch_size, history.size) {
    answer_at(result, at - first) == history[at]
  }

  claim never panics
  claim terminates

  start = history.size % digit_size + number * stretch_size
  u16.wrap(bits_of(history[start..min(start + stretch_size, history.size)]))
}

pub proof fn long_reads_back(long: LongHistory, history: [Answer]) {
  require long.is_made_of(history)

  claim long.history() == history
}
