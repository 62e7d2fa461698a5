import random
import ./counting { Census }
import ./encoding { digit_size }
import ./model { Answer }
import ./plain { sample_of }
import ./simulating { drawn_answers }

fn marks(history: [Answer]) -> Text {
  history.map(answer => if answer is :right { "1" } else { "0" }).join("")
}

// The marks for the lowest `count` bits.
fn marks_in(bits: u64, count: Int) -> Text {
  List.filled_by(count, at => "{(bits >> at) & 1}").join("")
}

fn lead_marks(lead: u64) -> Text { marks_in(lead, lead.bit_width() - 1) }

fn short_marks(word: u64, digits: Int) -> Text {
  expect word >> (digit_size * (digits + 1)) == 0
  lead_marks(word & 15) + marks_in(word >> digit_size, digit_size * digits)
}

// Reads every lane that holds anything but padding, once for each student that it stands for.
fn unpack(sample: Sample) -> List<Text> {
  var found = List<Text>()
  for digits, batch in sample.batches {
    for block in batch.blocks { found.append(block.map(word => short_marks(word, digits))) }
    for block in batch.repeated {
      for lane, word in block.words {
        for _ in 0..block.repeats[lane] { found.push(short_marks(word, digits)) }
      }
    }
  }

  for block in sample.long {
    for lane, digits in block.digits {
      if digits == 0 { continue }
      rest = block.stretches.map(stretch => marks_in(stretch[lane], 16)).join("")
      found.push(lead_marks(block.leads[lane]) + rest[..digits * digit_size])
    }
  }

  found
}

fn expect_round_trip(histories: [List<Answer>]) {
  given = histories.filter(history => not history.is_empty()).map(history => marks(history))
  sample = sample_of(histories)
  expect unpack(sample).sorted() == given.sorted()
  expect sample.counts.histories == given.size
  expect sample.counts.rights == given.sum(history => history.count("1"))
  expect sample.counts.wrongs == given.sum(history => history.count("0"))
}

test "each history is counted in exactly one lane, whole and in order" (
  histories: List<List<Answer>>,
) {
  expect_round_trip(histories)
}

test "no history is lost at the edge of a block" {
  var rng = random.new(1), histories = List<List<Answer>>()
  (shortest, sizes) = each((1, 40), (1, 3), (28, 4), (32, 40))
  for _ in 0..each(0, 1, 7, 8, 9, 15, 16, 17, 32, 33, 900) {
    histories.push(drawn_answers(edit rng, shortest + rng.below(sizes), 0.5))
  }

  expect_round_trip(histories)
}

test "long histories share a block, and don't pad the shorter ones" {
  histories = List.filled_by(24, i => List.filled(if i % 3 == 0 { 160 } else { 32 }, Answer.right))
  expect sample_of(histories).long.map(block => block.stretches.size) == [10, 2, 2]
}

test "leaving a group out gives exactly the lanes that its absence would" {
  var rng = random.new(2), all = Census(), others = Census()
  longest = each(1, 12, 60)
  for _ in 0..900 {
    (group, history) = (u8(rng.below(3)), drawn_answers(edit rng, 1 + rng.below(longest), 0.5))
    all.add(group, history)
    if group != 1 { others.add(group, history) }
  }

  expect pack(all.sorted().without(1)) == pack(others.sorted().without(none))
}
