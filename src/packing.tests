import random

fn marks(history: [Answer]) -> Text { history.map(answer => answer.name).join(" ") }

// Reads every lane that holds anything but padding.
fn unpack(blocks: [Block]) -> List<Text> {
  var found = List<Text>()
  for block in blocks {
    for lane in 0..lanes {
      cells = block.map(step => step[lane])
      last = cells.find_last_where(cell => cell is not :padding) else continue
      found.push(cells[..last + 1].map(cell => cell.name).join(" "))
    }
  }

  found
}

fn expect_round_trip(histories: [List<Answer>]) {
  given = histories.filter(history => not history.is_empty()).map(history => marks(history))
  expect unpack(pack(histories)).sorted() == given.sorted()
}

test "each history is in exactly one lane, whole and in order" (histories: List<List<Answer>>) {
  expect_round_trip(histories)
}

test "no history is lost at the edge of a block" {
  var rng = random.new(1), histories = List<List<Answer>>()
  for _ in 0..each(0, 1, 15, 16, 17, 32, 33) {
    var history = List<Answer>()
    for _ in 0..1 + rng.below(40) {
      history.push(if rng.chance(0.5) { :right } else { :wrong })
    }

    histories.push(history)
  }

  expect_round_trip(histories)
}

test "long histories share a block, and don't pad the short ones" {
  histories = List.filled_by(48, i => List.filled(if i % 3 == 0 { 100 } else { 2 }, Answer.right))
  expect pack(histories).map(block => block.size) == [100, 2, 2]
}
