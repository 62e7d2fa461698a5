import ./plain { answers, rates_from }

const usual = Rates { prior: 0.3, learn: 0.1, guess: 0.2, slip: 0.1 }

fn numbers(expected: Expected) -> List<F64> {
  var all: List<F64> = [expected.log_likelihood]
  for tally in [expected.prior, expected.learn, expected.guess, expected.slip] {
    all.extend([tally.times, tally.chances])
  }

  all
}

fn expect_agreement(rates: Rates, histories: [List<Answer>]) {
  found = numbers(Sample(histories).expected(rates))
  for at, wanted in numbers(plain.expected(rates, histories)) {
    expect (found[at] - wanted).abs() <= 1e-9 * (1.0 + wanted.abs())
  }
}

test "the passes agree with the plain model" (bytes: [u8; 4], histories: List<List<Answer>>) {
  expect_agreement(rates_from(bytes), histories)
}

test "padding and empty lanes count for nothing" {
  // These have every length from 0 up, so they end at every point of a stretch.
  histories =
    List.filled_by(each(0, 1, 2, 17, 18, 35), size => answers("00101101".repeat(5)[..size]))
  expect_agreement(usual, histories)
}

test "each lane is scaled by itself, up and back down, at the most extreme rates" {
  rates = rates_from([each(0, 255), each(0, 255), each(0, 255), each(0, 255)])
  expect_agreement(rates, [
    answers("1".repeat(130) + "0".repeat(131)),
    answers("1".repeat(160)),
    answers("0".repeat(160) + "11"),
    answers("01"),
  ])
}

test "no block is lost or repeated when the work is split into jobs" {
  histories = List.filled(blocks_per_job * packing.lanes + 1, answers("01"))
  expect_agreement(usual, histories)
}
