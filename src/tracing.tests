import ./plain { answers, rates_from }

const sample = Rates { prior: 0.5, learn: 0.2, guess: 0.3, slip: 0.1 }

test "one answer, worked by hand" {
  expect chance_known(sample, []) == 0.5

  // The evidence gives 0.45 / 0.6 or 0.05 / 0.4, and then a fifth of the rest learn.
  expect chance_known(sample, [:right]).is_near(0.8, 1e-12)
  expect chance_known(sample, [:wrong]).is_near(0.3, 1e-12)
}

test "order matters" {
  expect chance_known(sample, answers("00001111")) > 0.95
  expect chance_known(sample, answers("11110000")) < 0.5
}

test "it agrees with the plain model" (bytes: [u8; 4], history: List<Answer>) {
  rates = rates_from(bytes)
  expect (chance_known(rates, history) - plain.chance_known(rates, history)).abs() < 1e-9
}

test "no answer is lost in a streak whose odds don't fit in a float" {
  // Each right answer multiplies the odds by 1000, and each wrong one about undoes that.
  sharp = Rates { prior: 0.5, learn: 0.001, guess: 0.001, slip: 0.001 }
  history = answers("1".repeat(150) + "0".repeat(each(0, 149, 150, 151, 200)))
  expect (chance_known(sharp, history) - plain.chance_known(sharp, history)).abs() < 1e-9
}

test "a short history's plain odds give exactly the same chance" (bytes: [u8; 4], bits: u32) {
  gains = Gains(rates_from(bytes))
  marks = List.filled_by(max_short, at => if (bits >> at) & 1 == 1 { "1" } else { "0" }).join("")

  // A streak at the start takes the odds up through the levels, and the rest may bring them down.
  for streak in [0, 8, 16, max_short] {
    history = answers("1".repeat(streak) + marks[streak..])
    for size in 0..=max_short {
      expect chance_after(gains, history[..size]) == follow(gains, history[..size]).chance()
    }
  }
}
