test "numbers from outside are checked" {
  expect Rates.checked(0.3, 0.1, 0.2, 0.05)
    == Rates { prior: 0.3, learn: 0.1, guess: 0.2, slip: 0.05 }

  bad = each(0.0, 1.0, -0.5, F64.nan(), F64.infinity())
  expect Rates.checked(bad, 0.1, 0.2, 0.1) is none
  expect Rates.checked(0.3, bad, 0.2, 0.1) is none
  expect Rates.checked(0.3, 0.1, bad, 0.1) is none
  expect Rates.checked(0.3, 0.1, 0.2, bad) is none
}

test "rates are refused unless knowing makes a right answer likelier" {
  expect Rates.checked(0.3, 0.1, 0.5, 0.5) is none
  expect Rates.checked(0.3, 0.1, 0.8, 0.4) is none
  expect Rates.checked(0.3, 0.1, 0.5, 0.499) is not none
}
