import ./plain { answers, sample_of }

test "a student's answers go into every group's rates but their own" {
  var census = Census()
  census.add(group_of("ann"), answers("00111"))
  calibration = refit(census, fitting.typical_rates, FitOptions {}).calibration
  expect calibration.rates != fitting.typical_rates
  expect calibration.rates_for("ann") == fitting.typical_rates
  expect calibration.group_rates.count(rates => rates == calibration.rates) == groups - 1
}

test "numbered students are spread evenly over the groups" {
  var sizes = [0; groups]
  for number in 0..1000 { sizes[group_of("student{number}")] += 1 }
  expect sizes.all(size => 150 < size < 250)
}

test "a skill has converged only if each group's fit has too" {
  // Together these two answers move no rate by 0.02, but the right one alone moves the prior by
  // 0.06.
  options = FitOptions { tolerance: 0.03, max_rounds: 0 }
  expect fitting.fit(
    sample_of([answers("1"), answers("0")]),
    fitting.typical_rates,
    options,
  ).converged
  expect group_of("ann") != group_of("bo")

  var census = Census()
  census.add(group_of("ann"), answers("1"))
  census.add(group_of("bo"), answers("0"))
  expect not refit(census, fitting.typical_rates, options).overall.converged
}
