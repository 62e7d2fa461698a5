// The rates that each student is judged by, on one skill.
//
// A student must not be judged by rates that were fitted to their own answers. An early right
// answer can raise the fitted guess rate, and so leave them worse off than a wrong one would have.
// So the students are split into groups, and each group's rates are fitted to everybody else's
// answers.

import parallel
import ./counting { Census, Entry, Roll, Sorted, histories_without }
import ./fitting { Fit, FitOptions }
import ./grouping { Group, group_of, groups }
import ./model { Answer, Gains, Rates }
import ./packing

// One skill's rates: its baseline, its rates for the whole class, and each group's.
pub type Calibration {
  // The rates that were last set, or else the typical ones. Each fit leans toward them.
  pub readonly baseline: Rates,

  pub readonly rates: Rates,
  pub readonly group_rates: [Rates; groups],
  pub readonly gains: [Gains; groups],
}
  claim every group, rates in @group_rates { identical(@gains[group], Gains(rates)) }

// Judges everyone by the same rates, and makes them the baseline.
pub fn Calibration.new(rates: Rates) -> Calibration {
  Calibration {
    baseline: rates,
    rates,
    group_rates: [rates; groups],
    gains: [Gains(rates); groups],
  }
}

pub fn Calibration.rates_for(self, student: Str) -> Rates { @group_rates[group_of(student)] }

pub data Refit { overall: Fit, calibration: Calibration }

// Whether these rates come from a fit that was given this baseline and each of these histories
// once, and nothing else.
pub spec fn are_fitted_to(
  rates: Rates,
  histories: [List<Answer>],
  baseline: Rates,
  options: FitOptions,
) -> Bool {
  opaque

  any roll: Roll {
    roll.is_of(histories) and is_fit_to(rates, roll, baseline, options)
  }
}

spec fn is_fit_to(rates: Rates, roll: Roll, baseline: Rates, options: FitOptions) -> Bool {
  packing.pack(roll) returns _
    and fitting.fit(packing.pack(roll), baseline, options) returns _
    and identical(rates, fitting.fit(packing.pack(roll), baseline, options).rates)
}

proof fn same_histories_give_same_rates(
  a: Rates,
  b: Rates,
  histories: [List<Answer>],
  baseline: Rates,
  options: FitOptions,
) {
  require are_fitted_to(a, histories, baseline, options),
    are_fitted_to(b, histories, baseline, options)

  claim identical(a, b)

  prove every one: Roll {
    every other: Roll {
      if one.is_of(histories) and other.is_of(histories) { identical(one, other) }
    }
  } by {
    counting.histories_have_one_roll(one, other, histories)
  }
}

// Whether each group's rates are fitted to all the other groups, and the skill's to everybody.
pub spec fn Calibration.is_fitted_to(self, entries: [Entry], options: FitOptions) -> Bool {
  are_fitted_to(@rates, histories_without(entries, none), @baseline, options)
    and every group, rates in @group_rates {
      are_fitted_to(rates, histories_without(entries, u8(group)), @baseline, options)
    }
}

// Whether the skill's rates and every group's are within a fit's limits.
pub spec fn Calibration.is_within(self, options: FitOptions) -> Bool {
  options.allows(@rates) and every rates in @group_rates { options.allows(rates) }
}

pub proof fn limits_cover_every_group(
  calibration: Calibration,
  entries: [Entry],
  options: FitOptions,
) {
  require calibration.is_fitted_to(entries, options)

  claim calibration.is_within(options)

  // The skill's rates and each group's come from separate fits, which all have the same options.
  fitted_rates_are_allowed(
    calibration.rates,
    histories_without(entries, none),
    calibration.baseline,
    options,
  )

  // A group's fit leaves out its own histories.
  prove every group, rates in calibration.group_rates { options.allows(rates) } by {
    fitted_rates_are_allowed(
      rates,
      histories_without(entries, u8(group)),
      calibration.baseline,
      options,
    )
  }
}

proof fn fitted_rates_are_allowed(
  rates: Rates,
  histories: [List<Answer>],
  baseline: Rates,
  options: FitOptions,
) {
  require are_fitted_to(rates, histories, baseline, options)

  claim options.allows(rates)
}

// Nothing that a group's students answer can change the rates that they're judged by.
pub proof fn own_group_has_no_say(
  a: Calibration,
  a_entries: [Entry],
  b: Calibration,
  b_entries: [Entry],
  group: Group,
  options: FitOptions,
) {
  require a.is_fitted_to(a_entries, options), b.is_fitted_to(b_entries, options)
  require counting.differ_only_in(a_entries, b_entries, group), identical(a.baseline, b.baseline)

  claim identical(a.group_rates[group], b.group_rates[group])

  counting.left_out_histories_are_ignored(a_entries, b_entries, group)
  same_histories_give_same_rates(
    a.group_rates[group],
    b.group_rates[group],
    histories_without(a_entries, group),
    a.baseline,
    options,
  )
}

// Each fit starts afresh. Starting from the overall rates, or from the last ones, would be faster,
// but would let a student's own answers back in.
pub fn refit(take census: Census, baseline: Rates, options: FitOptions) -> Refit {
  claim identical(result.calibration.baseline, baseline)
  claim result.calibration.is_fitted_to(census.entries(), options)
  claim identical(result.overall.rates, result.calibration.rates)
  claim result.overall.answers == counting.answers_in(census.entries())

  sorted = census.sorted()

  // The last fit leaves nobody out.
  fits = parallel.filled_by(
    groups + 1,
    left_out => fit_without(sorted, Group.of(left_out), baseline, options),
  )

  // Students are judged by the groups' fits, so the caller has to hear if one was cut short.
  overall = Fit { ..fits[groups], converged: fits.all(fit => fit.converged) }
  calibration = Calibration.by_group(baseline, overall.rates, fits[..groups])
  prove are_fitted_to(
    calibration.rates,
    histories_without(sorted.entries(), none),
    baseline,
    options,
  )
  prove every group, rates in calibration.group_rates {
    are_fitted_to(rates, histories_without(sorted.entries(), u8(group)), baseline, options)
  }

  prove calibration.is_fitted_to(sorted.entries(), options)
  Refit { overall, calibration }
}

fn Calibration.by_group(baseline: Rates, rates: Rates, fits: [Fit]) -> Calibration {
  require fits.size == groups

  claim identical(result.baseline, baseline) and identical(result.rates, rates)
  claim every group, own in result.group_rates { identical(own, fits[group].rates) }

  var calibration = Calibration { ..Calibration(rates), baseline }
  for group, fit in fits {
    calibration.group_rates[group] = fit.rates
    calibration.gains[group] = Gains(fit.rates)
  }

  calibration
}

fn fit_without(sorted: Sorted, left_out: Group?, baseline: Rates, options: FitOptions) -> Fit {
  claim are_fitted_to(
    result.rates,
    histories_without(sorted.entries(), left_out),
    baseline,
    options,
  )

  claim result.answers == histories_without(sorted.entries(), left_out).sum(history => history.size)

  roll = sorted.without(left_out)

  // A fit counts right and wrong answers, which add up to the histories' sizes.
  proof counting.answers_are_right_or_wrong(
    roll.counts,
    histories_without(sorted.entries(), left_out),
  )
  fitting.fit(packing.pack(roll), baseline, options)
}
