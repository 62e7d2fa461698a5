import ./plain { answers }
import ./plain_reviews { DatedAnswer }

fn review_day_after(spacing: Spacing, calls: [(Int, Str)]) -> Int {
  var schedule = Schedule(calls[0].0)
  for (day, marks) in calls { schedule.add(spacing, answers(marks), day) }
  schedule.review_day(spacing)
}

fn default_review_day(calls: [(Int, Str)]) -> Int { review_day_after(Spacing {}, calls) }

test "with no pass, the review day is that of the first sitting" {
  expect default_review_day([(5, "1"), (6, "1"), (9, "00"), (12, "110")]) == 5
}

test "the gap is twice the days since the first pass after the latest lapse, within its limits" {
  expect default_review_day([(5, "11"), (6, "11")]) == 9
  expect default_review_day([(5, "11"), (7, "11")]) == 11
  expect default_review_day([(5, "11"), (8, "00"), (9, "00"), (10, "11"), (20, "011")]) == 40
  expect default_review_day([(5, "11"), (10, "0011"), (20, "011")]) == 40
  expect default_review_day([(5, "11"), (96, "11")]) == 276
}

test "a first pass earns the shortest gap, however long ago the sittings before it were" {
  expect default_review_day([(5, "1"), (6, "11")]) == 9
  expect default_review_day([(5, "1"), (7, "11")]) == 10
  expect default_review_day([(5, "1"), (8, "00"), (10, "00"), (20, "011")]) == 23
  expect default_review_day([(5, "1"), (96, "11")]) == 99
}

test "a sitting that's both a lapse and a pass starts again from the shortest gap" {
  expect default_review_day([(0, "11"), (30, "01011")]) == 33
}

test "only the first lapse after a pass counts, and it never puts a review off" {
  expect default_review_day([(0, "11"), (30, "11"), (40, "0"), (50, "00"), (60, "00")]) == 50
  expect default_review_day([(0, "11"), (30, "11"), (100, "00")]) == 90
}

test "the largest choices work up to the last day" {
  widest = Spacing { shortest_gap: 1, longest_gap: 10_000, run: 10_000 }
  last = 10_000_000
  expect review_day_after(widest, [(0, "0"), (last, "1".repeat(9_999))]) == 0
  expect review_day_after(widest, [(0, "0"), (last, "1".repeat(70_000))]) == last + 1
  expect review_day_after(widest, [(0, "1".repeat(10_000)), (last, "1".repeat(70_000))])
    == last + 10_000
  expect review_day_after(widest, [(0, "0"), (last, "0".repeat(256) + "1".repeat(10_000))])
    == last + 1
}

type Few = Int where 0 <= it <= 3
data Step { wait: Few, answer: Answer }

// Small numbers, so that drawn sittings are often passes, and gaps reach both limits.
fn small_spacing(choices: [Few; 3]) -> Spacing {
  shortest_gap = 1 + choices[0]
  Spacing { shortest_gap, longest_gap: shortest_gap + 4 * choices[1], run: 1 + choices[2] }
}

test "a schedule agrees with a search of every answer" (choices: [Few; 3], steps: List<Step>) {
  spacing = small_spacing(choices)
  var day = 7, schedule = Schedule(day), log = List<DatedAnswer>()
  for at, Step { wait, answer } in steps {
    if at > 0 { day += [0, 0, 1, 3][wait] }
    schedule.add(spacing, [answer], day)
    log.push(DatedAnswer { day, answer })
    expect schedule.review_day(spacing) == plain_reviews.review_day(spacing, log)
  }
}

test "setting aside agrees with a search of every answer" (run: Few, marks: [Answer; 14]) {
  spacing = Spacing { run: 1 + run }
  first_sitting = each(0, 3, 9)
  var schedule = Schedule(7), log = List<DatedAnswer>()
  for at, answer in marks {
    day = if at < first_sitting { 7 } else { 8 }
    schedule.add(spacing, [answer], day)
    log.push(DatedAnswer { day, answer })
    for today in 6..=9 {
      expect schedule.is_set_aside(spacing, today)
        == plain_reviews.is_set_aside(spacing, log, today)
    }
  }
}

test "any number of wrong answers from five on sets a skill aside, and is still a lapse" {
  (spacing, wrongs) = (Spacing {}, each(5, 6, 256, 70_000))
  var schedule = Schedule(0)
  schedule.add(spacing, answers("11"), 0)
  schedule.add(spacing, answers("0".repeat(wrongs)), 1)
  expect schedule.is_set_aside(spacing, 1) and schedule.review_day(spacing) == 1
}
