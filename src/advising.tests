import ./fitting { typical_rates }
import ./plain { answers }
import ./prerequisites { Skill }

fn is_mastery(rates: Rates, marks: Str) -> Bool {
  Evidence(Gains(rates), answers(marks)).meets(Bar {}, rates)
}

test "the same streak is mastery only where guessing is hard" {
  typed = Rates { prior: 0.2, learn: 0.1, guess: 0.05, slip: 0.1 }
  expect is_mastery(typed, "011")
  expect not is_mastery(Rates { ..typed, guess: 0.5 }, "011")
}

test "wrong answers alone aren't mastery, however quickly others learn" {
  quick = Rates { prior: 0.5, learn: 0.9, guess: 0.3, slip: 0.2 }
  evidence = Evidence(Gains(quick), answers("000"))
  expect evidence.chance > 0.95
  expect not evidence.meets(Bar {}, quick)
  expect evidence.meets(Bar { right_answers: 0 }, quick)
}

test "where the chance would pass anyone, it takes a share of right answers too" {
  // A guesser gets 25% right, and someone who knows gets 75%.
  quick = Rates { prior: 0.5, learn: 0.9, guess: 0.25, slip: 0.25 }
  expect is_mastery(quick, each("1100", "0011", "1111111110"))
  expect not is_mastery(quick, each("11000", "00011"))
}

test "elsewhere, a slow start isn't held against a student" {
  // Wrong answers lead to a chance of 0.945 here.
  rates = Rates { prior: 0.5, learn: 0.63, guess: 0.25, slip: 0.25 }
  expect is_mastery(each(rates, typical_rates), "0".repeat(50) + "1111")
}

test "wrong answers that lead to exactly the bar don't keep mastery" {
  // 0.57 * 0.55 / 0.33 is 0.95, but only until it's rounded.
  rates = Rates { prior: 0.99, learn: 0.57, guess: 0.45, slip: 0.22 }
  expect not is_mastery(rates, "1" + "0".repeat(2000))
}

// The next skill, where c needs a.
fn next_for(a: F64, b: F64, c: F64) -> Text? {
  syllabus = Syllabus([Skill { name: "a" }, Skill { name: "b" }, Skill { name: "c", needs: ["a"] }])
  evidence = [a, b, c].map(chance => Evidence { chance, answers: 1, right_answers: 1 })
  found = standings(syllabus, Bar {}, [typical_rates; 3], evidence)
  found[try choose(found, _ => false)].skill
}

test next_for {
  0.2, 0.2, 0.9    => "a"
  0.2, 0.3, 0.9    => "b"
  0.9499, 0.3, 0.9 => "a"
  0.95, 0.3, 0.9   => "c"
  0.95, 0.3, 0.99  => "b"
  0.95, 1.0, 0.99  => none
}
