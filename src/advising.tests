import ./plain { answers }
import ./prerequisites { Skill }

test "the same streak is mastery only where guessing is hard" {
  typed = Rates { prior: 0.2, learn: 0.1, guess: 0.05, slip: 0.1 }
  expect Evidence(Gains(typed), answers("011")).meets(Bar {})
  expect not Evidence(Gains(Rates { ..typed, guess: 0.5 }), answers("011")).meets(Bar {})
}

test "wrong answers alone aren't mastery, however quickly others learn" {
  quick = Rates { prior: 0.5, learn: 0.9, guess: 0.3, slip: 0.2 }
  evidence = Evidence(Gains(quick), answers("000"))
  expect evidence.chance > 0.95
  expect not evidence.meets(Bar {})
  expect evidence.meets(Bar { right_answers: 0 })
}

// The next skill, where c needs a.
fn next_for(a: F64, b: F64, c: F64) -> Text? {
  syllabus = Syllabus([Skill { name: "a" }, Skill { name: "b" }, Skill { name: "c", needs: ["a"] }])
  evidence = [a, b, c].map(chance => Evidence { chance, answers: 1, right_answers: 1 })
  found = standings(syllabus, Bar {}, evidence)
  found[try choose(found)].skill
}

test next_for {
  0.2, 0.2, 0.9    => "a"
  0.2, 0.3, 0.9    => "b"
  0.9499, 0.3, 0.9 => "a"
  0.95, 0.3, 0.9   => "c"
  0.95, 0.3, 0.99  => "b"
  0.95, 1.0, 0.99  => none
}
