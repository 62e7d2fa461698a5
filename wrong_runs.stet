// Proves that after a course is fitted with the default options, a long enough run of wrong answers
// brings a student's chance below 0.8, whatever anybody answered before it.

part of mastery

// Fits any course, records more of a student's answers, and returns their chance.
fn chance_after_default_fit(edit course: Course, student: Str, skill: Str, more: [Answer]) -> F64 {
  claim if succeeds and tracing.ends_in_long_run(course.history(student, skill)) { result < 0.8 }

  course.fit()
  course.record(student, skill, more)
  proof tracing.long_run_lowers_chance(
    course.rates_for(student, skill),
    course.history(student, skill),
  )
  course.chance(student, skill)
}
