// A small class works through a course on fractions. Comparing is a true-or-false question, so it's
// easy to guess. The other answers have to be typed.

import mastery { Answer, Course, Skill }

// Each student's answers, oldest first, where + is right and - is wrong.
const gradebook: [(Str, Str, Str)] = [
  ("Ann", "comparing", "-+-+++++++"),
  ("Ann", "adding", "---+++"),
  ("Ann", "dividing", "--++++"),
  ("Bo", "comparing", "+--+-+--++"),
  ("Cy", "comparing", "++++++"),
  ("Cy", "adding", "--------+++"),
  ("Cy", "dividing", "---"),
  ("Di", "comparing", "-+-++--+-"),
  ("Di", "adding", "-++++"),
  ("Ed", "comparing", "+-+--++++++++"),
  ("Ed", "adding", "-------"),
  ("Flo", "comparing", "-++-+--+-+++"),
]

fn percent(chance: F64) -> Text { "{(100.0 * chance).to_fixed(0)}%".pad_start(4) }

fn main() {
  var course = Course([
    Skill { name: "comparing" },
    Skill { name: "adding", needs: ["comparing"] },
    Skill { name: "dividing", needs: ["adding"] },
  ])

  for (student, skill, marks) in gradebook {
    answers = marks.bytes.map(mark => if mark == '+' { Answer.right } else { Answer.wrong })
    course.record(student, skill, answers)
  }

  for skill, fit in course.fit() {
    guess = percent(fit.rates.guess)
    slip = percent(fit.rates.slip)
    learn = percent(fit.rates.learn)
    Console.print("{skill.pad_end(9)}  guess{guess}  slip{slip}  learn{learn}")
  }

  for progress in course.report() {
    advice = if progress.next is some(skill) { "should practice {skill}" } else { "can stop" }
    Console.print("\n{progress.student} {advice}")
    for standing in progress.skills {
      Console.print(
        "  {standing.skill.pad_end(9)} {percent(standing.chance)}  {standing.status.name}"
      )
    }
  }
}
