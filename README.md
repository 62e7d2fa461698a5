# mastery
A Stet package that tells a lucky guess from real understanding. Give it each student's right and wrong answers by skill, and which skills depend on which. It returns each skill's guessing, slipping and learning rates, every student's chance of mastery, and what each should practice next.

The method is Bayesian knowledge tracing: a hidden two-state model, fitted by forward and backward passes that run 16 histories at a time in SIMD lanes, on all cores. It uses no files, clock or network.

## Using it
Add it to your project with `stet add PATH/TO/THIS/FOLDER school/mastery`.

```stet
import school/mastery { Course, Skill }

fn main() {
  var course = Course([Skill { name: "counting" }, Skill { name: "adding", needs: ["counting"] }])
  course.record("ann", "counting", [:wrong, :right, :right, :right, :right])
  course.record("bo", "counting", [:wrong, :wrong, :wrong])
  course.record("bo", "counting", [:right])
  course.fit()

  Console.print("guess rate: {course.rates("counting").guess.to_fixed(2)}")
  for progress in course.report() {
    chance = course.chance(progress.student, "counting")
    Console.print("{progress.student}: {chance.to_fixed(2)}, next {progress.next else "nothing"}")
  }
}
```
```text
guess rate: 0.16
ann: 0.99, next adding
bo: 0.71, next counting
```

demo/main.stet takes a small class through a whole course. Build it with `stet build demo/main.stet -o tmp/demo`, and run `tmp/demo`.

| Call | What it does |
|-|-|
| `Course(skills, bar)` | Fails with `DuplicateSkill`, `UnknownSkill` or `PrerequisiteCycle`. The optional `Bar` says what counts as mastered: by default, a `chance` of 0.95 and one right answer (`right_answers`). |
| `record(student, skill, answers)` | Adds answers, oldest first. They count at once, with no need for a new fit. |
| `fit(options)` | Fits every skill, and returns each one's `rates`, `answers`, `log_likelihood` and `converged`. The optional `FitOptions` has `max_guess` (0.5), `max_slip` (0.3), `tolerance` and `max_rounds`. |
| `progress(student)` | Each skill's `chance` and `status` (`:locked`, `:ready` or `:mastered`), and the `next` skill, which is none when practice can stop. |
| `report()`, `students()` | Every student's progress, or just their names. |
| `chance(student, skill)`, `history(student, skill)` | One chance of mastery, and the answers behind it. |
| `rates(skill)` | Its `guess`, `slip` and `learn` rates, and the `prior` chance of knowing it beforehand. |
| `rates_for(student, skill)` | The rates that this student is judged by (see below). |
| `set_rates(skill, rates)` | Judges everyone by your own rates until the next fit. `Rates.checked` makes them from untrusted numbers. |

A call that names a skill fails with `UnknownSkill` if the course doesn't have it.

**Nobody is judged by rates that were fitted to their own answers.** Otherwise a right answer could raise the guess rate and cost a student their mastery. Students fall into five groups by name, and each group is judged by a fit to the other four. So two students with the same answers can have different chances, most of all in a small class.

## What's proved
- Recording puts answers at the end of that student's history for that skill, and changes no other history. A chance comes from applying each answer in the history once, in order. That each step is the model's formula is only tested.
- At the same rates, making any of a student's wrong answers right never lowers their chance, even by a rounding error, and never takes mastery away. Mastering more skills never locks one.
- A chance is always from 0 to 1, and working it out from a history never panics.
- A suggested skill is a ready one, and a skill is ready only if its prerequisites are mastered, and theirs, all the way down. There's a suggestion unless every skill is mastered. Turning your list of skills into that graph is only tested.
- When histories are packed into a block, each lane holds its whole history in order, and then only padding.

## What's only tested
- Each history goes into exactly one lane, and the SIMD passes count each answer once and padding never. They're compared with a plain model that weighs every moment at which a student could have learned (src/plain.tests).
- A fit leaves out the student's own answers, so a right answer does no harm through a fit either.
- A fit finds the rates that simulated answers came from. It climbs from four starts, and could still miss the best rates.
- `progress` and `report` use the right history and rates for each student and skill, and choose the ready skill with the highest chance.

The ranges of `Rates`, `Bar` and `FitOptions` are checked at run time, and building one that's out of range panics. Each rate is from 0.001 to 0.999, and guess and slip add up to less than 1.

## Speed
Build the benchmark with `stet build bench/main.stet -o tmp/bench`, and run `tmp/bench 100000`. That's 100,000 students, 20 skills and 40 million answers. On four cores with AVX-512, it records them in 0.7 s, fits in 3 s and reports in 0.7 s, in under 400 MB.
