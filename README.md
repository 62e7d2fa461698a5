# mastery
This Stet package helps an online course tell a lucky guess from real understanding. You give it each student's right and wrong answers by skill, and say which skills depend on which. It works out each student's chance of having mastered each skill, what they should practice next, and when they can stop. If you give it the day of each answer too, it brings mastered skills back for review.

The method is Bayesian knowledge tracing, in which a student either knows a skill or doesn't, and each answer is evidence of which. The package fits that model to your class by forward and backward passes, which run 8 answer histories at a time in SIMD lanes, on all cores. It uses no files, clock or network.

Start with the example below. Before you rely on the advice, read [Limits](#limits) and [What's proved](#whats-proved).

## Finding what to practice next
Make a `Course`, `record` answers as they come, `fit` it now and then, and ask for the students' progress. To try that, make a project, and add this package to it:

```sh
stet new school tool empty
cd school
stet add PATH/TO/THIS/FOLDER school/mastery
```

Put this in src/main.stet, and run it with `stet run src/main.stet`:

```stet
import school/mastery { Course, Skill }

fn main() {
  var course = Course([Skill { name: "counting" }, Skill { name: "adding", needs: ["counting"] }])
  course.record("ann", "counting", [:wrong, :right, :right, :right, :right])
  course.record("bo", "counting", [:wrong, :wrong, :wrong])
  course.record("bo", "counting", [:right])
  course.fit()

  Console.print("guess rate: {course.rates("counting").guess.to_fixed(2)}")
  for progress in course.report() {
    chance = course.chance(progress.student, "counting")
    Console.print("{progress.student}: {chance.to_fixed(2)}, next {progress.next else "nothing"}")
  }
}
```
```text
guess rate: 0.16
ann: 0.99, next adding
bo: 0.71, next counting
```

Ann has mastered counting, so she moves on to adding. Bo's one right answer could have been a guess, so he keeps practicing.

For a longer example, demo/main.stet takes a small class through a whole course. In this folder, run it with `stet run demo/main.stet`.

### The calls
| Call | What it does |
|-|-|
| `Course(skills, bar, spacing)` | Makes a course, or fails with `DuplicateSkill`, `UnknownSkill` or `PrerequisiteCycle`. The optional `Bar` says what counts as mastered, and the optional `Spacing` is for reviews. |
| `record(student, skill, answers)` | Adds answers, oldest first. They count at once, with no need for a new fit. |
| `fit(options)` | Fits every skill, and returns each one's `rates`, `answers`, `log_likelihood` and `converged`. The optional `FitOptions` has `max_guess` (0.5), `max_slip` (0.3), `max_learn` (0.3), `tolerance` and `max_rounds`. |
| `progress(student)` | Returns each skill's `chance` and `status`, and the `next` skill, which is none when practice can stop. |
| `report()`, `students()` | These return every student's progress, or just their names. |
| `chance(student, skill)`, `history(student, skill)` | These return one chance of mastery, or the answers behind it, without their days. |
| `rates(skill)` | Returns the skill's four rates. |
| `rates_for(student, skill)` | Returns the rates that this student is judged by. |
| `set_rates(skill, rates)` | Judges everyone by your own rates until the next fit, and makes every later fit lean toward them. `Rates.checked` makes rates from untrusted numbers. |

A call that names a skill fails with `UnknownSkill` if the course doesn't have it.

### What counts as mastered
A skill's `status` is `:mastered` when the student reaches the course's `Bar`. By default that takes a `chance` of 0.95 and one right answer (`right_answers`). Any other skill is `:ready` if its prerequisites are mastered, and theirs, all the way down, and `:locked` if they aren't. The next skill is the ready one with the highest chance.

Go by `status` and not by `chance`, because wrong answers don't add up to mastery. If a skill's learning rate is high enough, the model reads every wrong answer as a slip, and the chance reaches the bar for anyone who keeps going. That happens when `learn * (1 - guess) / (1 - guess - slip)` reaches the bar. After a default fit that's at most 0.75, so it takes a lower bar, higher limits or your own rates. At those rates a student is suspected of guessing, and hasn't mastered the skill, unless their share of right answers is at least halfway from `guess` to `1 - slip`. At other rates no share is asked for, so that slow starters aren't held back. A `Bar` whose `right_answers` is 0 turns this off.

### Rates and fits
A chance comes from a student's *history*, which is their answers for one skill, and from that skill's four rates. A skill has the typical rates until it's fitted or you set others.

| Rate | What it is | Typical value |
|-|-|-|
| `prior` | The chance of knowing the skill before any practice | 0.3 |
| `learn` | The chance of learning it after an answer | 0.1 |
| `guess` | The chance of a right answer from someone who doesn't know it | 0.2 |
| `slip` | The chance of a wrong answer from someone who does | 0.1 |

A fit finds the rates that best explain the class's answers, by these rules:
- It judges nobody by rates that were fitted to their own answers. Otherwise a right answer could raise the guess rate and cost a student their mastery. Students fall into five groups by name, and each group is judged by a fit to the other four. A student who is alone in a course keeps the rates that you set, or else the typical ones, as far as the limits allow.
- It counts the typical rates as five observations of each rate. The rates that you last set for a skill take their place in all of its later fits, each group's too. So a fit with no answers gives your rates, as far as its limits allow. Fitted rates never take that place by themselves. To take back rates that you set, set the typical ones.
- It keeps the rates within `max_guess`, `max_slip` and `max_learn`. Learning has a limit because answers can't tell a hard first question from quick learning, and at a high learning rate wrong answers count for almost nothing. `set_rates` takes any valid rates.
- It limits each history's weight to 20 answers, or if it's more, a tenth of the number of histories that the fit is given, rounded down. Empty histories don't count, and each group's fit counts for itself. A longer history is still used whole and in order, but all that it contributes is multiplied by the limit over its length. The fit finds the best rates by those weights. Its `answers`, its `log_likelihood` and all chances take every answer in full.

## Reviews
To find out whether a skill has stuck, record answers with their day, and ask for progress with today's. A `Day` is a whole number from 0 to 10,000,000, which you count from any start.

```stet
import school/mastery { Course, Skill }

fn main() {
  var course = Course([Skill { name: "counting" }, Skill { name: "adding", needs: ["counting"] }])
  course.record_on("ann", "counting", [:wrong, :wrong, :right, :right, :right, :right], day: 10)
  show(course, today: 12)
  show(course, today: 13)
  course.record_on("ann", "counting", [:right, :right], day: 13)
  show(course, today: 13)
}

fn show(course: Course, today: Int) {
  progress = course.progress_on("ann", today)
  come_back = if progress.come_back is some(day) { "day {day}" } else { "none" }
  Console.print("day {today}: next {progress.next else "nothing"}, review {come_back}")
}
```
```text
day 12: next adding, review day 13
day 13: next counting, review day 13
day 13: next adding, review day 19
```

| Call | What it does |
|-|-|
| `record_on(student, skill, answers, day)` | Does what `record` does, and adds the answers to that day's sitting. If the student has a later day for that skill, it fails with `EarlierDay`, which has the `day` and the `latest`, and nothing changes. An empty list's day is ignored. |
| `progress_on(student, today)` | Returns what `progress` does, with each skill's `review_day`, `is_due` and `is_set_aside`, and the day to `come_back`. For the `next` skill, due ones come before ready ones, and those that are set aside are passed over. Every recorded answer counts, even one from a later day. |
| `report_on(today)` | Returns the same for every student. |
| `restart_reviews(student, skill, day)` | Replaces all of the student's sittings for that skill with one empty sitting on any day that you give, which is then the review day. Later answers on that day join it, and earlier days are refused. Use it to put a mistyped day right. It changes no history, chance, status or other review day, and if they have no sitting for that skill, it changes nothing. |

A student's answers for one skill on one day are a *sitting*. It's a *pass* if it ends in a run of two right answers, and a *lapse* if it has two or more wrong ones. It can be both, or neither. Answers without a day count toward histories, chances and fits, but play no part in sittings.

Every skill on which a student has a sitting has a **review day**, mastered or not:
- With no pass, it's the day of the first sitting.
- Otherwise it's the day of the latest pass, plus a gap. Take the latest lapse on or before that pass, and count the days from the first pass on or after that lapse. With no such lapse, count from the first pass of all. The gap is twice that, but from 3 to 180 days.
- The first lapse after that pass brings the review day forward to its own day, if that's earlier.

So the days before a skill was learned don't put its review off.

You can choose the gaps and the run, as in `Course(skills, spacing: Spacing { shortest_gap: 7, longest_gap: 60, run: 3 })`. The run is only for passes, and doesn't carry over from one day to the next.

A skill is *under review* if it has a review day and is mastered, as are its prerequisites, all the way down. It's *due* if that day is today or earlier. Of the due skills that have no due prerequisite, direct or not, the next is the one with the earliest review day, and the first if there's a tie. The day to come back is the earliest review day among the skills under review, so it's today or earlier while anything is due. A review changes no chance or status, so it locks nothing, and `progress` and `report` ignore it.

### After a bad sitting
A skill is **set aside** for the day that you ask about if all of these are so, whatever its status:
- The student's latest sitting for it is on that day.
- That sitting has five or more wrong answers, in a row or not.
- That sitting isn't a pass, by the course's `run`.

The next skill is then chosen among the others, with due ones before ready ones and the same ties. A due skill that's set aside is still due, so the due skills that need it still wait for it. It locks nothing, and changes no chance, status or review day, nor the day to come back. Answers to it count as ever, so a student who keeps at it can still pass that day.

If there's no other skill to choose, `next` is the one that it would be with none set aside, since no `next` means that practice can stop. To send the student home instead, look at that skill's `is_set_aside`.

## Limits
These all follow from the rules above, but could surprise you or hurt a student.

### Mastery
- A guesser can still pass by a lucky streak, or by one right answer where almost nobody guesses right.
- One right answer can also pass where almost everybody seems to know the skill beforehand. A fit has no option to limit the `prior`, and one above about 0.97 can outlast ten wrong answers.
- Two students with the same answers can have different chances, most of all in a small class, since their groups are judged by different fits.

### Fits
- One student can still sway a small class, where 20 answers are a large share.
- A skill that really is learned at once gets too low a learning rate and too high a guess rate, and takes a few more right answers. For such a skill, raise the limit, as in `course.fit(FitOptions { max_learn: 0.999 })`. That raises it for every skill in the course.
- `set_rates` leaves nobody's answers out, so give it rates from other students, such as last term's. Saving `rates(skill)` and setting them would judge students by their own answers, in later fits too.

### Passing a review
- One answer a day never passes a review at the default run of two. An app that asks one question a day needs a `run` of 1.
- On true-or-false questions, someone who tosses a coin until a review is passed gets through with no lapse 7 times in 16. A higher `run` helps, but it's one for all skills.
- A dated placement test that's passed starts the count of days, which can put the first review off. If it shouldn't, record it without a day.

### Restoring a course
Histories have no days, and no call returns the days. So a course that's rebuilt from `history` has no reviews, and can tell a student to stop while skills are due.

To restore a course, keep your own log and replay it in order. Log the answers with their days, the rates that you set and the restarts of reviews. Log your fits too, since their place among the other calls decides the rates. Then make a new course in the same way, and repeat those calls.

## What's proved
These are proved of the code that callers run, for any input, provided that the call returns. `history` and `chance` are also proved never to panic, but the other calls are only tested for that. The rules hold for whatever bar, spacing and rates a course has. That their defaults are the numbers above is only tested.

**Histories**
- `record` puts the answers at the end of that student's history for that skill, and changes no other history and no rates. It fails only if the skill is unknown, and then changes nothing.
- `record_on` does the same, and adds the answers to that day's sitting and no other. It fails only for an unknown skill, or for answers on a day before the latest, and then changes nothing.
- No other call changes a history or the list of students. `set_rates` changes only its own skill's rates.

**Chances**
- A chance comes from applying each answer in the student's history once, in order, at that student's rates. It's always from 0 to 1. That each step is the model's formula is only tested.
- `progress` and `report` give exactly the chances that `chance` does, and the right count of answers. `report` has each recorded student once.

**Advice**
- A skill is mastered just when its chance and its right answers both reach the bar, and the student isn't suspected of guessing. The formula for that suspicion is only tested. Any other skill is ready just when its prerequisites are mastered, and theirs, all the way down.
- Those prerequisites are the ones in your list, with none dropped or added.
- Without a day, the next skill is the ready one with the highest chance. A tie goes to the one that `progress` lists first. There's a next skill unless every skill is mastered.

**Reviews**
- A review day is the one that the rules above give for all of the student's sittings (src/sittings.stet). Only `record_on` and `restart_reviews` can change it.
- `restart_reviews` replaces just that student's sittings for that skill, if they have any, and its day is then the review day. It changes no history, chance, status or other review day. It fails only if the skill is unknown, and then changes nothing.
- Only days from one pass to another, with no lapse in between, can make a gap longer than the shortest.
- `progress_on` and `report_on` give the same chances and statuses as `progress`. What's due, what's next and the day to come back are as described above.
- A skill is set aside just when the rule above says so. Being set aside changes no chance, status or review day, nor what's due, nor the day to come back.
- A skill that's set aside can still be next, but only if every other ready skill is set aside too, and every other due one is set aside or waiting for a due prerequisite.
- With a day, a student is told to stop just when every skill is mastered and none is due, whatever is set aside.
- No skill is due or next until its prerequisites are mastered.

**Fits**
- The fit that a group is judged by is given every history from the other four groups, once, and none from its own. The fit for the skill's rates is given everybody's, and `answers` counts them all.
- Each of those fits is given the rates that were last set for its skill, and no other call replaces them. That they count as five observations is only tested.
- After a fit, the skill's rates and every student's are within `max_guess`, `max_slip` and `max_learn`, even if there were no answers.
- Each history that a fit is given goes into one SIMD lane, whole and in order. Equal short ones can share a lane, which counts how many there are.
- In each lane, the forward and backward passes each use every answer once. Padding and the other lanes make no difference to its totals (src/one_lane.stet).
- A fit's limit on weight is the one above, for the histories that it's given. With that limit, the passes weigh each history as much as its answers or the limit, whichever is less, apart from rounding.

It isn't proved that a fit finds good rates. That it runs the passes on all of its lanes and with its limit, has the right formulas, weighs its counts of answers as the passes do, adds up the totals and finds the best rates is only tested. So are its `log_likelihood` and `converged`.

**A right answer does no harm** (fairness.stet). Take any series of calls of `record`, `record_on`, `restart_reviews`, `fit` and `set_rates`, and make any of one student's wrong answers right. For that student:
- No chance falls, even by a rounding error, no mastery is lost, and no skill becomes locked.
- No skill's review day comes earlier, and no skill is set aside that wouldn't have been.
- On any day when they'd have been told to stop, they still are.

They can still be told to come back sooner, since mastering a skill puts it under review. And the other calls have to stay the same, so this doesn't cover rates that you work out from the student's own answers and pass to `set_rates`.

**A long enough run of wrong answers brings a chance below 0.8** after a fit with the default options, whatever the student and their class answered before (wrong_runs.stet). That's proved only for a very long run: 650 wrong answers, and 650 more for each of the student's earlier answers. That 60, and 10 more for each, are enough is only tested. A single wrong answer can raise a chance, since the student may have learned from it.

## What's only tested
- The formulas for a chance and for the passes, and the counts that a fit makes of the lanes' totals. They're compared with a plain model that weighs every moment at which a student could have learned (src/plain.tests).
- A fit finds the rates that simulated answers came from, or the best within its limits, and `converged` says whether it settled. In drawn classes, no nearby rates are better by the plain model's weights, for the skill or for a group (tests/fits.tests). A fit climbs from four starts, and could still miss the best rates.
- At any rates, enough right answers give mastery, and enough wrong ones take it away. A wrong answer never gives it to someone who has done no better than guessing. The rules about wrong answers need a bar that asks for a right answer, as the default does.
- After a default fit and a long run of wrong answers, one right answer doesn't reach the default bar unless the guess rate is below 0.05.
- Names are spread evenly over the five groups.
- A list of skills is accepted unless it has a duplicate, an unknown need or a cycle, and skills keep their order except that prerequisites move ahead.

A whole course is also compared with a plain one that traces every history afresh (tests/plain_course.tests), and its reviews and bad days with a plain version that searches every dated answer (tests/plain_diary.tests).

To check all of this yourself, run `stet prove --thorough` and `stet test --thorough --scripts` in this folder.

## What's checked at run time
Sorting the skills isn't proved. Making a course checks that the sort kept every skill and put each after its prerequisites, and panics if it didn't.

The ranges of `Rates`, `Bar`, `FitOptions`, `Spacing` and `Day` are checked at run time, and building one that's out of range panics. Each rate and each limit on one is from 0.001 to 0.999, and guess and slip add up to less than 1. The same goes for `max_guess` and `max_slip`, so a `max_guess` of 0.7 or more needs a lower `max_slip` than the default. A bar's `chance` is above 0 and below 1. Each part of a `Spacing` is from 1 to 10,000, and the shortest gap can't exceed the longest. For a day from outside your program, `Day.of(number)` returns none if it's out of range.

## Speed
bench/term.stet is a term of a large course: 100,000 students, 60 skills and 40 million answers, recorded one at a time with the students interleaved. Build it with `stet build bench/term.stet -o tmp/term`, and run `tmp/term 100000`. If you add `dated`, it spreads the answers over 100 days, and asks for each report and progress with its day. These are the medians of five runs, on four cores with AVX-512:

| Part | Without days | Every answer dated |
|-|-|-|
| Recording 39 million answers | 1.9 s | 10 s |
| Four fits | 0.8 s | 0.8 s |
| Four reports, with reading and dropping them | 0.5 s | 0.9 s |
| The last million answers, each followed by the student's progress | 1.3 s | 3.6 s |
| Peak memory | 540 MB | 770 MB |

- Without days, about 410 MB of that peak is one report. To do without it, call `progress` for each of `students()`.
- Days take memory for each skill that a student has dated answers for, and none for each further sitting.
- Recording is quickest for the skill that the student began last, and for names of up to 15 bytes. Without days, it takes 9 s if students switch among all their skills at random (add `restless`), and 3 s with names of about 40 bytes (add `long-names`).
- With only AVX2, the fits take 7 s.
- The fits take about as long with a `max_learn` of 0.999 (add `no-learn-limit`).
- In a small class where many histories are over the limit on weight, weighing them adds up to 20% to a fit.
- If a skill already has answers, `set_rates` makes `progress` trace it afresh until the next fit, which is slower.

bench/main.stet records whole histories, and says how near a fit comes to the true rates.
