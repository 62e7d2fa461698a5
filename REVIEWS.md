# Reviews

## 2027-01-08, at f19070d: no bug found
I called the built package from another project.
- **Advice.** In 1,500 random courses, 31,000 results of `progress_on` matched a separate model that was written from README.md. They mixed odd names, repeated needs, ties, other bars and spacings, fits, `set_rates`, refused days and days up to 10,000,000. In 7,300 a skill was set aside. Reports, likelihoods and README.md's two examples matched too.
- **Fits.** In 1,200 classes simulated from known rates, every fit converged, and none scored worse than the true rates. Coin flips, all right, all wrong, extreme limits and a tolerance of 0 gave no panic or slow fit. Recording in another order changed only the last digits.
- **Size.** A million students, 100,000 students scattered over 100,000 skills, histories of two million answers, two million needs and a cycle of 200,000 skills each took under 4 s.

### For the owner to decide
Each of these follows the rules as written, but could hurt a user. Adding needs counting, `+` is a right answer and `-` a wrong one.

1. **In a course that's one chain, setting aside doesn't stop the fifteen wrong answers.** Counting has twenty `+` and adding `+++`, on day 0. On day 3, counting is set aside from the fifth `-`, but it stays `next` through all fifteen, since adding waits for it. An app that only follows `next` behaves as before the ticket. This is the open question in NOTES.md.
2. **One mistyped day shuts a student out of a skill.** Counting has `+++` on day 10, and `++` on day 1100 in place of 11. Its review moves to day 1280, and `-----` on day 13 fails with `EarlierDay`, as will every dated answer until day 1100. Nothing takes a day back, short of building the course again. Should something?
3. **A course that's restored from `history` loses its reviews, without warning.** Both skills have `+++` on day 0, so on day 30 both are due. `history` has no days, and after its answers are recorded in a new course and fitted, the student is told to stop, with no day to come back. The caller has to keep the days and use `record_on`, which README.md's advice on restarts doesn't say. Should it, or should a call return the days?
4. **One answer a day never passes a review.** After one `+` on each of days 0 to 29, counting has a chance of 1, but its review day is still 0, and it's still next ahead of adding. An app that asks one question a day needs a `run` of 1.
5. **Classmates with the same answers can get different advice.** After a fit to 30 students with ten answers each, at the typical rates, `-++` was mastery for some names and not for others in 21 of 200 classes. That's the price of judging nobody by their own answers.
6. **A high prior lets a lucky guess through, in an ordinary large class too.** You've settled that the prior has no limit, so this is only a further case. After a default fit to 20,000 students who get each of 20 questions right 70% of the time, `----------+` is mastery, with a chance of 0.961. With 300 students, ten questions and 80%, a first answer of `+` is.

## 2027-01-08, at 81d385b: no bug found
I read the code, and called the built package from another project, looking where the review above didn't.
- **Storage and the passes.** In 300 random series of 150 calls, 13,000 histories and chances matched a separate model. So did 4,800 sets of fitted rates, including those that leave out a group. The series had histories that end at the edges of a block, streaks of hundreds, extreme rates and limits, odd names, a history recorded onto itself, and copies of a course that were then changed apart.
- **Other builds.** Those series gave the same digits without AVX-512, on one core, in a development build and as JavaScript. I didn't try ARM, which this machine can't build for.
- **Fits to answers that don't follow the model.** Forty classes of up to four million answers, with forgetting, slow learning, mixed abilities or coin flips, each converged in under a second. In 150 small classes, twelve random starts never found better rates. A tolerance of 0 gave no panic in 12,000 fits, though half ran to `max_rounds` and said so. With 500,000 students and one or two answers each, a default fit can stop 0.1 short of a rate's best value, at almost the same score.
- **README.md's term** took the memory that it says, and about the time or less, with days and without.

### For the owner to decide
These too follow the rules as written, and are numbered on from those above.

7. **One student can change a whole class's mastery.** A fit weighs every answer alike, however many come from one student. Students `s0` to `s29` answer one skill, the even ones `+++` and the odd ones `-+-+++`. After a default fit, 15 are told to stop, and a first `+` from `ann` gives a chance of 0.653. If `zed` has also given 200 `-`, the guess rate falls from 0.5 to 0.005, 27 are told to stop, and that one `+` is mastery, at 0.999. If `zed` gave `+-` fifty times instead, only 2 are told to stop. Should one student's weight in a fit have a limit?
8. **A placement test puts the first review off for half a year.** Counting has `--` on day 0, and `++++` on day 90, when it's taught. Its first review is on day 270, since the 90 days of not knowing it count as days of remembering it. With all six answers on day 90, it's on day 93. Recording such a test without a day avoids this, which README.md doesn't advise.
9. **A fit throws away last term's rates for a skill that nobody has begun.** Adding is true or false, so it's given a prior of 0.1, learn 0.05, guess 0.5 and slip 0.1 by `set_rates`, and `+++` gives a chance of 0.523. After a fit in which only counting has answers, adding has the typical rates, and `+++` is mastery, at 0.983. README.md says that set rates last until the next fit, but not that this goes for a skill with no answers. Should such a skill keep them?
10. **A lucky guess passes a review.** Counting has the typical rates but a guess rate of 0.5, with eight `+` on day 0, and `-++` on day 90. Its next review is on day 270. Someone who tosses a coin until the review is passed gets that longest gap 7 times in 16. A higher `run` helps, but it's one for all skills.
