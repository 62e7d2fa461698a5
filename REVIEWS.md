# Reviews

## 2027-01-08, at f19070d: no bug found
I called the built package from another project.
- **Advice.** In 1,500 random courses, 31,000 results of `progress_on` matched a separate model that was written from README.md. They mixed odd names, repeated needs, ties, other bars and spacings, fits, `set_rates`, refused days and days up to 10,000,000. In 7,300 a skill was set aside. Reports, likelihoods and README.md's two examples matched too.
- **Fits.** In 1,200 classes simulated from known rates, every fit converged, and none scored worse than the true rates. Coin flips, all right, all wrong, extreme limits and a tolerance of 0 gave no panic or slow fit. Recording in another order changed only the last digits.
- **Size.** A million students, 100,000 students scattered over 100,000 skills, histories of two million answers, two million needs and a cycle of 200,000 skills each took under 4 s.

### For the owner to decide
Each of these follows the rules as written, but could hurt a user. Adding needs counting, `+` is a right answer and `-` a wrong one.

1. **In a course that's one chain, setting aside doesn't stop the fifteen wrong answers.** Counting has twenty `+` and adding `+++`, on day 0. On day 3, counting is set aside from the fifth `-`, but it stays `next` through all fifteen, since adding waits for it. An app that only follows `next` behaves as before the ticket. This is the open question in NOTES.md.
2. **One mistyped day shuts a student out of a skill.** Counting has `+++` on day 10, and `++` on day 1100 in place of 11. Its review moves to day 1280, and `-----` on day 13 fails with `EarlierDay`, as will every dated answer until day 1100. Nothing takes a day back, short of building the course again. Should something?
3. **A course that's restored from `history` loses its reviews, without warning.** Both skills have `+++` on day 0, so on day 30 both are due. `history` has no days, and after its answers are recorded in a new course and fitted, the student is told to stop, with no day to come back. The caller has to keep the days and use `record_on`, which README.md's advice on restarts doesn't say. Should it, or should a call return the days?
4. **One answer a day never passes a review.** After one `+` on each of days 0 to 29, counting has a chance of 1, but its review day is still 0, and it's still next ahead of adding. An app that asks one question a day needs a `run` of 1.
5. **Classmates with the same answers can get different advice.** After a fit to 30 students with ten answers each, at the typical rates, `-++` was mastery for some names and not for others in 21 of 200 classes. That's the price of judging nobody by their own answers.
6. **A high prior lets a lucky guess through, in an ordinary large class too.** You've settled that the prior has no limit, so this is only a further case. After a default fit to 20,000 students who get each of 20 questions right 70% of the time, `----------+` is mastery, with a chance of 0.961. With 300 students, ten questions and 80%, a first answer of `+` is.
