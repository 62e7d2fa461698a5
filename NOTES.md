# Notes

## Open questions
- **What counts as mastered?** SPEC.md doesn't say. It's a chance of at least 0.95 and at least one right answer, and the caller can change both. Where wrong answers alone would reach that chance, it also takes a share of right answers (README.md). Elsewhere it doesn't, so at a learning rate of 0.6 and a guess rate of 0.25, say, one right answer after many wrong ones is mastery. Asking for that share everywhere would stop this, but would hold back students who start slowly.
- **Should a fit's learning rate have a limit?** It has none, so on a skill that most students seem to learn at once, someone who is always wrong can have a chance of nearly 1, though they don't count as having mastered it. A limit would lower that chance, but would understate the rate of a skill that really is learned at once.
- **Should a fit be saved and restored?** There's no call for that, so a caller has to fit again. The obvious shortcut, `set_rates(skill, rates(skill))`, breaks rule 3: a lone student whose answers are `+---++-+` then has a chance of 0.71, and would have had 0.96 if the first were wrong. The package can't tell where a caller's rates came from. The alternative is a pair of calls that save and restore all five groups' rates.
- **Can a skill be forgotten?** SPEC.md names no rate for that, so the model has none. After a long run of right answers, it takes a long run of wrong ones to lose mastery.
- **Does "keep every answer" in the tuning ticket include a fit's last digits?** It's taken not to. The fit climbs by the same steps as before, but adds up in another order. Of 3,000 generated fits, all but 12 had rates within 0.000001 of the old ones, and none was off by as much as 0.001. At the same rates, every chance is the same to the last bit.

## Rules that must always hold
1. Every answer that I give is used exactly once, and in the order that I gave it.
2. Padding never counts as an answer, whoever's history is in the lane beside mine.
3. A right answer never leaves me worse off than a wrong one would, even after a new fit.
4. I'm never told to practice a skill before I've mastered its prerequisites.
5. I'm told to stop only when I've mastered every skill. Until then I have something to practice.
6. My chance of mastery is a number from 0 to 1, however long or odd my history is.
7. Enough wrong answers always take my mastery away, and a wrong answer never gives it to me if I've done no better than guessing. Only a bar that asks for no right answers lifts this.

## Other rules
- A chance includes the chance of having learned from the latest answer, so even a wrong answer can raise it.
- Mastery isn't permanent. Wrong answers or a new fit can take it away, and lock the later skills that aren't mastered.
- Answers to a locked skill count, and can master it.
- Skills are reported in the order given, except that prerequisites move ahead, in the order of the `needs` that name them. A tie for the next skill goes to the first.
- A student who was never recorded is a beginner, and isn't in the report. Recording no answers puts them in it.
- Names are compared exactly. An answer has no id, so one that's recorded twice is two answers.
- Until it's fitted, a skill has typical rates: prior 0.3, learn 0.1, guess 0.2 and slip 0.1. A fit gives each of those the weight of five observations, so a few answers can't make a rate extreme.
