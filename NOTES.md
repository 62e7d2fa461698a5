# Notes

## Open questions
None.

## Rules that must always hold
1. Every answer that I give is used exactly once, and in the order that I gave it. Padding never counts as an answer, whoever's history is in the lane beside mine.
2. A right answer never leaves me worse off than a wrong one would, gives me an earlier review day, or gets a skill set aside that wouldn't have been. That holds whatever I answer afterward and whatever calls come between, fits and restarts included.
3. I'm never sent to practice or review a skill before I've mastered its prerequisites.
4. I'm told to stop only when I've mastered every skill and, if I ask with a day, none is due. Until then I have something to practice.
5. My chance of mastery is a number from 0 to 1, however long or odd my history is.
6. Enough wrong answers always take my mastery away, and a wrong answer never gives it to me if I've done no better than guessing. Only a bar that asks for no right answers lifts this.
7. A fit never judges me by a learning rate above its limit. So after one with the default options, a long enough run of wrong answers always brings my chance below 0.8, whatever the class answered.
8. No classmate's history weighs more in a fit than the limit, however long it is.
9. Having a skill set aside changes none of my chances, statuses or review days, nor what's due, nor my day to come back.
10. Restarting my reviews of a skill changes no history, chance, status or other review day.

## Other rules
- The model has no rate of forgetting. After a long run of right answers, it takes a long run of wrong ones to lose mastery.
- Mastery isn't permanent. Wrong answers or new rates can take it away, and lock the later skills that aren't mastered.
- Answers to a locked skill count, and can master it.
- Prerequisites that move ahead in the order of skills do so in the order of the `needs` that name them.
- A student who was never recorded is a beginner, and isn't in the report. Recording no answers puts them in it.
- Names are compared exactly. An answer has no id, so one that's recorded twice is two answers.
- A set rate that's above a fit's limit still counts as five observations at its own value. Only the fitted rate is held to the limit.
- A fit's last digits may change with the order of its sums.
- A day that's out of range panics even in a call with no answers, or with nothing to restart. A review day isn't cut short, so it can be later than 10,000,000.
- An unknown skill is reported before a day that goes backward.
- A restart ends a skill's being set aside, since it empties that day's sitting too.
