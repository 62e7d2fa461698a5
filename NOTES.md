# Notes

## Open questions
None.

## Rules that must always hold
1. Every answer that I give is used exactly once, and in the order that I gave it.
2. Padding never counts as an answer, whoever's history is in the lane beside mine.
3. A right answer never leaves me worse off than a wrong one would, whatever calls come between, fits and restarts included.
4. I'm never told to practice a skill before I've mastered its prerequisites.
5. I'm told to stop only when I've mastered every skill. Until then I have something to practice.
6. My chance of mastery is a number from 0 to 1, however long or odd my history is.
7. Enough wrong answers always take my mastery away, and a wrong answer never gives it to me if I've done no better than guessing. Only a bar that asks for no right answers lifts this.
8. A fit never judges me by a learning rate above its limit.
9. After a fit with the default options, a long enough run of wrong answers always brings my chance below 0.8, whatever the class answered.
10. When I ask with a day, I'm told to stop only if I've mastered every skill and none is due.
11. A right answer never gives me an earlier review day than a wrong one would, whatever I answer afterward and whatever calls come between, restarts included.
12. I'm never sent to review a skill before I've mastered its prerequisites.
13. A right answer never gets my skill set aside when a wrong one wouldn't have.
14. Having a skill set aside changes none of my chances, statuses or review days, nor what's due, nor my day to come back.
15. No classmate's history weighs more in a fit than the limit, however long it is.
16. Restarting my reviews of a skill changes no history, chance, status or other review day.

## Other rules
- A chance includes the chance of having learned from the latest answer, so even a wrong answer can raise it.
- The share of right answers is asked for only at the rates that README.md gives, so that slow starters aren't held back elsewhere.
- The model has no rate of forgetting. After a long run of right answers, it takes a long run of wrong ones to lose mastery.
- Mastery isn't permanent. Wrong answers or a new fit can take it away, and lock the later skills that aren't mastered.
- Answers to a locked skill count, and can master it.
- Skills are reported in the order given, except that prerequisites move ahead, in the order of the `needs` that name them. A tie for the next skill goes to the first.
- A student who was never recorded is a beginner, and isn't in the report. Recording no answers puts them in it.
- Names are compared exactly. An answer has no id, so one that's recorded twice is two answers.
- Until it's fitted or given rates, a skill has typical ones: prior 0.3, learn 0.1, guess 0.2 and slip 0.1. To take back rates that were set, set those.
- A set rate that's above a fit's limit still counts as five observations at its own value. Only the fitted rate is held to the limit.
- A fit's last digits may change with the order of its sums.
- A fit has no limit on the prior, and its limit on learning is one for all skills.
- A day outside 0 to 10,000,000 panics, as a bad bar does, even with no answers. That goes for today's day too, and for a restart's, even with nothing to restart. A review day isn't cut short, so it can be later than 10,000,000.
- An unknown skill is reported before a day that goes backward.
- The caller's `run` is only for passes. A lapse always takes two wrong answers, and setting a skill aside always takes five.
- A run doesn't carry over from one day to the next, and an answer without a day neither breaks one nor adds to it.
- A restart ends a skill's being set aside, since it empties that day's sitting too.
- The day to come back is today or earlier while anything is due.
- A right answer can bring the day to come back nearer, by mastering a skill and so putting it, or a later one, under review.
