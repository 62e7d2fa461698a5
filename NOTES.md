# Notes

## Rules that must always hold
1. Every answer that I give is used exactly once, and in the order that I gave it.
2. Padding never counts as an answer, whoever's history is in the lane beside mine.
3. A right answer never leaves me worse off than a wrong one would.
4. I'm never told to practice a skill before I've mastered its prerequisites.
5. I'm told to stop only when I've mastered every skill. Until then I have something to practice.
6. My chance of mastery is a number from 0 to 1, however long or odd my history is.
