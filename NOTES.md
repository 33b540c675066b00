# Notes

## Open questions
- **What does "I knew you didn't know" look back to?** Here it answers the line just before it,
  which has to be "I don't know", and it's about what the speaker knew before hearing that line.
- **How well must you play for a shelf to be solvable?** Here it's enough that each of your remarks
  rules out some gift, whenever one can. You never have to find a best remark, but a wasted turn can
  lose the round.

## Rules that must always hold
1. Nobody lies: not my twin, not my cousin, and not I.
2. My twin and my cousin don't peek. What each says depends only on their own detail, the shelf and
   what has been said.
3. A gift is crossed out if it contradicts something that was said, and only then.
4. The real gift is never crossed out, so if I reason correctly I name the right one.
5. Every shelf that I'm dealt can be solved within the turn limit, whichever gift of my color it is.
6. The game doesn't give the gift away. A hint or a refusal tells me only what I could have deduced.
