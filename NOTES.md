# Notes

## Open questions
- **What does "I knew you didn't know" look back to?** Here it answers the line just before it,
  which has to be "I don't know", and it's about what the speaker knew before hearing that line.
- **How well must you play for a shelf to be solvable?** Here it's enough that each of your remarks
  rules out some gift, whenever one can. You never have to find a best remark, but a wasted turn can
  lose the round. Saying "I don't know" until you do know loses about a third of round 1's shelves
  (`--seed 0` is one) and half of round 6's. The dealer could insist that this wins too.
- **May you reason from which remark the twin chose?** Here you may not. The twin prefers its remarks
  in a fixed order, so a player who learns it can be sure of the gift early, on up to a quarter of a
  round's shelves, and is told that it was a lucky guess. The twin could choose at random.
- **Should a small terminal be refused?** Here the game goes on, and marks what it cuts with "…".
  Round 6 loses remarks from the menu below 23 rows, and gifts from the shelf below 16, so you can
  reason from half a shelf. It could ask for a larger window.
- **Should q ask before it quits?** Here it doesn't. If you type "quilt" without first pressing
  Enter, the game ends and its stars are lost, and "hat" or "watch" takes a hint.
- **Should a new line bring the conversation back to its end?** Here it stays where you scrolled it,
  even when you speak or step through the replay, so the latest lines can be out of sight.

## Rules that must always hold
1. Nobody lies: not my twin, not my cousin, and not I.
2. My twin and my cousin don't peek. What each says depends only on their own detail, the shelf and
   what has been said.
3. A gift is crossed out if it contradicts something that was said, and only then.
4. The real gift is never crossed out, so if I reason correctly I name the right one.
5. Every shelf that I'm dealt can be solved within the turn limit, whichever gift of my color it is.
6. The game doesn't give the gift away. A hint or a refusal tells me only what I could have deduced.

## Other rules
- In one turn everybody speaks once: you, then the twin, then the cousin. Round 1 has two turns,
  round 6 has four, and the others have three.
- You can name the gift at any time, even after the last turn. A name that isn't on the shelf costs
  nothing, and capitals don't matter.
- A wrong name or a lucky guess deals the same round again, on a new shelf.
- An untrue remark is refused, and doesn't use up the turn.
- A round is worth three stars. Any number of hints costs one, and any number of untrue remarks
  another. Nothing is saved between runs.
- A hint suggests what to do, and replaces your pencil marks with the right ones.
- Listeners learn only from what a remark says, and not from the speaker's choice of that remark.
- The twin and the cousin make a remark that rules out a gift whenever they can.
- At least two gifts have your color, and no two gifts share both a color and a price.
