# Notes

## Rules that must always hold
1. Nobody lies: not my twin, not my cousin, and not I.
2. My twin and my cousin don't peek. What each says depends only on their own detail, the shelf and
   what has been said.
3. A gift is crossed out if it contradicts something that was said, and only then.
4. The real gift is never crossed out, so if I reason correctly I name the right one.
5. Every shelf that I'm dealt can be solved within the turn limit, whichever gift of my color it is.
6. The game doesn't give the gift away. A hint or a refusal tells me only what I could have deduced.
7. In round 1, once I've used both turns I can always deduce the gift, whatever true things I said.
8. Typing a gift's name outside the name box never ends my game, takes a hint or costs a star.
9. The game never moves on while the window is too small, and otherwise it shows the whole shelf
   and, on my turn, every remark.

## Other rules
- In one turn everybody speaks once: you, then the twin, then the cousin. Round 1 has two turns,
  round 6 has four, and the others have three.
- You can name the gift at any time, even after the last turn. A name that isn't on the shelf costs
  nothing, and capitals don't matter.
- A wrong name or a lucky guess deals the same round again, on a new shelf.
- An untrue remark is refused, and doesn't use up the turn.
- A round is worth three stars. Any number of hints costs one, and any number of untrue remarks
  another. Nothing is saved between runs.
- A hint suggests what to do, and replaces your pencil marks with the right ones.
- "I knew you didn't know" answers only the line just before it, which has to be "I don't know". It's
  about what the speaker knew before hearing that line.
- You may reason from what a remark says, but not from why the speaker chose it. The same goes for
  the twin and the cousin.
- The twin and the cousin make a remark that rules out a gift whenever they can.
- At least two gifts have your color, and no two gifts share both a color and a price.
- Every round starts unsolved. In rounds 2 to 6 it's enough that each of your remarks rules out a
  gift whenever one can, but a wasted turn can lose.
- While the window is under 80 by 23, only Ctrl-C works. Marks, a half-typed name, a question and
  the scrolling are kept, and whoever was thinking starts their pause again afterward.
- q and h ask first, and act only if the very next key is the same one. Any other key, or a paste,
  withdraws the question and then does what it always does. A reply leaves it standing.
- The h that ends "watch" asks, but an h straight after it only asks again, since it may begin "hat"
  (rule 8). After a q or an h that ended no name, the same key is always the answer.
- The conversation returns to its end when anybody speaks or the replay moves a step. Otherwise it
  stays where you scrolled it.
