# Notes

## Rules that must always hold
- **Nobody lies:** not Twin, not Cousin, and not you.
- **Nobody peeks.** What Twin and Cousin say depends only on their own detail, the shelf and what
  has been said.
- **Sound reasoning names the right gift.** A gift is crossed out exactly when it contradicts
  something that was said, so the real gift never is.
- **Every shelf can be solved** within the turn limit, whichever gift of your color it is. In round
  1, any true remarks settle it. In rounds 7 and 8, careful play always wins.
- **A surprise has to be kept.** In rounds 7 and 8 you never win if Cousin knows the gift, and Twin
  never makes an unsafe remark when it has a true, safe one.
- **The game gives nothing away.** Until you name a gift, hints, refusals, warnings and being told
  that the round is lost depend only on your color and what has been said. So nothing tells you
  which gift it is, or whether Cousin knows, beyond what you could deduce.
- **A round is never called lost unfairly:** not while you could still win it, not in round 1, and
  not while you've only played carefully, or only made the remarks that a hint would suggest.
- **A hint keeps the most gifts winnable.** No true remark leaves a way to win for more gifts of
  your color. The one exception is that following the hints must never get a round called lost,
  even where another remark would keep more gifts winnable.
- **A stray name is harmless.** Typing a gift's name outside the name box never ends your game,
  takes a hint or costs a star, unless its first letter answers a question that's still standing.
- **Nothing happens out of sight.** The game never moves on while the window is too small.
  Otherwise it shows the whole shelf and, on your turn, every remark.

## Other rules
- In one turn everybody speaks once: you, then the twin, then the cousin. Round 1 has two turns,
  round 6 has four, and the others have three.
- You can name the gift at any time, even after the last turn. A name that isn't on the shelf costs
  nothing, and capitals don't matter.
- A wrong name, a lucky guess or a spoiled surprise earns no stars, and deals the same round again
  on a new shelf. The surprise is spoiled if you deduce the gift, but Cousin knows it when you name
  it. That verdict gives the first line after which Cousin knew. The talk goes on even if Cousin
  knows.
- An untrue remark is refused, and doesn't use up the turn.
- A round is worth three stars. Any number of hints costs one, and any number of untrue remarks
  another. Nothing is saved between runs.
- A hint suggests what to do, and replaces your pencil marks with the right ones. Its remark is a
  true one that leaves a way to win for the most gifts of your color. Among those it prefers the
  usual remark, then a safe one (in rounds 7 and 8), then one that rules a gift out, and then the
  lowest number in the menu. The usual remark is the one that you'd make by choosing as the twin
  does.
- If you've made only the usual remarks, and hints chosen in that way would get the round called
  lost for some gift that draws the same replies, a hint keeps to the usual remark.
- In rounds 7 and 8, if a remark is due and none is safe, a hint first says "Nothing is safe now."
  No remark is due once you know the gift.
- While the twin or the cousin is thinking, h shows "Wait for the answer." at once, even if you know
  the gift. It asks nothing, costs nothing and changes no mark.
- A way to win is any true remarks of yours, or none, after which naming the gift would earn stars,
  given the replies that the twin and the cousin would really make.
- A round is plainly lost once your turn comes and there's no way to win for any gift of your color
  that's left. If one of them has a way, you aren't told, even when the real gift has none, since
  that would say which gift it isn't.
- Once a round has been called lost it stays so, even if a later reply opens a way to win for
  another gift of your color.
- From then on, each turn of yours says "This round can't be won now." where it would ask you to say
  something. That's only advice, and costs no star. Hints, refusals, questions and the name box take
  its place, and it isn't shown while anybody is thinking, after the last turn or in the replay.
- In such a round, a hint that would suggest a remark gives that whole line instead, with no
  "Nothing is safe now." It corrects your marks and costs a star as ever.
- "I knew you didn't know" answers only the line just before it, which has to be "I don't know".
  It's about what the speaker knew before hearing that line.
- You may reason from what a remark says, but not from why the speaker chose it. The same goes for
  the twin and the cousin.
- The twin and the cousin make a remark that rules out a gift whenever they can. In rounds 7 and 8
  the twin chooses in that way among its safe remarks, or among all the true ones if none is safe.
- A remark is safe if, once it's heard, each gift that's left with the speaker's detail still shares
  its wrapping with another that's left. An unsafe remark costs nothing by itself.
- Careful play, in rounds 7 and 8, is a true, safe remark each turn, which rules out a gift whenever
  a safe one can, and naming the gift once you know it.
- At least two gifts have your color, and no two gifts share both a color and a price. Round 7 has
  10 gifts. Round 8 has 12, and at least three have your color.
- On each shelf of rounds 7 and 8, careful play always has a safe remark to make. Saying only "I
  don't know" loses for every gift of your color, and playing as in round 6 can lose for at least
  one. A deal takes under a second.
- In round 7, and in the replay of rounds 7 and 8, each unsafe line of yours has a warning under it.
  That lists the gifts of your color that were then left alone in their wrapping.
- In rounds 7 and 8 the rules have a second page. Enter and Escape both lead to it from the first,
  and it appears by itself when round 6 leads to 7, but not when a round is dealt again.
- During play in rounds 7 and 8, the header reminds you that Cousin mustn't find out.
- Every round starts unsolved. In rounds 2 to 6 it's enough that each of your remarks rules out a
  gift whenever one can, but a wasted turn can lose.
- While the window is under 80 by 23, only Ctrl-C works. Marks, a half-typed name, a question and
  the scrolling are kept. Whoever was thinking starts their pause again afterward, and so does any
  other wait that hadn't ended.
- Enter doesn't leave the replay in its first second, or within a quarter of a second of another
  Enter. That may be one that was itself ignored, that closed the rules, or that came while the
  window was too small. An ignored Enter isn't kept for later, but like any key it withdraws a
  question.
- q, h and the final score's n ask first, and act only if the very next key is the same one. Any
  other key, or a paste, withdraws the question and then does what it always does. The question
  lapses five seconds after the key that last asked it, and leaves the screen. A reply neither ends
  nor lengthens that time.
- The h that ends "watch" asks, but an h straight after it only asks again, since it may begin "hat".
  After a q or an h that ended no name, the same key is the answer if it's in time. So is
  an n after any n, even the one that ends "apron", since no name begins with n.
- The conversation returns to its end when anybody speaks or the replay moves a step. Otherwise it
  stays where you scrolled it.
