# Notes

## Rules that must always hold
- **Nobody lies:** not Twin, not Cousin, and not you.
- **Nobody peeks.** What Twin and Cousin say depends only on their own detail, the shelf and what
  has been said.
- **Sound reasoning names the right gift.** A gift is crossed out exactly when it contradicts
  something that was said, so the real gift never is.
- **Every shelf can be solved** within the turn limit, whichever gift of your color it is. In round
  1, any true remarks settle it. In rounds 7 and 8, careful play always wins.
- **A surprise has to be kept.** In rounds 7 and 8 you never win if Cousin knows the gift, and Twin
  never makes an unsafe remark when it has a true, safe one.
- **The game gives nothing away.** Until you name a gift, hints, refusals, warnings and being told
  that the round is lost depend only on your color and what has been said. So nothing tells you
  which gift it is, or whether Cousin knows, beyond what you could deduce.
- **A round is never called lost unfairly:** not while you could still win it, not in round 1, and
  not while you've only played carefully, or only made the remarks that a hint would suggest.
- **A hint keeps the most gifts winnable.** No true remark leaves a way to win for more gifts of
  your color. The one exception is that following the hints must never get a round called lost,
  even where another remark would keep more gifts winnable.
- **A stray name is harmless.** Typing a gift's name outside the name box never ends your game,
  takes a hint or costs a star, unless its first letter answers a question that's still standing.
- **Nothing happens out of sight.** The game never moves on while the window is too small.
  Otherwise it shows the whole shelf and, on your turn, every remark.

## Other rules

### Remarks
- "I knew you didn't know" and "I thought you might know" answer only the line just before, which
  has to be "I don't know". Like any remark out of turn, one that has nothing to answer is refused
  at no cost.
- Twin and Cousin also reason only from what a remark says, and not from why it was chosen. They
  rule a gift out whenever they can. In rounds 7 and 8, Twin chooses in that way among its safe
  remarks, or among all the true ones if none is safe. The talk goes on even once Cousin knows.
- Nobody speaks while the rules or the name box are open, or in the replay. Whoever was thinking
  starts their pause again when play goes on, as they do after a window that was too small.

### Hints
- A way to win is any true remarks of yours, or none, after which naming the gift would earn stars.
- Among remarks that keep as many gifts winnable, a hint prefers the *usual* remark, which you'd
  make by choosing as Twin does. Next comes a safe one (in rounds 7 and 8), then one that rules a
  gift out, and then the lowest number in the menu.
- At a *trap*, a hint keeps to the usual remark. That's where you've made only usual remarks, and
  the best ones from here on would get the round called lost for some gift that draws the same
  replies. Turn 2 of `--round 8 --seed 10659` is one.
- Once you know the gift, a hint says to name it, even in a lost round. If the turns ran out first,
  it says to guess.
- In rounds 7 and 8, a hint that suggests a remark first says "Nothing is safe now." if none is.
- In a round that's called lost, a hint that would suggest a remark says only that the round can't
  be won. It still corrects your marks and costs a star.

### Shelves
- Round 7 has 10 gifts. Round 8 has 12, and at least three have your color.

### The screen
- In a guided round and in the replay, the gifts that the latest line ruled out are highlighted.
- "This round can't be won now." isn't shown while anybody is thinking, after the last turn or in
  the replay.
- A refusal or a hint stays until another takes its place, somebody speaks, or the name box opens or
  closes. A question only covers it. The name box always opens empty.
- In rounds 7 and 8 the header reminds you that Cousin mustn't find out, and the rules have a second
  page. Enter and Escape both lead to it from the first. It appears by itself when round 6 leads to
  7, but not when a round is dealt again.
- A new game starts at round 1, with no page of rules.
- Only a new line or a replay step moves a conversation that you've scrolled.
- Marks, a half-typed name, a question and the scrolling all outlast a window that's too small. A
  wait that had already ended doesn't start again afterward.

### Enter and the questions
- Every Enter counts toward the quarter of a second in which the next can't leave the replay: even
  one that was ignored, that closed the rules, or that came while the window was too small.
- An ignored Enter isn't kept for later, but like any key it withdraws a question.
- A key or a paste that withdraws a question then does what it always does.
- A question's five seconds run from the key that last asked it, and a reply neither ends nor
  lengthens them. Once it lapses, it leaves the screen.
- The h that ends "watch" asks, but an h straight after it only asks again, since it may begin
  "hat". An n does answer the n that ends "apron", since no name begins with n.
