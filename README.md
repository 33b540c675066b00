# What Does Your Twin Know

A deduction game for the terminal. One gift on the shelf is for you. You know its color, your twin
knows its price, and from round 4 a cousin knows its wrapping. You take turns making true remarks,
such as "I don't know" and "I knew you didn't know", until you can type the gift's name. A replay
then shows what everyone could deduce after each line.

             $5     $10    $15     You know it's red: the kite or the mug.
    red      kite   mug            Twin: "I don't know."
    blue            hat    vase    At $5, Twin would know. So it's the mug!

There are eight rounds. In rounds 1, 4 and 7 the game crosses gifts out and says why. In the others
you hold the pencil. Round 1 forgives any true remark, but after that a wasted turn can lose.

In rounds 7 and 8 the gift is a surprise for Cousin, and you win only if Cousin doesn't know it when
you name it. A remark is *safe* if, once it's heard, each gift that's left with the speaker's detail
still shares its wrapping with another that's left. Twin keeps to safe remarks when it can. *Careful
play* is a true, safe remark each turn, which rules out a gift whenever a safe one can, and naming
the gift once you know it. Round 7 and both replays warn you under each unsafe line of yours.

If your turn comes and no true remarks could win the round, whichever gift of your color it is, the
game says "This round can't be won now.", and says it again on each later turn. That's only advice,
and you can play on. A round can also be lost before you're told. The game waits until no gift of
your color could be won, since telling you sooner would help to give the gift away.

A hint suggests the true remark that leaves a way to win for the most gifts of your color. It
doesn't know which is the real one, so it isn't sure to win. In a tie it prefers the *usual*
remark, which you'd make by choosing as Twin does. On a rare shelf there's a *trap*, where following
such hints from the start could get the round called lost. There a hint keeps to the usual remark.

You may reason from what a remark says, but not from why the speaker chose it.

## Playing

    stet build
    tmp/main                       # in a window under 80 by 23, the game says so and waits
    tmp/main --round 4 --seed 3    # start with the cousin, on shelves that repeat

| Key | What it does |
|-|-|
| 1 to 8 | Make a remark |
| Enter | Name the gift. You get one try. In the replay, go on |
| Arrows, Space | Move the pencil, and cross a gift out or bring it back |
| ← → | Step through the replay |
| ↑ ↓ | In the replay, scroll what everyone could deduce, if it doesn't fit |
| Page Up, Page Down | Scroll the conversation. A new line or a replay step returns to its end |
| h twice, q twice | Take a hint, quit. The first press asks. Any other key withdraws the question, and it lapses after five seconds |
| h | While Twin or Cousin is thinking, it only tells you to wait, and costs nothing |
| n twice | On the final score, start a new game. It asks first too |
| ? | Read the rules |
| Ctrl-C | Quit at once |

So that a doubled or held Enter doesn't skip the verdict, Enter can't leave the replay in its first
second, or within a quarter of a second of another Enter. A stray Enter that's slower than that does
leave it. And for the five seconds that a question stands, a name that begins with its key answers
it, as "quilt" does after q. Both waits stop while the window is too small, and start again in full
afterward.

## What's proved

The proofs are about the game's state. They stop where that's put into words or drawn, and they
don't rule out a panic.

- Every remark that's spoken is true, whoever makes it. "I knew you didn't know" and "I thought you
  might know" always follow an "I don't know", and are about the person who said that, just before
  they did. On your turn, no true remark is refused.
- Your twin and your cousin don't peek. Each would say the same for any other real gift that has
  their detail.
- In rounds 7 and 8, Twin's remark is safe whenever it has a true, safe one. It then rules out a
  gift if a safe one can.
- The game rules a gift out exactly when it contradicts a line, and never rules out the real gift.
  That holds after each line, so it covers the replay too.
- Everybody speaks once in a turn, in order, and the talk ends exactly at the round's turn limit.
- No two gifts on a shelf share a name, or both a color and a price. At least two have your color.
- Only a gift's whole name counts as your try, and that's the gift that is judged. It wins exactly
  when it's the only one of your color that's left and, in rounds 7 and 8, Cousin doesn't know it.
  Only a win leads on to the next round. If you deduced it but Cousin knows, the verdict has the
  first line after which Cousin knew.
- In rounds 7 and 8, a line has a warning exactly when it's an unsafe one of yours. That lists just
  the gifts of your color that it left alone in their wrapping.
- If it's your turn and you don't know the gift, a hint suggests a true remark or, exactly when the
  round has been called lost, gives it up. Except at a trap, no true remark leaves more gifts of
  your color winnable. At a trap it's the usual remark, and so it is whenever that's as good as any.
  With a remark, the hint says that nothing is safe exactly when that's so.
- While Twin or Cousin is thinking, a hint only says to wait, and changes nothing else. At any other
  time it corrects your marks.
- The game calls a round lost as soon as your turn comes back and no gift of your color that's left
  could be won, given the replies that Twin and Cousin would really make. It never takes that back,
  and nothing that you say or name afterward wins the round.
- Round 1 is never called lost. Nor is a round in which you've only played carefully, or one in
  which you've only made the remark that a hint suggests on each turn.
- Hints, refusals, warnings, a misspelled name and whether the round is called lost don't give the
  gift away. They'd all be the same for any other gift of your color that drew the same replies,
  even if Cousin would know one of the two and not the other.

The compiler also checks that the function which reveals the gift is reached only from the box where
you type a name, and that every round comes from the dealer.

## What's checked on every deal

A shelf is dealt only if a search shows that it can be solved in time, for every gift of your color.
It's proved that the search's answer holds in play. Up to round 6, if each of your remarks rules out
a gift whenever one can, you'll know the gift by the end of the last turn. In round 1 you'll know it
whichever true remarks you make. In rounds 7 and 8, careful play always has a safe remark to make,
and always wins. You needn't hurry to name the gift, so long as you say nothing more.

In those two rounds the search also has to find that saying only "I don't know" loses for every gift
of your color, and that playing as in round 6 can lose for at least one. That those games really are
lost is only tested.

## What's only tested

- That the screen tells the truth. A test player reads the shelf, the header and the sentences from
  the screen, and plays every round with a slow, separate model of a listener. The crosses, reasons,
  warnings, hints, verdict and replay have to agree with that model. It plays several shelves of
  each round, at 80 by 24. The whole shelf and every remark are also looked for at sizes from 80 by
  23 up.
- Which remark Twin and Cousin prefer. In rounds 7 and 8 a slow model predicts each reply and
  verdict, in every careful conversation on a dozen shelves of each, and in every conversation on
  one more.
- How a hint breaks other ties, and that it sees a trap only where there is one. The slow model
  predicts each hint, in every conversation on eight shelves of each round and on five with a trap.
- That "This round can't be won now." is on the screen on your turns of a round that's called lost,
  and what takes its place. The slow model also says when a round ought to be called lost, in every
  conversation on a few shelves of each round.
- That a window that's too small holds the game, and gives it back as it was.
- That a name typed outside the name box never quits, takes a hint or starts a new game. Every name
  is tried, straight after every other. If you've pressed q or h yourself in the last five seconds,
  a name that begins with that letter does answer the question.
- When Enter leaves the replay, and when a question lapses. Both are tried with random keys, pauses
  and changes of the window's size.
- That the screen doesn't give the gift away. Games that you can't yet tell apart are played side by
  side, and have to match in their text, styles, keys and pauses.
- That each sentence, each remark in a hint and each reason means what its remark does. These are
  tried for every speaker and remark.
- That the dealer finds a shelf at all, and, in round 1, that it draws fairly between two gifts of
  your color. A script checks that rounds 7 and 8 are dealt in under a second.
- The number of gifts, the rules pages, the keys, the pencil, the scrolling, the stars, and that a
  lost round gets a new shelf.
