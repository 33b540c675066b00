# What Does Your Twin Know

This is a deduction game for the terminal. One gift on a shop's shelf is for you. You know its
color, and your twin, played by the computer, knows its price. Neither of you may say what you were
told, so you take turns making true remarks such as "I don't know." Each remark can rule gifts out
for a careful listener, until you can name the one that's yours.

## Starting the game

You need Stet, and a terminal of at least 80 columns by 23 rows. Build the game and run it:

    stet build
    tmp/main

Add `--round 4` to start at a later round, or `--seed 3` to get the same shelves every time. Nothing
is saved between runs.

## A first round

    tmp/main --round 1 --seed 1

1. Press Enter to close the rules. The game says "You know it's yellow." and shows this shelf, so
   your gift is the oboe or the robot.

                 $5       $10      $15      $20
        red      atlas    apron    clock    ·
        yellow   oboe     ·        ·        robot
        green    jigsaw   ·        ·        ·
        blue     ·        easel    watch    lamp

2. Press 1 to say "I don't know." The game crosses out the jigsaw, because you would have known if
   the gift were green.
3. Wait a moment, and Twin says "I knew you didn't know." At $5 the gift might have been the jigsaw,
   and Twin couldn't have been sure of that. So the atlas and the oboe are crossed out, and the
   robot is the only yellow gift left.
4. Press Enter, type `robot`, and press Enter again. The verdict is "Yes, it's the robot!", and you
   win three stars.

A replay follows, which shows what everyone could deduce after each line. Press Enter to go on to
round 2, or q twice to quit.

## How to play

In each turn you speak first, and then the others reply. Round 1 has two turns, round 6 has four,
and the others have three. You may reason from what a remark says, but not from why the speaker
chose it. If you try a remark that isn't true, the game refuses it and it's still your turn.

You can name the gift at any time, even after the last turn, but you get only one try. Capitals
don't matter, and a name that isn't on the shelf costs nothing. You win if the talk has left just
that one gift of your color. After a wrong name or a lucky guess, you earn no stars and play the
round again on a new shelf.

A round is worth three stars. Taking any number of hints costs one, and trying any number of untrue
remarks costs another.

| Key | What it does |
|-|-|
| 1 to 8 | Make a remark from the menu. |
| Enter | Name the gift, or go on from the replay. |
| Escape | Close the name box without naming a gift. |
| Arrows, Space | Move the pencil, and cross a gift out or bring it back. |
| ← → | Step through the replay. |
| ↑ ↓ | In the replay, scroll what everyone could deduce, if it doesn't fit. |
| Page Up, Page Down | Scroll the conversation. A new line or a replay step returns to its end. |
| h twice | Take a hint. |
| q twice | Quit. |
| n twice | On the final score, start a new game. |
| ? | Read the rules. |
| Ctrl-C | Quit at once. |

### The eight rounds

In rounds 1, 4 and 7 the game crosses gifts out and says why. In the others you do that yourself,
with the pencil. Round 1 forgives any true remark, but after that a wasted turn can lose, so choose
a remark that rules a gift out whenever you can. From round 4 your cousin joins in, who knows the
gift's wrapping and speaks after Twin.

In rounds 7 and 8 the gift is a surprise for Cousin. If Cousin knows it when you name it, the
surprise is spoiled, and you earn no stars and play the round again. A remark is *safe* if, once
it's heard, each gift that's left with the speaker's detail still shares its wrapping with another
that's left. Twin keeps to safe remarks when it can. An unsafe remark costs nothing by itself, but
you get a warning under it in round 7 and in the replay of both rounds.

You'll always win those two rounds by *careful play*. That means making a true, safe remark each
turn, one that rules a gift out if a safe one can, and naming the gift once you know it.

### If you get stuck

A hint corrects your pencil marks and tells you what to do next. It looks for the remark that leaves
a way to win for the most gifts of your color. It doesn't know which gift is the real one, so it
isn't sure to win. While Twin or Cousin is thinking, h only tells you to wait, and costs nothing.

If your turn comes and no true remarks could win, whichever gift of your color it is, the round is
*called lost*. The game says "This round can't be won now." on that turn and each later one. That
costs nothing, and you can play on. A round can also be lost before you're told, because telling
you sooner would help to give the gift away.

### Stray keys

The first press of q, h or n only asks a question, and the same key again answers it. Any other key
withdraws the question, and it lapses after five seconds. While it stands, a name that begins with
its key does answer it, as "quilt" does after q.

So that a doubled or held Enter doesn't skip the verdict, Enter can't leave the replay in its first
second, or within a quarter of a second of another Enter. A stray Enter that's slower than that does
leave it.

If the window gets too small, the game says so and waits, and only Ctrl-C works. Any of these waits
that hadn't ended starts again in full afterward.

## What's proved

`stet prove` checks the proofs. They're about the game's state, so they stop where that's put into
words or drawn, and they don't rule out a panic.

- Every remark that's spoken is true, whoever makes it. "I knew you didn't know" and "I thought you
  might know" always follow an "I don't know", and are about the person who said that, just before
  they did. On your turn, no true remark is refused.
- Twin and Cousin don't peek. Each would say the same for any other real gift that has their detail.
- In rounds 7 and 8, Twin's remark is safe whenever it has a true, safe one. It then rules out a
  gift if a safe one can.
- The game rules a gift out exactly when it contradicts a line, and never rules out the real gift.
  That holds after each line, so it covers the replay too.
- Everybody speaks once in a turn, in order, and the talk ends exactly at the round's turn limit.
- No two gifts on a shelf share a name, or both a color and a price. At least two have your color.
- Only a gift's whole name counts as your try, and that's the gift that is judged. It wins exactly
  when it's the only one of your color that's left and, in rounds 7 and 8, Cousin doesn't know it.
  Only a win leads on to the next round. If you deduced it but Cousin knows, the verdict has the
  first line after which Cousin knew.
- In rounds 7 and 8, a line has a warning exactly when it's an unsafe one of yours. The warning
  lists just the gifts of your color that the line left alone in their wrapping.
- If it's your turn and you don't know the gift, a hint suggests a true remark, unless the round has
  been called lost, when it says that. With a remark, it says that nothing is safe exactly when
  that's so.
- No true remark leaves a way to win for more gifts of your color than a hint's does, unless the
  hint finds that following such remarks could get the round called lost. Then, and whenever it's as
  good as any other, the hint gives the remark that you'd make by choosing as Twin does.
- While Twin or Cousin is thinking, asking for a hint only tells you to wait, and changes nothing
  else. At any other time it asks first, and the hint corrects your marks once you've answered.
- The game calls a round lost as soon as your turn comes back and no gift of your color that's left
  could be won, given the replies that Twin and Cousin would really make. It never takes that back,
  and nothing that you say or name afterward wins the round.
- Round 1 is never called lost. Nor is a round in which you've only played carefully, or one in
  which you've only made the remark that a hint suggests on each turn.
- Hints, refusals, warnings, a misspelled name and whether the round is called lost don't give the
  gift away. They'd all be the same for any other gift of your color that drew the same replies,
  even if Cousin would know one of the two and not the other.

The compiler also checks that the function which reveals the gift is reached only from the box where
you type a name, and that every round comes from the dealer.

## What's checked on every deal

A shelf is dealt only if a search shows that it can be solved in time, for every gift of your color.
It's proved that the search's answer holds in play. Up to round 6, if each of your remarks rules out
a gift whenever one can, you'll know the gift by the end of the last turn. In round 1 you'll know it
whichever true remarks you make. In rounds 7 and 8, careful play always has a safe remark to make,
and always wins. You needn't hurry to name the gift, so long as you say nothing more.

In those two rounds the search also has to find that saying only "I don't know" loses for every gift
of your color, and that playing as in round 6 can lose for at least one. That those games really are
lost is only tested.

## What's only tested

`stet test --scripts` runs the tests. Many of them compare the game with a slow, separate model.

- The screen tells the truth. A test player reads the shelf, the header and the sentences from the
  screen, and plays several shelves of each round. The crosses, reasons, warnings, hints, verdict
  and replay have to agree with the model. The whole shelf and every remark are looked for at
  several sizes, from 80 by 23 up.
- The screen doesn't give the gift away. Games that you can't yet tell apart are played side by
  side, and have to match in their text, styles, keys and pauses.
- Each sentence, each remark in a hint and each reason means what its remark does. These are tried
  for every speaker and remark.
- Twin and Cousin prefer the remarks that they should, and the game calls a round lost on the right
  turn. The model predicts both in every conversation on a few shelves of each round. It also
  predicts the verdict in every careful conversation on a dozen shelves each of rounds 7 and 8.
- A hint breaks ties in the right order, and passes over the best remark only where it has to. The
  model predicts each hint in every conversation on eight shelves of each round, and on five rare
  shelves where it has to.
- "This round can't be won now." is on the screen on your turns of a round that's called lost,
  unless a hint, a refusal, a question or the name box takes its place.
- A name typed outside the name box never quits, takes a hint or starts a new game, unless it
  answers a question of yours that still stands. Every name is tried straight after every other.
- Enter leaves the replay, and a question lapses, at just the times given above. Both are tried with
  random keys, pauses and changes of the window's size.
- A window that's too small holds the game, and gives it back as it was.
- The dealer finds a shelf at all, and in round 1 it draws fairly between two gifts of your color. A
  script checks that rounds 7 and 8 are dealt in under a second.
- Examples cover the number of gifts, the rules pages, the keys, the pencil, the scrolling, the
  stars, the new shelf after a lost round, and the first round above.
