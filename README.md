# What Does Your Twin Know

A deduction game for the terminal. One gift on the shelf is for you. You know its color, your twin
knows its price, and from round 4 a cousin knows its wrapping. You take turns making true remarks,
such as "I don't know" and "I knew you didn't know", until you can type the gift's name. A replay
then shows what everyone could deduce after each line.

             $5     $10    $15     You know it's red: the kite or the mug.
    red      kite   mug            Twin: "I don't know."
    blue            hat    vase    At $5, Twin would know. So it's the mug!

There are six rounds. In rounds 1 and 4 the game crosses gifts out and says why. In the others you
hold the pencil.

## Playing

    stet build
    tmp/main                       # a terminal of 80 by 24 shows everything
    tmp/main --round 4 --seed 3    # start with the cousin, on shelves that repeat

| Key | What it does |
|-|-|
| 1 to 8 | Make a remark |
| Enter | Name the gift. You get one try |
| Arrows, Space | Move the pencil, and cross a gift out or bring it back |
| ← → | Step through the replay |
| Page Up, Page Down | Scroll the conversation |
| h, ?, q | Take a hint, read the rules, quit |

## What's proved

- Every remark that's spoken is true, whoever makes it. On your turn, no true remark is refused.
- Your twin and your cousin don't peek. Each would say the same for any other real gift that has
  their detail.
- The game rules a gift out exactly when it contradicts a line, and never rules out the real gift.
- Naming a gift wins exactly when it's the only one of your color that's left.
- Whether a remark is refused tells you nothing about the gift but its color.

## What's checked on every deal

A shelf is dealt only if a search shows that it can be solved in time, for every gift of your color.
It's proved that the search's answer holds in play: if each of your remarks rules out a gift whenever
one can, you'll know the gift by the end of the last turn.

## What's only tested

- That the dealer finds such a shelf, with no name or place on it used twice.
- The counting of turns, the wording, the screen, the keys and the stars.
- What a hint says. The code that picks its advice is given your color, and never the gift.

The tests also play every round beside a slow, separate model of a listener.
