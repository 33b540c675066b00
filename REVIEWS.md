# Reviews

The owner has answered questions 1 to 6 below. On 3 and 4 the game was right, and the others have
been mended. NOTES.md has the rules as they are now.

## 2027-01-08, at 42be6eb

**No bug found.**

### What I tried
All of it was on the built program, in a terminal of 80 by 23 unless it says otherwise.
- 479 rounds, about 60 of each, with careful or random true remarks, against a separate model that
  read only the screen. The replies, crosses, verdicts and each replay step agreed with it. So did
  the line for a lost round, which came up in 105 of them, and never while the round could be won.
- A whole game by following the hints, its final score, and a new game.
- The line for a lost round with a hint, the rules, the name box, and a question asked during a
  reply. Opening the name box while Twin thinks. Keys that arrive together, and names run together
  outside the name box.
- In the name box: capitals, a trailing space, Tab, a click, emoji, nothing at all, a pasted newline,
  a paste of 1 MB, and Ctrl-C. Windows of 1 by 1 and 500 by 200 during a reply. Odd options.
- 11,500 deals. The slowest took 0.4 s (round 6), and under 0.2 s in rounds 7 and 8.

### For the owner to decide
Each of these looks deliberate, but could cost a player something.
1. **Should a hint prefer a remark that still wins?** In `--round 7 --seed 25`, say "I don't know."
   and take a hint. It costs a star and says "Try saying: I don't know." Say that, and you're told
   that the round can't be won. "I'm sure Cousin doesn't know." would have won, as in the ticket's
   case 6. In a round that's already called lost, a hint also goes on suggesting remarks.
2. **Should a question to quit or take a hint lapse?** Press q, think better of it, and some seconds
   later type "quilt" outside the name box. The game quits, and every star is gone. Likewise h and
   then "hat" costs a star. README.md names this gap, but rule 8 in NOTES.md says "never".
3. **Is it all right not to be told when only some gifts of your color are lost?** In `--round 4
   --seed 37`, say "I don't know." The gift is the easel, which can't be won now, but turn 2 shows
   the old line because the vase could be. Telling you would rule out the vase. This happened on 2
   turns in the 479 rounds.
4. **Should the line stay even where that tells you the gift?** In `--round 7 --seed 1166`, say "I
   don't know." twice. On turn 3 the robot could be won again, yet the line stays, as the ticket
   asks. It's true, since the gift is the quilt, and knowing that earns nothing. But NOTES.md says
   that if one gift of your color has a way, "you aren't told".

## 2027-01-08, a second review, at 87ee91b

**No bug found.** I looked where the review above didn't: at the terminal, the layout, the
scrolling, the pencil, and the stars when a round is dealt again.

### What I tried
On the built program, at 80 by 23:
- Ctrl-Z and `fg` while Twin thinks, and with a half-typed name and a resize in between. SIGTERM,
  SIGHUP, SIGINT and SIGQUIT each put the terminal back, and closing the terminal ends the game.
- Piped input and output, the game piped into itself, a terminal that gives no size, NO_COLOR, the C
  locale and three other values of TERM. An idle game uses no processor time.
- The keypad's Enter, CR LF after a name, Ctrl-L, and keys repeated all through the replies. "watch"
  and then "hat" outside the name box, with capitals, a space, a click or a focus event between.
- A scrolled conversation, through the rules, the name box, and a smaller and a larger window.
- Rounds 6 to 8, each lost once after a hint and an untrue remark, and then won, for three, two and
  one stars. The slips didn't carry over, and the final score added up. Three games with no seed
  began differently. I also worked through the examples on both pages of rules by hand.

In a `Session`, in a test that I didn't commit:
- 960 rounds, 120 of each, at six sizes from 80 by 23 to 132 by 43, with random remarks, hints and
  every step of the replay. None of some 36,000 screens panicked or had text cut short by an
  ellipsis. Each replay step showed its line and its numbered crosses, and Up and Down reached the
  first and last person's deductions. The pencil could reach every gift on every shelf.

### For the owner to decide
The four questions above are still open. These break no rule either, but could cost a player
something.

5. **Should a hint cost a star while Twin or Cousin is thinking?** In `--round 4 --seed 3`, press 1,
   and then h twice before Twin replies. You pay a star for "Wait for the answer.", and the reply
   wipes even that away, in one try after a quarter of a second. Later hints on that shelf are
   free, and in a pencil round it does correct your marks.
6. **Should a doubled Enter skip the verdict and the replay?** In `--round 4 --seed 3`, press Enter,
   type "vase", and press Enter twice, as a held key would. You're on a new shelf at once, with no
   way back to "No, it isn't the vase. It's the kite." or to the replay. A win is skipped in the same
   way.
