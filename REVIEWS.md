# Reviews

## 2027-01-08, at 42be6eb

**No bug found.**

### What I tried
All of it was on the built program, in a terminal of 80 by 23 unless it says otherwise.
- 479 rounds, about 60 of each, with careful or random true remarks, against a separate model that
  read only the screen. The replies, crosses, verdicts and each replay step agreed with it. So did
  the line for a lost round, which came up in 105 of them, and never while the round could be won.
- A whole game by following the hints, its final score, and a new game.
- The line for a lost round with a hint, the rules, the name box, and a question asked during a
  reply. Opening the name box while Twin thinks. Keys that arrive together, and names run together
  outside the name box.
- In the name box: capitals, a trailing space, Tab, a click, emoji, nothing at all, a pasted newline,
  a paste of 1 MB, and Ctrl-C. Windows of 1 by 1 and 500 by 200 during a reply. Odd options.
- 11,500 deals. The slowest took 0.4 s (round 6), and under 0.2 s in rounds 7 and 8.

### For the owner to decide
Each of these looks deliberate, but could cost a player something.
1. **Should a hint prefer a remark that still wins?** In `--round 7 --seed 25`, say "I don't know."
   and take a hint. It costs a star and says "Try saying: I don't know." Say that, and you're told
   that the round can't be won. "I'm sure Cousin doesn't know." would have won, as in the ticket's
   case 6. In a round that's already called lost, a hint also goes on suggesting remarks.
2. **Should a question to quit or take a hint lapse?** Press q, think better of it, and some seconds
   later type "quilt" outside the name box. The game quits, and every star is gone. Likewise h and
   then "hat" costs a star. README.md names this gap, but rule 8 in NOTES.md says "never".
3. **Is it all right not to be told when only some gifts of your color are lost?** In `--round 4
   --seed 37`, say "I don't know." The gift is the easel, which can't be won now, but turn 2 shows
   the old line because the vase could be. Telling you would rule out the vase. This happened on 2
   turns in the 479 rounds.
4. **Should the line stay even where that tells you the gift?** In `--round 7 --seed 1166`, say "I
   don't know." twice. On turn 3 the robot could be won again, yet the line stays, as the ticket
   asks. It's true, since the gift is the quilt, and knowing that earns nothing. But NOTES.md says
   that if one gift of your color has a way, "you aren't told".
