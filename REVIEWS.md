# Reviews

## 2027-01-08, after "Let me start a race over"
No bug found.

### What was tried
All of this was on the built game, in a real terminal.
- A whole cup on seed 1 with two false starts in each race, and then a false start against its ghost.
  Each start line came back the same, and the times were the ticket's. The clock kept real time.
- The older game's save, saved again by this game, continued, and started over in its next race.
- Leaving during a sharpening by Q, Ctrl-C, four signals and a closed terminal. Ctrl-Z in a paused race,
  followed by `fg`, `kill` or closing the shell. Each cup came back as it was left.
- 150 kills amid random keys and start-overs. The save always opened with its best, and no stray file
  was left.
- Saves that were empty, cut short, foreign, a folder, a pipe, oddly named, reached through links, too
  large to write, or replaced during a game. Two games on one save, with and without the lock file.
- The largest and smallest seeds, terminals of 1 by 1 and 400 by 120, keys that the game doesn't use,
  and piped input and output.

### For the owner to decide
1. **Attempts that are given up can still cost time and faults, through the length that they spend.**
   This is the first open question in NOTES.md. "A pencil never gets longer" wins over the ticket's "the
   pencils as they were then" and its first must-hold. R keeps the cost of a sharpening but takes back
   the point that it bought, and the pause banner gives no warning. On seed 1, with no other keys:
   - Press S at race 2's start line, and the race is 2:34.40 with 509 faults. Do S, Enter, P, R eight
     times first, and the pencil is a 50 mm stub with its old worn tip. S is refused, and the race is
     2:57.10 with 630 faults. So a player who sharpens for each go can't really start over "as often as
     I like".
   - Snap the point with Space in race 1, press P and R, and finish the cup. The best is 18:00.90 at
     165 mm, where it would have been 170 mm. Height breaks ties for the cup and for a best.

   Should R give the length back, let the player keep a point that's been paid for, or warn?
2. **Saving can fail for the rest of a game, with no way to save elsewhere.** That happened when the save
   was replaced during a game, even by a copy of the one that the game had opened, and when its folder
   was removed. The screen says "The cup wasn't saved", and gives the reason only on leaving. No best
   set after that is saved either, which the message doesn't say. NOTES.md has the rule for a replaced
   save. Should the screen give the reason, and should a missing folder be made again?
