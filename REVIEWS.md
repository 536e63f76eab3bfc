# Reviews

## 2027-01-08, after "Let me start a race over"
No bug found.

### What was tried
All of this was on the built game, in a real terminal.
- A whole cup on seed 1 with two false starts in each race, and then a false start against its ghost.
  Each start line came back the same, and the times were the ticket's. The clock kept real time.
- The older game's save, saved again by this game, continued, and started over in its next race.
- Leaving during a sharpening by Q, Ctrl-C, four signals and a closed terminal. Ctrl-Z in a paused race,
  followed by `fg`, `kill` or closing the shell. Each cup came back as it was left.
- 150 kills amid random keys and start-overs. The save always opened with its best, and no stray file
  was left.
- Saves that were empty, cut short, foreign, a folder, a pipe, oddly named, reached through links, too
  large to write, or replaced during a game. Two games on one save, with and without the lock file.
- The largest and smallest seeds, terminals of 1 by 1 and 400 by 120, keys that the game doesn't use,
  and piped input and output.

### For the owner to decide
1. **Attempts that are given up can still cost time and faults, through the length that they spend.**
   This is the first open question in NOTES.md. "A pencil never gets longer" wins over the ticket's "the
   pencils as they were then" and its first must-hold. R keeps the cost of a sharpening but takes back
   the point that it bought, and the pause banner gives no warning. On seed 1, with no other keys:
   - Press S at race 2's start line, and the race is 2:34.40 with 509 faults. Do S, Enter, P, R eight
     times first, and the pencil is a 50 mm stub with its old worn tip. S is refused, and the race is
     2:57.10 with 630 faults. So a player who sharpens for each go can't really start over "as often as
     I like".
   - Snap the point with Space in race 1, press P and R, and finish the cup. The best is 18:00.90 at
     165 mm, where it would have been 170 mm. Height breaks ties for the cup and for a best.

   Should R give the length back, let the player keep a point that's been paid for, or warn?
2. **Saving can fail for the rest of a game, with no way to save elsewhere.** That happened when the save
   was replaced during a game, even by a copy of the one that the game had opened, and when its folder
   was removed. The screen says "The cup wasn't saved", and gives the reason only on leaving. No best
   set after that is saved either, which the message doesn't say. NOTES.md has the rule for a replaced
   save. Should the screen give the reason, and should a missing folder be made again?

## 2027-01-08, a second look, where the first review didn't go
No bug found.

### What was tried
All but the last of these were on the built game, in a terminal.
- Two whole cups, on seeds 42 and -7, that were steered, rolled, pressed and sharpened down to a stub.
  Every race had a false start, and most were also left and continued part way. The same keys were then
  played straight through against the ghost. Each line-up was the same, every difference was 0.00, and
  the tie wasn't a new best.
- Held keys, up to 1,000 a second, with the clock still keeping real time. Other terminals' codes for
  the arrows and Enter, a paste, broken key codes, Ctrl-S, and shrinking the terminal several times in
  one race. A `TERM` of dumb, vt100, linux or none, and no colors.
- A disk that takes 0.5 to 6 seconds for each sync, left by Q, SIGTERM or a closed terminal during a
  save. The cup was lost only to a signal at 6 seconds. A failed sync or rename was reported.
- A home folder that's empty, relative, missing, oddly named or linked elsewhere, odd `--save` paths, and
  a folder or a pipe in the lock file's place. Each one either saved or said that it couldn't.
- The older game, built from its commit, left at a line-up and at a start line with a sharpening to
  serve. Both continue here, and R is offered just where it works. The older game refuses this one's
  save as not its own, and leaves it alone.
- In a scratch copy, 3,000 cups of random moves on 1,500 large seeds, half of them against a ghost, with
  about 6,800 start-overs and as many saves that were read back. Nothing panicked or hung.

### For the owner to decide
Each of these is as NOTES.md says, but could hurt a player. The first review's two are still open.
1. **Two quick presses of Enter on the title lose the kept cup for good.** With a cup kept in race 2,
   two presses 30 ms apart, as from a held key, replaced it before the warning could be read. A player
   who does read the warning can't go back to the title or press C there, and has to quit and run the
   game again. Should C work at that start line, and should replacing a cup take a key other than Enter?
2. **On a slow disk a snap is never announced.** The banner waits for the save, but still ends with the
   snap's one second. It showed for 0.6 seconds with 0.2 seconds for each sync, and not at all with 0.5.
   The pencil stops and then goes on 6 wide, with no "SNAP! Press S to sharpen". Should the banner stay
   until it has been shown?
3. **With no colors, the track is hard to race on.** A thin line of faults, the guide dots, the rivals
   and the lane's edge are all drawn with the same half blocks. With `NO_COLOR=1`, eight presses of ↑ on
   seed 1 gave 17 faults by 0:01.64, and the track had one X. Should they have glyphs of their own?
4. **A race goes on at once after Ctrl-Z and `fg`.** No time passes meanwhile, but there's no moment to
   get ready, as there is after a terminal that was too small. Should it come back paused?
