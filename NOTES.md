# Notes

## Open questions about the spec
None.

## Rules that must always hold
1. The width of my line comes from the worn shape of my tip and its current roll, and from nothing else.
2. My pencil never gets longer, and every sharpening makes it shorter.
3. Every cell that I mark outside the lane is one fault, even if I mark it twice. No other cell is.
4. My point only snaps when I press hard on it while it's fine.
5. After each race every pencil is in the line-up, tallest first, beside its own time and drawing.
6. Every lane can be raced without a fault, and every race ends.
7. A cup that I leave and continue goes on exactly as if I had only paused.
8. The ghost's times and faults are exactly those of my best cup.
9. A best is only ever replaced by a better cup on its seed, and is never lost, even if the game is killed while saving.
10. An attempt that I give up adds nothing to any time, count of faults, best or ghost.
11. Starting over never changes the result of a race that I've finished.
12. A kept cup is only replaced by another when I press Y at its warning.
13. Starting over never changes my pencil's length, and never takes away a sharpening that I made at that start line.
14. Starting over gives a rival the length that it began that race with, so none is ever longer than at the last line-up.
15. A slow or failing disk never changes a time or a count of faults.

## Other rules
- Three computer rivals race the same lane, each on its own sheet, under the same rules.
- The line-up goes by height, but the cup goes to the lowest total time, with time added for faults.
- A stub can't be sharpened again, and races on with the tip that it has.
- A line is 1 to 6 cells wide. If its width is even, the extra row is below the tip.
- A flat that's rolled a quarter turn lies along the lane, so it broadens sideways strokes instead.
- A flat spreads a little into the faces next to it, and all wear blunts every face a little.
- Steering is writing too, so it marks, wears and strains the tip. The tip can't leave the sheet.
- A snap comes when the strain meter fills, never by chance. Strain drains while the pencil writes lightly or on a broad face.
- A snap costs 1 second and 5 mm, and leaves every face 6 wide until the pencil is sharpened. On the finish line it costs no time, since the clock has stopped.
- A sharpening clears the strain along with the wear.
- No cut takes a pencil below 50 mm, so the last one may be smaller.
- During a snap or a sharpening the pencil can roll but not steer, and its pressure goes back to light.
- Length, wear, roll and strain carry over from race to race. A new cup has new pencils. After a cup, Enter takes the next seed, and R the same one.
- At the start line a player can roll, set the pressure and sharpen. A sharpening's time is served when the race starts.
- R in a paused race goes back to its start line, as often as I like. All but my pencil's length is as it was when I first came there, before I rolled or pressed. If I've sharpened at that start line, I have the fresh point instead, with its 1.5 seconds to serve once. The rivals and the ghost then run just as before.
- A race that was left, in it or at its start line, by a game from before R could start one over, can't be started over. The pause banner names R only where it works.
- If an older game left a race after a sharpening at its start line, starting that race over brings back the worn tip.
- When the player finishes, the rivals' races are played out at once.
- Pencils of one height line up by their time in that race, with faults added. A tie for the cup goes to the taller pencil, and then to the player.
- A terminal that becomes too small pauses the race.
- If the program is suspended or held up, or the terminal stops taking output, the race doesn't run on without the player. It goes on by itself when the screen does, so a slow terminal slows the race. Output that's waiting in a buffer, such as ssh's, counts as taken.
- With no colors, each character of the track that shows a fault in either half is an X, and no other is.
- The title offers the kept cup whatever `--seed` says. It comes back at its start line, its line-up, or its race, paused.
- A cup is kept once its first race has ever started, even if that race is then started over, and not before.
- One unfinished cup is kept. At the warning that a new one would replace it, I can still roll and set the pressure, which only counts for the new cup. A finished cup can't be continued.
- A seed's best is the finished cup with the lowest total, then the taller pencil, then the earlier one. A seed's first finished cup is a "New best".
- The bests are listed by total, and then by seed. The list opens on its first row.
- The ghost is the seed's best from before this cup, so the last line-up compares a new best with the one that it replaced.
- The difference at a gap is my time with faults added, less the ghost's, each on first reaching the column after the gap. It shows until the end of the next gap, or the finish. None shows before the first.
- The ghost has no place in the line-up or the standings, and changes nobody's marks, faults or times. It waits at the finish if it gets there first.
- The ghost's speck covers marks and rivals, but not faults or my pencil. Where its G would be under my Y, it's shown beside it.
- The cup is saved when its first race starts, at each line-up, whenever my pencil gets shorter or I start a race over, and on leaving.
- A race doesn't wait for a slow disk. A snap or a sharpening is announced, and the new length shown, once its save has ended. A line-up, and the start line that R goes back to, wait up to 2 seconds for their saves.
- A snap's banner then shows for a full second of the race's clock, unless I sharpen, start over or finish. What's left of that second outlasts a pause, and leaving. "Sharpening…" shows only while the pencil is still stopped, so a slow disk can hide it.
- A save that can't be read is refused like a damaged one. One that can't be written, even from the start, only makes saving fail.
- If something else replaces the save during a game, it's left alone, and saving fails. So it does for as long as another game has taken the save.
- If the save, its lock file or its folder is removed or moved during a game, the next save makes them again, even if it has nothing new, as on leaving from the title. A folder that was reached through a link is made again where the link led, but no link is.
- With no HOME and no `--save`, the game says so and exits with 1.
- A failed save doesn't change the exit code.
