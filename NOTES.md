# Notes

## Open questions about the spec
None.

## Rules that must always hold
1. The width of my line comes from the worn shape of my tip and its current roll, and from nothing else.
2. My pencil never gets longer, and every sharpening makes it shorter. Starting over never changes its length, or takes away a sharpening that I made at that start line.
3. Starting over gives a rival the length that it began that race with, so none is ever longer than at the last line-up.
4. Every cell that I mark outside the lane is one fault, even if I mark it twice. No other cell is.
5. My point only snaps when I press hard on it while it's fine.
6. After each race every pencil is in the line-up, tallest first, beside its own time and drawing.
7. Every lane can be raced without a fault, and every race ends.
8. An attempt that I give up adds nothing to any time, count of faults, best or ghost, and changes no race that I've finished.
9. A cup that I leave and continue goes on exactly as if I had only paused. Another only replaces it when I press Y at its warning.
10. A best is only ever replaced by a better cup on its seed, and is never lost, even if the game is killed while saving.
11. The ghost's times and faults are exactly those of my best cup.
12. A slow or failing disk never changes a time or a count of faults.

## Other rules
### Racing
- The rivals race the same lane under the same rules, each on its own sheet. When I finish, their races are played out at once.
- A line is 1 to 6 cells wide. If its width is even, the extra row is below the tip.
- A flat spreads a little into the faces next to it, and all wear blunts every face a little. Rolled a quarter turn, a flat lies along the lane, and broadens sideways strokes instead.
- Steering is writing too, so it marks, wears and strains the tip. The tip can't leave the sheet.
- A snap comes when the strain meter fills, never by chance. Strain drains while the pencil writes lightly or on a broad face, and a sharpening clears it. Like the roll, it carries over from race to race.
- A snap costs 1 second and 5 mm, and leaves every face 6 wide until the pencil is sharpened. On the finish line it costs no time. No snap or sharpening takes a pencil below 50 mm, so the last cut may be smaller.
- During a snap or a sharpening the pencil can roll but not steer, and its pressure goes back to light.
- Pencils of one height line up by their time in that race, with faults added. A tie for the cup goes to the taller pencil, and then to me.

### Bests and the ghost
- A seed's best is the finished cup with the lowest total, then the taller pencil, then the earlier one. A seed's first finished cup is a "New best". The list goes by total and then by seed, and opens on its first row.
- The ghost is the seed's best from before this cup, so the last line-up compares a new best with the one that it replaced. It waits at the finish if it gets there first.
- The difference at a gap is taken as each of us first reaches the column after it, and shows until the end of the next gap, or the finish.
- The ghost's cross covers marks and rivals, but not faults or my pencil. Where its G would be under my Y, it's shown beside it.

### The terminal
- A terminal that becomes too small pauses the race.
- If the program is suspended or held up, or the terminal stops taking output, the race waits, and goes on by itself when the screen does. Output that's waiting in a buffer, such as ssh's, counts as taken.
- With no colors, each character of the track that shows a fault in either half is an X, and no other is.

### Saving
- One cup is kept, from when its first race first starts until it's finished. The title offers it whatever `--seed` says, and it comes back at its start line, its line-up, or its race, paused. A roll or a pressure that I set at the warning only counts for the new cup.
- The cup is saved when its first race starts, at each line-up, whenever my pencil gets shorter or I start a race over, and on leaving. A race doesn't wait for that, but a line-up, and the start line that R goes back to, wait up to 2 seconds.
- A snap or a sharpening is announced, and the new length shown, once its save has ended. "Sharpening…" lasts for what's left of the stop. A snap's banner lasts for a full second of the race's clock, through a pause or leaving, unless I sharpen, start over or finish.
- If something else replaces the save during a game, it's left alone, and saving fails. So it does for as long as another game has taken the save. A save that can't be written, even from the start, only makes saving fail too.
- If the save, its lock file or its folder is removed or moved during a game, the next save makes them again, even if it has nothing new. A folder that was reached through a link is made again where the link led, but no link is.
- With no HOME and no `--save`, the game says so and exits with 1.
- A race that the first version left can't be started over, and its pause doesn't name R. One that the second version left starts over with the worn tip, even if it was sharpened at its start line. In either, a snap that was under way is announced only until its stop ends.
