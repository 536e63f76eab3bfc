# Notes

## Open questions about the spec
- **Who are the other pencils?** The spec lines up several but names one player. Three computer rivals race the same lane, each on its own sheet, under the same rules.
- **Who wins?** The line-up goes by height, as the spec says. But a pencil that is never sharpened would always win that way, so the cup goes to the lowest total time, with time added for faults. Length is what a pencil has to spend over the whole cup.
- **What happens at the stub?** It can't be sharpened again, and races on with the tip that it has.
- **Should a snap on the finish line cost its second?** It costs only length and the point, since the clock has stopped. Adding the second to the score would make every snap cost the same.

## Rules that must always hold
1. The width of my line comes from the worn shape of my tip and its current roll, and from nothing else.
2. My pencil never gets longer, and every sharpening makes it shorter.
3. Every cell that I mark outside the lane is one fault, even if I mark it twice. No other cell is.
4. My point only snaps when I press hard on it while it's fine.
5. After each race every pencil is in the line-up, tallest first, beside its own time and drawing.
6. Every lane can be raced without a fault, and every race ends.

## Other rules
- A line is 1 to 6 cells wide. If its width is even, the extra row is below the tip.
- A flat that's rolled a quarter turn lies along the lane, so it broadens sideways strokes instead.
- A flat spreads a little into the faces next to it, and all wear blunts every face a little.
- Steering is writing too, so it marks, wears and strains the tip. The tip can't leave the sheet.
- A snap comes when the strain meter fills, never by chance. Strain drains while the pencil writes lightly or on a broad face.
- A snap costs 1 second and 5 mm, and leaves every face 6 wide until the pencil is sharpened. On the finish line it costs no time, since the clock has stopped.
- A sharpening clears the strain along with the wear.
- No cut takes a pencil below 50 mm, so the last one may be smaller.
- During a snap or a sharpening the pencil can roll but not steer, and its pressure goes back to light.
- Length, wear, roll and strain carry over from race to race. A new cup has new pencils, and the next seed's lanes.
- At the start line a player can roll, set the pressure and sharpen. A sharpening's time is served when the race starts.
- When the player finishes, the rivals' races are played out at once.
- Pencils of one height line up by their time in that race, with faults added. A tie for the cup goes to the taller pencil, and then to the player.
- A terminal that becomes too small pauses the race.
- If the program is suspended or held up, or the terminal stops taking output, the race doesn't run on without the player. It goes on by itself when the screen does, so a slow terminal slows the race. Output that's waiting in a buffer, such as ssh's, counts as taken.
- With no colors, a fault that's one row high looks like any other mark. The header still counts it.
