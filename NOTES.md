# Notes

## Open questions about the spec
- **Who are the other pencils?** The spec lines up several but names one player. Three computer rivals race the same lane, each on its own sheet, under the same rules.
- **Who wins?** The line-up goes by height, as the spec says. But a pencil that is never sharpened would always win that way, so the cup goes to the lowest total time, with time added for faults. Length is what a pencil has to spend over the whole cup.
- **What happens at the stub?** It can't be sharpened again, and races on with the tip that it has.

## Rules that must always hold
1. The width of my line comes from the worn shape of my tip and its current roll, and from nothing else.
2. My pencil never gets longer, and every sharpening makes it shorter.
3. Every cell that I mark outside the lane is one fault, even if I mark it twice. No other cell is.
4. My point only snaps when I press hard on it while it's fine.
5. After each race every pencil is in the line-up, tallest first, beside its own time and drawing.
6. Every lane can be raced without a fault, and every race ends.
