# Down to the Stub

A terminal game. Race a pencil along a winding, narrowing lane, and keep its line off both edges.
Writing wears a flat on the tip, so roll to a fresh edge before each gap. One pencil has to last
five races against three rivals, and the lowest total time wins the cup. After each race the pencils
line up by height, beside their times and drawings.

    stet build
    tmp/main              # new lanes each time
    tmp/main --seed 7     # the same lanes each time

It needs a terminal of at least 80 by 24, and looks best with 256 colors. It saves nothing.

| Key | What it does |
|-|-|
| ↑ ↓ | Steers by one row. The dots ahead show where the line's edges are heading. |
| ← → | Rolls an eighth of a turn. The bars show the width at each roll, in green if it fits the next gap. |
| Space | Presses hard, or eases off. Hard is two thirds faster, wears three times as much, and can snap a point that's 1 or 2 wide. |
| S | Sharpens, for 1.5 seconds and 15 mm. A pencil starts at 170 mm, and is a stub at 50. |
| Enter, P, Q | Goes on, pauses, quits. |

Each marked cell outside the lane is a fault, and adds 0.2 seconds. A good plan is to press hard on
one broad flat in the open, and keep the other faces for the gaps.

## What's proved
These hold for every call that returns.
- Each step of a pencil marks just the cells under its tip, whose size comes from its wear and roll.
  Nothing else marks the sheet, and no mark is rubbed out. Writing never makes the line finer.
- No pencil gets longer during a cup. A sharpening always makes it shorter and leaves a point one
  cell wide, and is refused only for a stub or a fresh tip.
- A sheet's faults equal its marked cells outside the lane, however often each was marked.
- A point snaps only when it's 1 or 2 wide and pressed hard.
- The list for the line-up has each pencil once, tallest first.

## What's only tested
- How much wear gives each width, and when a strained point snaps.
- That every race ends, and that one pencil can race all five lanes of a cup without a fault. Both
  are tried on generated lanes.
- The times, the cup's standings, the rivals, the keys, and all that's drawn, including the line-up.

That a mark stays on the sheet is checked at each step as the game runs.
