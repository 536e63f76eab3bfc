# Down to the Stub

A terminal game. Race a pencil along a winding, narrowing lane, and keep its line off both edges.
Writing wears a flat on the tip, so roll to a fresh edge before each gap. One pencil has to last
five races against three rivals, and the lowest total time wins the cup. After each race the pencils
line up by height, beside their times and drawings.

    stet build
    tmp/main              # new lanes each time
    tmp/main --seed 7     # the same lanes each time

It needs a terminal of at least 80 by 24, and looks best with 256 colors. It saves nothing.

| Key | What it does |
|-|-|
| ↑ ↓ | Steers by one row. The dots ahead show where the line's edges are heading. |
| ← → | Rolls an eighth of a turn. The bars show the width at each roll, in green if it fits the next gap. |
| Space | Presses hard, or eases off. Hard is two thirds faster, wears three times as much, and can snap a point that's 1 or 2 wide. |
| S | Sharpens, for 1.5 seconds and 15 mm. A pencil starts at 170 mm, and is a stub at 50. |
| Enter, P, Q | Goes on, pauses, quits. |

Each marked cell outside the lane is a fault, and adds 0.2 seconds. A good plan is to press hard on
one broad flat in the open, and keep the other faces for the gaps.

## What's proved
These are about the game's rules, for every call that returns. The proofs stop at the keyboard and
the screen: which key makes which move, and how the state is drawn, are only tested.
- **The line.** Each step marks just the cells under the tip. The mark is as wide as the face on the
  paper gives, by its wear, its neighbors' and the whole tip's, and as long as the broader of the
  faces a quarter turn away. Nothing else in a run marks the sheet, no mark is rubbed out, and none
  falls off the sheet.
- **Wear.** A step that doesn't snap wears only the face on the paper, three times as much if it's
  pressed hard. Writing never makes the line finer. A roll is an eighth of a turn and changes no
  wear, and rolling to a face with no more wear on it or beside it never broadens the line.
- **Length.** No pencil gets longer until a new cup begins, and each starts a race as it finished the
  last. A sharpening takes 15 mm, or what's left above the stub, and leaves a fresh point with no
  strain. Before the finish, a run refuses one only for a stub or a fresh tip.
- **Faults.** A sheet's faults equal its marked cells outside the lane, however often each was
  marked. Each adds 0.2 seconds to the score. The track chooses the fault's color for just those
  cells of the paper, though getting that color onto the screen is only tested.
- **Snaps.** A point snaps only when it's 1 or 2 wide and pressed hard, and just when its strain is
  full. During a snap or a sharpening a pencil can roll, but can't steer or move on.
- **Moves.** Each move during a race reaches the player's pencil, and none counts during a pause.
  Apart from a sharpening or a snap, the pressure and the roll change only when they're asked to.
- **Every race ends,** whatever moves are made, as long as the clock is left to run. That holds for
  the rivals too. When the player finishes, the line-up comes, and every run in it is finished.
- **The order.** The list for the line-up has each pencil once, tallest first, and those of one height
  go by their time with faults added. The standings have each pencil once, by total time and then by
  height. Each race's score is carried into the total.
- **The lanes.** In each race, all four pencils get the lane that's made from the cup's seed and that
  course, and the next cup has the next seed. What such a lane looks like is only tested.

## What's only tested
- That a lane stays on the sheet, narrows, and differs from seed to seed.
- That one pencil can race all five lanes of a cup without a fault. The tests try generated seeds.
  A single run over all 100,000 seeds that a game can start with by itself found no exception.
- How fast a pencil moves, that a stop lasts as long as it should, and that a tie on both time and
  height goes to the player.
- How the rivals race, the keys, the start line, pausing and quitting.
- That a race waits for a terminal that has stopped taking output.
- That with 16 colors or more, nothing else on the track has a fault's color.
- All that's drawn. The tests read back the track's marks, faults and guide dots, the gauges, and the
  line-up's pencils, figures, drawings and totals. They leave the finer points of the layout free.

Nothing proves that the game never panics. Its indexes and arithmetic are checked as it runs, where
the compiler can't show that they're safe.
