# Down to the Stub

A terminal game. Race a pencil along a winding, narrowing lane, and keep its line off both edges.
Writing wears a flat on the tip, so roll to a fresh edge before each gap. One pencil has to last
five races against three rivals, and the lowest total time wins the cup. After each race the pencils
line up by height, beside their times and drawings.

    stet build
    tmp/main              # new lanes each time
    tmp/main --seed 7     # the same lanes each time
    tmp/main --save FILE  # keep cups in another file

It needs a terminal of at least 80 by 24, and looks best with 256 colors.

| Key | What it does |
|-|-|
| ↑ ↓ | Steers by one row. The dots ahead show where the line's edges are heading. |
| ← → | Rolls an eighth of a turn. The bars show the width at each roll, in green if it fits the next gap. |
| Space | Presses hard, or eases off. Hard is two thirds faster, wears three times as much, and can snap a point that's 1 or 2 wide. |
| S | Sharpens, for 1.5 seconds and 15 mm. A pencil starts at 170 mm, and is a stub at 50. |
| Enter, P, Q | Goes on, pauses, quits. |
| C | On the title, or at the warning that a new cup would replace it, continues the kept cup. |
| Y | At that warning, starts the race and replaces the kept cup. Enter does nothing there. |
| B | On the title or the last line-up, lists your best cups. ↑ ↓ choose, Enter races that seed, and B goes back. |
| R | While a race is paused, starts it over. On the last line-up, starts a new cup on the same seed. |

Each marked cell outside the lane is a fault, and adds 0.2 seconds. A good plan is to press hard on
one broad flat in the open, and keep the other faces for the gaps.

## Starting a race over
Pause, and press R. You're back at that race's start line as you first came to it, and so are the
rivals and the ghost. Only the attempt that you finish counts, however many you give up.

One thing doesn't come back: a pencil never gets longer, so length that you've lost to a sharpening or
a snap stays lost. The tip goes back to its old shape, unless you've sharpened at that start line. Then
every attempt has the fresh point, and serves its 1.5 seconds, at no more cost in length.

Starting over saves the cup. A race that an older version left under way, or at its start line, starts
over as it did in that version: without the sharpening that you'd made, or not at all.

## Kept cups, bests and the ghost
However you leave, your unfinished cup is kept, until you continue it or press Y to replace it.
Each seed keeps your best finished cup, which then races beside you as a ghost: an olive cross on the
track, and a G on the progress bar. After each gap, the Ghost reading is your time with faults added,
less the ghost's, so -0.40 means that you're ahead. Each line-up has that for the race and the cup.

The save is `~/.local/share/stub/save`, or the file that `--save` names. An empty file beside it, whose
name ends in `.lock`, keeps a second game out, and can stay there. If the save is damaged, isn't this
game's or is in use, the game says which and exits with 1. If its folder is removed during a game, the
next save makes it again. If saving fails, play goes on. Until a save works, the screen says that the
cup and bests aren't saved, and a pause says why.

## What's proved
These rules hold as long as the game doesn't crash or hang. The proofs stop at the keyboard, the screen
and the disk: which key makes which move, what's drawn, and the save file are only tested.
- **The line.** Each step marks just the cells under the tip. The mark's width comes from the wear on
  the face that's on the paper, on its neighbors and on the whole tip. Its length comes from the broader
  of the two faces a quarter turn away. Nothing else in a race marks the sheet, no mark is rubbed out,
  and none falls off the sheet.
- **Wear.** A step that doesn't snap wears only the face on the paper, three times as much if it's
  pressed hard. Writing never makes the line finer. A roll is an eighth of a turn and changes no
  wear, and rolling to a face with no more wear on it or beside it never broadens the line.
- **Length.** Your pencil never gets longer until a new cup begins. Nor does a rival's, except that
  starting over gives a rival back the length that it began that race with. Each pencil comes to the
  next race as it finished the last. A sharpening takes 15 mm, or what's left above the stub, and leaves
  a fresh point with no strain. While you're racing, it's refused only for a stub or a fresh tip.
- **Faults.** A sheet's faults equal its marked cells outside the lane, however often each was
  marked. Each adds 0.2 seconds to the score. The track chooses the fault's color for just those
  cells of the paper, though getting that color onto the screen is only tested.
- **Snaps.** A point snaps only when it's 1 or 2 wide and pressed hard, and just when its strain is
  full. During a snap or a sharpening a pencil can roll, but can't steer or move on.
- **The disk.** A tick of the clock does the same to a race whether or not a save is under way.
- **Moves.** Each move that you make during a race reaches your pencil, and none counts during a pause.
  While you're racing, the pressure and the roll change only by a move, a sharpening or a snap. That
  the game never makes a move for you is only tested.
- **Every race ends,** whatever moves are made, as long as the clock is left to run and the race isn't
  started over. That holds for the rivals too. When you finish, the line-up comes, and every pencil
  in it has finished.
- **The order.** The line-up has each pencil once, tallest first, and those of one height go by their
  time with faults added. The standings have each pencil once, by total time and then by height. Each
  race's score is carried into the total.
- **The lanes.** In each race, all four pencils get the lane that's made from the cup's seed and that
  course, and Enter after a cup takes the next seed. What such a lane looks like is only tested.
- **Continuing.** Once a cup's first race has started, leaving and continuing it gives just the state
  that pausing would, for the rivals and the ghost too. A save's bytes read back as what was saved. A
  finished cup isn't kept. Within a game, a kept cup stays until it's continued, or you agree at the
  warning to replace it. That only Y agrees, and that the cup is still in the save if you leave from
  the warning, are only tested.
- **Starting over.** It works in a paused race, unless a version with no R began it, and does
  nothing anywhere else. All four pencils go back to the start line of the same lane, with clean sheets,
  no time or faults, and light pressure. They're as they first came there, except that yours gets no
  length back, and keeps a sharpening that you made at that start line, with 1.5 seconds to serve.
  That leaves out a sharpening that was made in an older version. None of the attempt's time, faults or
  path goes into a total, a best or a ghost, but the length that it cost does lower your final height.
  Your saved bests, the ghost, your earlier races and everyone's totals from those races don't change.
- **Bests.** Within a game, no best is lost, or replaced by anything but a cup on its seed with a lower
  total, or the same total and a taller pencil. A finished cup with a lower total always becomes the
  best. The list has each best once, by total and then by seed.
- **The ghost.** During a cup, the ghost is that seed's best. A best has the time, faults and total
  with which the player finished each of its races.

## What's only tested
- That a lane stays on the sheet, narrows, and differs from seed to seed.
- That one pencil can race all five lanes of a cup without a fault. The tests try generated seeds.
  A single run over all 100,000 seeds that a game can start with by itself found no exception.
- How fast a pencil moves, that a stop lasts as long as it should, and that a tie on both time and
  height goes to the player.
- How the rivals race, the keys, the start line, pausing and quitting.
- That the rivals and the ghost run just as before once a race is started over, and that a kill at that
  start line comes back to it.
- That a save from either of the two older versions still opens.
- That a snap is announced for a full second once its save has ended, and that a race has the same time
  and faults on a slow or failing disk.
- That a race waits for a terminal that has stopped taking output.
- The ghost's path, its times at the gaps, the differences that are shown, and a best's place.
- The file: when it's written, that it's refused if it's damaged, foreign or in use, that no best
  is lost to a kill, a power cut, a failing disk or a second game, and that the next save makes up for
  a removed folder. Those tests use a simulated disk.
- That with 200 bests the built game shows its title within a second, and keeps a snap or a start
  over if it's killed. That a race stays smooth while it's saved was measured by hand, even with 1.5
  seconds for each sync.
- That with 16 colors or more, nothing else on the track has a fault's color, and that with none,
  just the faults are X.
- All that's drawn. The tests read back the track's marks, faults and guide dots, the gauges, and the
  line-up's pencils, figures, drawings and totals. They leave the finer points of the layout free.

Nothing proves that the game never panics. Its indexes and arithmetic are checked as it runs, where
the compiler can't show that they're safe.
