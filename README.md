# Down to the Stub

Down to the Stub is a racing game for the terminal. You steer a pencil along a winding, narrowing
lane, and try to keep its line off both edges. Writing wears a flat on the tip, which broadens the
line, so you roll to a fresh edge before each tight gap. One pencil has to last you a cup of five
races against three computer rivals, and the lowest total time wins.

## Try it
You need a terminal of at least 80 by 24, and the game looks best with 256 colors. These commands
build it and start it with a new, empty save, so any save that you already have is left alone.

    stet build
    tmp/main --seed 1 --save "$(mktemp -d)/save"

Press Enter to go to the start line, and Enter again to start. Then press nothing for about 42
seconds. The pencil runs straight on, in and out of the lane, and the line-up then says:

    You    170 mm   0:41.50 + 267 faults  = 1:34.90

Press Enter for the next race, or Q to quit. To play for real, run `tmp/main` by itself, which gives
you new lanes each time. With `--seed` and a number, you get that number's lanes every time.

## Playing a cup
| Key | What it does |
|-|-|
| ↑ ↓ | These steer by one row. The dots ahead show where the line's edges are heading. |
| ← → | These roll the pencil an eighth of a turn. The bars show the line's width at each roll, in green if it fits the next gap. |
| Space | This presses hard, or eases off. Pressing hard is two thirds faster, wears the tip three times as much, and can snap a point that's 1 or 2 wide. |
| S | This sharpens the pencil, which costs 1.5 seconds and 15 mm. |
| P | This pauses the race. |
| R | During a pause, this starts the race over. |
| Enter | This goes on from the title, a start line, a pause or a line-up. |
| Q | This quits. |

Each cell that you mark outside the lane is a fault, and adds 0.2 seconds to your time. A good plan
is to press hard on one broad flat in the open, and keep the other faces for the gaps.

Your pencil starts at 170 mm, and carries its length and wear from race to race. At 50 mm it's a stub,
which still races but can't be sharpened. You can roll, set the pressure and sharpen at a start line
too, and a sharpening's time is then served when the race starts.

After each race the pencils line up by height, beside their times and drawings, with the cup's totals
below. At the last line-up, Enter starts a new cup on the next seed, and R starts one on the same seed.

**Starting over.** You can start a race over as often as you like, and only the attempt that you
finish counts. You, the rivals and the ghost go back to the start line as you first came to it, except
that the length you've lost stays lost. If you sharpened at that start line, every attempt has the
fresh point and serves its 1.5 seconds, at no more cost in length.

**Bests and the ghost.** The game keeps your best finished cup on each seed. Press B on the title or
the last line-up to list them, and then Enter to race the chosen seed, or B to go back. That cup races
beside you as a ghost, which is an olive cross on the track and a G on the progress bar. The ghost is
only there to compare with, and has no place in the cup. After each gap, the Ghost reading is your
time with faults added, less the ghost's, so -0.40 means that you're ahead. Each line-up gives that
difference for the race and for the cup.

## Leaving and coming back
However you leave, your unfinished cup is kept, and C on the title continues it. If you go to a new
cup's start line instead, the game warns you. There, C still continues the kept cup, Y starts the new
one in its place, and Enter does nothing.

The save is `~/.local/share/stub/save`, or the file that `--save` names. An empty file beside it, whose
name ends in `.lock`, keeps a second game out, and can stay there. If the save is damaged, unreadable,
in use or not this game's, the game says which and exits with 1. If saving fails during a game, you can
play on and quit as usual. The screen says that the cup and bests aren't saved until a save works, and
a pause says why.

Saves from the two older versions still open, which is only tested. A race that one of them left under
way, or at its start line, starts over as it did in that version, so what this page says about starting
over applies from your next race.

## What's proved
The compiler proves these rules for every game that doesn't crash or hang.
- Each step marks just the cells under the tip, whose size comes from its wear and its roll.
- Each marked cell outside the lane is one fault, however often it's marked, and adds 0.2 seconds.
- Your pencil never gets longer during a cup, and every sharpening makes it shorter.
- A point snaps only when it's 1 or 2 wide and pressed hard.
- Every race ends, if the clock is left to run and the race isn't started over.
- The line-up has each pencil once, tallest first, and the cup's standings go by total time.
- Starting over keeps your length and your start line's sharpening. It drops the attempt's time and
  faults, and changes no finished race, best or ghost.
- A cup that you leave and continue is just as if you had paused it, and a save's bytes read back as
  what was saved.
- While the game runs, no best is lost, or replaced by anything but a better cup on its seed. During a
  cup, the ghost is that seed's best.

`stet prove --list-claims` prints the exact claims behind these, and some finer ones.

## What's only tested
The proofs stop at the keyboard, the screen and the disk, and nothing proves that the game never
crashes. Tests cover the following.
- They check what each key does, and what each screen shows, with and without colors.
- They check the lanes' shapes, and that a cup can be raced without a fault, on a sample of seeds.
- They check how fast a pencil moves, how long a stop and its banner last, and how the rivals race.
- They check the ghost's path and the differences from it.
- They check when the save is written and when it's refused. On a simulated disk, they check that no
  best is lost to a kill, a power cut, a failing disk or a second game.
- They check that a slow disk changes no result, and that a race waits for a stalled terminal.
- They check that the built game shows its title within a second when it has 200 bests.

To run the proofs and then the tests, use `stet prove` and `stet test --scripts`.
