# The Giant Threads a Needle

A dice game about controlling spread, in HTML and SVG. A giant tailor has five d20s of ship's rope to last seven needles, each with a narrower eye and better pay than the last. Land a roll's total in the eye to earn the needle's coins. A perfect day pays 100.

    stet run --watch    # serves it at http://127.0.0.1:8080 (needs Node 22.15 or later)
    stet prove          # proves its claims
    stet test           # runs its tests, some of them in Chromium
    stet release        # writes the site to site/dist

It's written in Stet, whose pages are experimental. It has been tried only in Chromium.

## How to play

- **Press a die** to put its strand in the thread, or to take it out.
- **Press a rope** to split, twist or trim it. Hover, or slide a finger along it, and the chart previews the new odds. By keyboard, the arrows move the cut and Enter makes it.
- **Roll the thread,** which uses it up whether it hits or misses, or pass the needle and keep your rope. A thread that can't fit can't be rolled.

Undo takes back moves and passes, as far as the last roll or reload. The day and your best score are kept in the browser.

## What the brief left open

- **Splits are rationed.** Each needle that's offered brings three, and they carry over. Splitting both narrows the spread and raises the average, so with no limit the best play would be to shred everything. Twists and trims are free.
- A strand has 2 to 20 sides.
- A needle that's out of reach is skipped, and later ones may still be offered. A trim that would put the current needle out of reach is refused.
- Everyone's first day is the same. After that the eyes' lower ends are a shuffle of 6 to 12.

## The rules that it keeps

These are **proved**, in the files of site/src that are named:

- Splitting and twisting keep the total number of sides, and a trim always lowers it (rope.stet).
- For any dice, the count for each total is exactly the number of rolls that give it, and so are the counts below, inside and above a range (odds.stet). That holds whenever the counts fit in 64 bits. That they do for 100 sides is tested, on the worst case.
- A needle is on offer only if some roll of some of the remaining strands would fit it, and one is skipped only if none would (needles.stet, game.stet).
- A roll takes away just the picked strands. The rope that's left and the rope that's been rolled never add up to more than 100 sides. A split needs and costs one of your splits, and a refused move changes nothing (game.stet).
- A roll earns the needle's coins if its total is in the eye, and otherwise none (ledger.stet). Each eye is narrower than those before it, and pays more (needles.stet).

These are **only tested**:

- Everything that's drawn, including the bars, the preview and the rounded percentages. Page tests read them back and compare them with answers worked out by hand.
- That the proof's definition of "the number of rolls" is right. The counts are compared with a list of every roll, for up to four dice.
- That a press makes the move that was meant, and which strands the move leaves.
- Adding up the purse, the average takings and the best score.
- Saving, Undo and a second tab, and that none of them takes back a roll.

The faces come from Stet's `Random`, whose fairness isn't tested here, and no test listens to the sounds.

## The code

| In site/src | Files |
|-|-|
| Rules, with no vars or views | rope, odds, needles, game, ledger |
| Other plain functions | tools, plot, wording, remarks |
| State | play (the day), hands (the gesture under way), sound |
| Views, each with its own CSS | app, needle_case, chart, bench, strand_view, die_shape, tray, summary, help |
| The picture | scene, giant, threading, harbor |

It uses Stet's look, icons, dialogs, tooltips, shortcuts, undo and data table. It leaves out toasts, since the reason for a refusal belongs beside the rope, and shows before the press. The chart is drawn by hand, since this toolchain has no part for one.
