# The Giant Threads a Needle

This is a dice game for the browser. A giant tailor has five twenty-sided dice, or d20s, of ship's rope to last seven needles. You pick strands for a thread and roll them, and a total in the needle's eye earns its coins. Each needle has a narrower eye and better pay than the last, and a perfect day pays 100.

Splitting a die changes the odds. A d20 gives every total from 1 to 20 equally often. Split it into a d8 and a d12, and many rolls give a middling total while few give an extreme one. So more of them fit an eye near the middle.

## Running it

You need Stet, Node 22.15 or later and, for the tests, Chromium. Run these in this folder.

```sh
stet run --watch     # Serves the game at http://127.0.0.1:8080.
stet prove           # Proves its claims.
stet test --scripts  # Runs its tests, in about ten minutes.
stet release         # Writes the site to site/dist.
```

### A first needle

1. Open the game for the first time. Sail is on offer, and wants a total of 7 to 14.
2. The red d20 is the thread. It fits in 8 of 20 rolls, so the chart says 40%.
3. Point at the red rope, 8 sides from its left end. The cut is marked "d8 + d12", and the chart previews 62.5%.
4. Press there. The thread now fits in 60 of 96 rolls, and you have 2 splits left.
5. Press "Roll the thread". A total of 7 to 14 earns 6 coins, and a higher one misses. After a lower one you may splice, for 3 coins.

## The rules

### The day and its needles

- Everyone's first day is the same. After that, the eyes' lower ends are a shuffle of 6 to 12.
- For each needle, you roll the thread or pass. A roll uses up the thread whether it hits or misses, and a pass keeps your rope. A thread that can't fit can't be rolled.
- A needle that your rope can't reach is skipped, and later ones may still be offered.
- The day ends with the takings. The first day counts toward the best score, and a day that's given up doesn't.
- New day asks first, unless the takings are on show.

### Working the rope

- **Splits are rationed.** Each needle that's offered brings three, and they carry over. Splitting both narrows the spread and raises the average, so with no limit the best play would be to shred everything.
- Press a die to put its strand in the thread, or to take it out.
- Choose a tool, and press a rope to use it. **Split** makes two strands of one, **Twist** joins the two that you press, and **Trim** cuts off an end, which is lost. Twists and trims are free.
- A strand has 2 to 20 sides. A trim is refused if it would put the needle on offer out of reach.
- By keyboard, the arrows move the cut and Enter makes it. The key ? opens the instructions.

### Splicing

- If a first roll is too short, and the rope that's left has at least as many sides as it fell short by, the needle stays open. Any other miss is final.
- Back at the bench, you splice or press "Let it go", which keeps the rope and makes it a miss. The tools work as usual, but you can't trim away the rope that would close the gap.
- A splice is exactly one strand, whose face is added to the first total. It can't be rolled while several are picked. A total in the eye earns half the needle's coins, rounded down, and there's no second splice.
- Until the needle is settled, the next three splits don't come, no later needle is offered or skipped, and the day isn't over.
- The needle case shows the half pay for a needle that's open or spliced. One whose splice missed shows as missed, with the final total.
- In the takings, a splice has its own row. The average and the remark on luck go by first rolls alone, while the rank and the best score count all coins.

### Undo and Reset rope

- **No roll is ever taken back.**
- Undo takes back moves, resets, passes and letting go, up to 1,000 of them. It goes as far as the last roll, reload or change in another tab.
- Reset rope puts the strands, the picks and the splits back as they were when the needle came up. During a splice, it goes back to the bench that the first roll left.
- Reset returns trimmed rope and spent splits without asking, and leaves earlier needles and their work alone. It keeps the tool in hand, and calls off half a twist, which Undo doesn't bring back.
- Reset is one step for Undo. If Undo takes back a pass or letting go, Reset applies to the needle that's on offer again.
- Reset is disabled when the strands, their order, the picks and the splits are already as it would leave them, even if a twist is half made. The takings don't have it.
- Reset works the same after a reload or in another tab. If the day was last saved by a release from before Reset, it goes back to the bench as that saved it, for that needle.

### The chart and the advice

- Hover over a rope, or slide a finger along it, and the chart previews the new odds. It keeps its axis meanwhile, so a preview's highest totals can be cut off. The eye and the previewed chance always show.
- Point at a bar to see how many rolls give its total. By keyboard, Tab to the chart and use the arrows.
- During a splice, the odds are those of the first total plus what's picked, against the same eye.
- The giant suggests a split only if one split of a strand in the thread would raise its chance. He says that a press will split the rope only with Split in hand.
- A hint describes a tool, and a refusal says why it can't be used. So the Twist hint and "You can still twist or trim" show even when no two strands are thin enough to twist.
- On the last needle that's in reach, the bench says that a splice would need spare rope. Only during the splice does it say that there's no need to save any.

### Presses and fingers

- **A double press acts once.** After a click or tap that passes, lets go, leaves the tray or cuts, another within 24 pixels and half a second does nothing. That time runs from the end of one press to the start of the next, and a slide counts where it lifts. A twist counts as a cut, but half a twist and a refused cut don't. Quick presses on Undo, presses in different places, and keys all count.
- **Two fingers never work on a rope.** From when a second finger lands until the last has lifted, no rope is split, trimmed, twisted or chosen for a twist, even by the mouse or the keys. It doesn't matter where the other finger is, which lands or lifts first, or whether they move. No cut mark or preview is left on show, half a twist from before is still held, and the next tap or slide on a still page counts at once.
- A pinch on the chart zooms the page. One that starts with a finger on a rope doesn't.
- **A finger that lands on a gliding page only stops it,** even if it then slides or rests. A scroll can leave the page gliding, and so can a pinch that's off the ropes.

### Saving

- The day and your best score are kept in the browser, and outlast its being killed. A reload or another tab finds the same day, and an open needle still open.
- A roll that can't be saved is still allowed, with a notice. The save is tried again every two seconds, and until it works the browser asks before you leave.
- For its first second, the page ignores any press or key that would change the day. After a crash it opens on an older day, and it can't tell when the browser has brought the latest one back.
- A miss that was saved before there were splices stays final.

## What is proved, checked and tested

The rules and the odds are **proved**. Undo's history and whatever is read from storage are **checked at run time**. What a press does, what gets saved and what the page shows are **only tested**.

### Proved

The claims are in the files that are named, and don't rule out a panic.

- **Moves** (rope, game). Splitting and twisting keep the total number of sides, and a trim lowers it. A move leaves just the strands that were asked for. It's refused only for a reason above, a missing strand or a finished day, and then changes nothing.
- **Counts** (odds, needles). For a thread or a splice, the counts for each total, and below, inside and above the eye, are exact.
- **Percentages** (wording). They're rounded to the nearest tenth, but only the impossible is "0%", and only the certain "100%".
- **Dice** (dice, app). Every roll has one die for each strand of the thread, and each is thrown fairly and by itself if Stet's `Random` is fair. A thread can be rolled just when it could fit, and a splice just when it's one strand that could.
- **Needles** (needles, game, ledger). A needle is offered only if some roll of your rope could fit it, and skipped only if none could. "Lost if you roll" and the count of needles to come go by the same test. Eyes narrow as pay rises, and a deal starts one at each of 6 to 12.
- **Splices** (needles, game). A missed first roll leaves its needle open just when one strand, made from the rope that's left, could reach the eye. You can always get that strand without a split. No other needle comes until a splice or letting go settles this one.
- **Rope and splits** (game). A day begins with five d20s and three splits. A roll takes just the picked strands, and rope that's left or rolled never exceeds 100 sides. A split costs one, and settling a needle gives three.
- **Reset** (game, dice). After any number of moves, Reset gives exactly the day that the last roll or pass left, or else the day as it began or as an earlier release saved it. It changes no roll, never costs rope or splits, and is possible just when it would change something.
- **Verdicts and coins** (wording, ledger). A verdict gives the right side and distance of a miss. Each needle pays once, by the rules above, and the purse is their sum, which is at most 100.
- **No roll is taken back** (game, history, saves, app). Whatever the page sends to be saved keeps the day's rolls, unless you start over by New day or from the takings. Undo can reopen a short miss with the same dice, but never a splice. This rests on Stet's experimental model of a page, and on the first check below.

### Checked at run time

- **Each Undo** checks that its day has all the rolls, and panics if it doesn't.
- **Each save** goes only over the day that the player saw. A tab that has missed another's save catches up, and its press does nothing else.
- **A saved day** is refused if it has too much rope, too many splits or strands, a needle on offer that its rope can't reach, a skipped one that it can, or an open or spliced roll that wasn't short. The bench that Reset goes back to has the same limits, and has to differ from the present one and have at least its rope and splits. A saved score is refused outside 0 to 100. What an earlier release left stands in, or else a first day or 0.

### Only tested

- **What the page shows** is compared with answers worked out by hand, including the bars, the percentages' digits, the advice and the takings.
- **The proof's idea of a count,** and whether a split would help, are compared with lists of every roll of a few dice.
- **Presses, fingers and keys** are tested to do just what was meant. Touches of several fingers are drawn at random.
- **Undo and Reset** are tested on the page. That nothing reopens but a roll that was let go is only tested.
- **Rolling** is tested to throw once, and to show the faces that it saves.
- **A new day** is tested to ask first, to shuffle its eyes and never to lower the best score.
- **Saving** is tested with reloads, failed saves, two tabs and a killed Chromium.
- **The layout** is tested at widths from 320 to 1,280 pixels.

## Known limits

- Stet's pages are experimental. The game has been tried only in Chromium, and only with emulated touch. No test listens to the sounds.
- On a phone held sideways, the chance is off the screen while a rope is on it.
- A finger can't bring up a bar's count.
- After a slide along a rope that ends as a flick, Chromium can drop the next tap on a die or a button, whether or not a second finger joined the slide.
- Anyone can write a day or a score by hand, since the rest of a day's past isn't checked, such as whether a thread could have been rolled.
- A roll can still be lost in these ways:
  - You leave while it can't be saved.
  - The browser takes over a second to bring the latest day back after a crash, and you change the older one in between.
  - Two tabs save within a few milliseconds, and both end up with one of the two days.
  - Another tab saves while this one's save is failing. This tab then plays on with its own day and can't save it, and a reload brings the other's.
  - A release from before splices saves over the day, after a rollback or in a tab that's been open since then. It doesn't see an open needle's first roll, and takes a day that has a splice for a first day.

## The code

Each name here is a .stet file in site/src. A view's styles are in the .css file beside it.

| Files | What they hold |
|-|-|
| rope, odds, needles, game, dice, ledger | These are the rules, with no vars or views. proofs/odds has the lemmas for the counts. |
| tools, plot, wording, remarks | These plain functions give each tool's move, the chart's geometry and the page's words. |
| play | This has everything that the player can do to the day. |
| saves, history, replay | These keep the day and the best score, Undo's steps, and the roll that's in the tray. |
| presses | This decides whether a press counts, and knows the browser's habits. |
| hands | This has the tool, where it's aimed, and the hint. |
| sound | This plays the notes, unless it's muted. |
| app | This is the page, with the claims about who may roll and save. |
| needle_case, chart, bench, strand_view, die_shape, tray, summary, help | These are the views. |
| scene, giant, threading, harbor | These draw the picture. |

For a press on a rope, strand_view asks presses whether it counts. If it does, hands turns it into a move, play makes the move by the rules in game, and saves stores the new day.

A file's tests are in the .tests file beside it. Subjects that cross files have their own, which are splice, reset, pinch, failed_saves, two_tabs and crashes. helpers.tests has the days and the steps that they share. The scripts in test/ drive the built site in Chromium, for what a page test can't do. Stet itself writes saved/ and the top folder's proofs/.

The page uses Stet's look, icons, dialogs, tooltips, shortcuts, list keys, undo and data table. It leaves out toasts, since the reason for a refusal belongs beside the rope, and shows before the press. It leaves out gestures and zoomable, since the browser does the zooming, and they go by pointer events, which stop when it takes a finger over. The chart is drawn by hand, since this toolchain has no part for one.
