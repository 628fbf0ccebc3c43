# The Giant Threads a Needle

A dice game about controlling spread, in HTML and SVG. A giant tailor has five d20s of ship's rope to last seven needles, each with a narrower eye and better pay than the last. Land a roll's total in the eye to earn the needle's coins, or splice one that falls short for half. A perfect day pays 100.

    stet run --watch    # serves it at http://127.0.0.1:8080 (needs Node 22.15 or later)
    stet prove          # proves its claims
    stet test --scripts # runs its tests, some of them in Chromium
    stet release        # writes the site to site/dist

It's written in Stet, whose pages are experimental. It has been tried only in Chromium.

## How to play

- **Press a die** to put its strand in the thread, or to take it out.
- **Press a rope** to split, twist or trim it. Hover, or slide a finger along it, and the chart previews the new odds. By keyboard, the arrows move the cut and Enter makes it. A finger that comes down on a moving page only stops it, even if it then slides or rests.
- **Point at a bar** of the chart to see how many rolls give its total. By keyboard, Tab to the chart and use the arrows.
- **Reset rope** puts the strands, the picks and the splits back as they were when the needle came up, even after a reload, and Undo takes that back. During a splice it goes back only as far as the first roll.
- **Roll the thread,** which uses it up whether it hits or misses, or pass the needle and keep your rope. A thread that can't fit can't be rolled.
- **Splice a roll that falls short,** with one more strand and for half the coins, or let it go.

Undo takes back moves, resets, passes and letting go, up to 1,000 of them, as far as the last roll, reload or change in another tab. New day asks first, unless the takings are on show.

**A double press acts once.** After a click or tap that passes, lets go, leaves the tray or cuts, another in the same place within half a second does nothing. Quick presses on Undo, presses in different places, and keys all count.

**Two fingers never work on a rope.** Once two fingers are on the page together, no rope is split, trimmed, twisted or chosen for a twist until all have lifted. It doesn't matter where the other finger is, which lands or lifts first, or whether they move. No cut mark or preview is left on show, half a twist from before is still held, and the next tap or slide counts at once. A pinch on the chart zooms the page. One that starts with a finger on a rope doesn't.

The day and your best score are kept in the browser, and outlast its being killed. A save that fails is tried again every two seconds, and until it works the browser asks before you leave.

For its first second, the page ignores any press or key that would change the day. After a crash it opens on an older day, and it can't tell when the browser has brought the latest one back.

## Splicing

- **When.** If a needle's first roll is too short, and the rope that's left has at least as many sides as it fell short by, the needle stays open. Any other miss is final.
- **The choice.** Back at the bench, you splice or "Let it go", which keeps the rope and makes it a miss. The tools work as usual, but a trim that would leave too little rope to close the gap is refused.
- **The splice** is exactly one strand, whose face is added to the first total. It can't be rolled if it couldn't fit, or while several strands are picked. It's used up, hit or miss. A total in the eye earns half the needle's coins, rounded down, and there's no second splice.
- **The odds** are those of the first total plus what's picked, against the same eye.
- **Until the needle is settled,** its three new splits don't come, no later needle is offered or skipped, and the day isn't over. A reload or another tab finds it still open. Neither roll can be undone.
- **In the takings** a splice has its own row. The average and the remark on luck go by first rolls alone. The rank and the best score count all coins.
- The needle case shows the half pay for a needle that's open or spliced. One whose splice missed shows as missed, with the final total.
- A miss in a day that was saved before there were splices stays final.

## Resetting the rope

- During a splice, Reset goes back to the bench that the first roll left, since no roll is ever taken back. Trims and splits from before that roll stay spent.
- Reset returns trimmed rope and spent splits, and doesn't ask first. Earlier needles stay as they are, with the work that was done on them.
- It's one step for Undo. If Undo takes back a pass or letting go, Reset applies to the needle that's on offer again.
- It's disabled when the strands, their order, the picks and the splits are already as it would leave them, even if a twist is half made. The takings don't have it.
- It keeps the tool in hand, and calls off half a twist, which Undo doesn't bring back.
- It works the same after a reload or in another tab. In a day that was saved before there was a Reset, it goes back to the bench as it was saved, for that needle. The same goes for a day that an earlier release saves over, after a rollback or in a tab that's been open since then.

## What the brief left open

- **Splits are rationed.** Each needle that's offered brings three, and they carry over. Splitting both narrows the spread and raises the average, so with no limit the best play would be to shred everything. Twists and trims are free.
- A strand has 2 to 20 sides.
- A needle that's out of reach is skipped, and later ones may still be offered. A trim that would put the current needle out of reach is refused.
- Everyone's first day is the same. After that the eyes' lower ends are a shuffle of 6 to 12.
- The first day counts toward the best score. A day that's given up doesn't.
- The chart keeps its axis for a preview, so a preview's highest totals can be cut off. The eye and the previewed chance always show.
- A roll that can't be saved is still allowed, with a notice.
- For a double press, the same place is within 24 pixels, and the half second runs from the end of one press to the start of the next. A slide counts where it lifts. A twist counts as a cut, but half a twist and a refused cut don't.
- From when a second finger lands until the last has lifted, the mouse and the keys can't work on a rope either.
- A touch that began as a scroll, or a pinch that's off the ropes, can leave the page gliding, and the next finger then only stops it. A slide along a rope that ends as a flick can make Chromium drop the next tap on a die or a button, whether or not a second finger joined it.
- The giant suggests a split only if one split of a strand in the thread would raise its chance. He says that a press will split the rope only with Split in hand.
- A hint describes a tool, and a refusal says why it can't be used. So the Twist hint and "You can still twist or trim" show even when no two strands are thin enough to twist.
- On the last needle that's in reach, the bench says that a splice would need spare rope. Only during the splice does it say that there's no need to save any.

## The rules that it keeps

These are **proved**, in the files of site/src that are named. The proofs are about the rules, and don't rule out a panic. That a press does just what was meant, that the result is saved, and that the page shows it in the right words and pictures, are only tested.

- **Moves** (rope.stet, game.stet). A move is a pick, a split, a twist or a trim. Splitting and twisting keep the total number of sides, and a trim always lowers it. A move leaves just the strands that were asked for, and the others as they were. It's refused only if a strand would have under 2 sides or over 20, you have no split for it, the needle would be out of reach, or the day is over. A refused move changes nothing.
- **Counts** (odds.stet, needles.stet). For any thread that a day can have, the count for each total is exactly the number of rolls that give it. So are the counts below, inside and above the eye, which add up to all the rolls there are. For a splice, the same holds with the first total added to each roll.
- **Percentages** (wording.stet). Only the impossible is written "0%", and only the certain "100%". The rounding is to the nearest tenth. Writing out its digits is only tested.
- **Dice** (dice.stet, app.stet). A roll has one die for each strand of the thread. Each die is thrown by itself, with the same chance for every face, and the page has no other way to make a roll. A thread can be rolled just when it could fit, and a splice just when it's one strand that could.
- **Needles** (needles.stet, game.stet, ledger.stet). A needle is offered only if some roll of your remaining rope could fit it, and is skipped only if none could. A later needle is "lost if you roll" just when your whole rope could fit it, but the strands outside the thread couldn't. The bench's count of needles to come leaves out just those that are out of reach. Each eye is narrower than those before it, and pays more. A deal starts one eye at each of 6 to 12. That it's shuffled is only tested.
- **Splices** (needles.stet, game.stet). A first roll that misses leaves its needle open just when one strand, made from the rope that's left, could bring the total into the eye. For as long as it's open, you can get such a strand without spending a split, and no other needle is offered or skipped. A splice is one die, and settles the needle, as letting go does.
- **Rope and splits** (game.stet). A day begins with five d20s and three splits. A roll takes away just the picked strands. The rope that's left and the rope that's been rolled, splices included, never add up to more than 100 sides. Each split costs one of your splits, and settling a needle gives you three more. A roll that leaves it open gives none.
- **Reset** (game.stet, dice.stet). After any number of moves, Reset puts the day back exactly as the last roll or pass left it. If there's been neither, it goes back to the start of the day. A day that was saved before there was a Reset goes back to how it was saved. Reset changes no roll and no earlier needle, and never leaves you less rope or fewer splits. There's something to reset just when it would change the strands, their order, the picks or the splits. How it works with Undo is only tested.
- **Verdicts and coins** (needles.stet, wording.stet, ledger.stet). A total is too short if it's below the eye, and too long if it's above, and the verdict says which and by how much. A needle pays once: its coins if the first roll is in the eye, half of them rounded down if a splice brings the total there, and otherwise none. A needle's total is the sum of its faces. The purse is the sum of what the needles paid, and is at most 100.
- **No roll is taken back** (game.stet, play.stet, app.stet). No move, reset, roll or pass changes an earlier needle's outcome, or the dice of an open needle's first roll. Whatever the page sends to be saved keeps the day's earlier rolls, unless you start over by New day or from the takings. Undo can reopen a short miss with the same dice, but never a splice. This rests on Stet's experimental model of a page. It doesn't prove that a new roll gets saved, and the end of this section lists ways to lose one.

These are **checked at run time**:

- Undo's history can't be seen by a proof. So each Undo checks that its day has all the rolls, and panics if it doesn't. The proof above relies on that check.
- A day is saved only over the one that the player saw. A tab that has missed another's save catches up, and its press does nothing else.
- A saved day is checked as it's read, and is replaced by a first day if it has too much rope, too many splits or strands for the needles so far, a needle on offer that its rope can't reach, an open or spliced roll that wasn't short, or a skipped one that the rope that's left could. The bench that Reset goes back to is held to the same limits, and has to differ from the present one and have at least its rope and splits. The rest of its past isn't checked, such as whether a thread could have been rolled. A saved best score that's outside 0 to 100 counts as 0. So anyone can write a day or a score by hand. Where an earlier release left a day or a score, that stands in for the first day or the 0.

These are **only tested**:

- Everything that's drawn, including the bars and the preview, and that each view is given the right thread, first total and day. Page tests read them back and compare them with answers worked out by hand.
- That the proof's definition of "the number of rolls" is right. The counts are compared with a list of every roll, for up to four dice.
- That a press makes just the move that was meant, whether it's a click, a drag, a tap, or a finger that slides or rests, and that Undo brings back the step before it. So it's only tested that nothing but a roll that was let go reopens.
- That a double press acts once, and that other quick presses count.
- That two or more fingers never work on a rope, and that the next press does. Page tests draw such touches at random. test/pinch.mjs checks which pinches zoom, and fingers that lift together or while they're moving.
- That a finger which stops a scroll changes nothing. test/scroll.mjs flicks the page in Chromium, with emulated touch.
- That Reset rope is disabled when it should be, keeps the tool, calls off half a twist and works after a reload or in another tab, and that Undo straight after it brings back the same day.
- That the toolbar is no taller for Reset rope, at widths from 320 to 1,280 pixels.
- That a press of Roll throws just once, and shows the faces that it saves. In 200 rolls on the page, a d20 has to show every face, and hit about as often as the chart says.
- That a day isn't given up without asking.
- The average takings, the share that splices earned, and that the best score never falls.
- The giant's remarks. Whether a split would help is compared with a list of every roll, for up to three dice, and his first advice is followed with each tool in hand.
- That the bench says not to save rope only when no roll of one strand could leave a use for the rest.
- Saving (`play.save`) and reloading, a save that fails, and two tabs that take turns, including one that has missed a save. That no press is saved as the page opens. test/crash.mjs kills a real Chromium after three rolls, and presses R as soon as the page is drawn again.
- That the keyboard can reach every tip, and that a splice can be played, and the rope reset, by keyboard and by touch.

The proof of the dice takes it that Stet's `Random` is fair, and no test listens to the sounds. A roll can still be lost with the browser's storage:

- By leaving while it can't be saved.
- If the browser takes over a second to bring the latest day back after a crash, and you change the older one in between.
- If two tabs save within a few milliseconds, when both end up with one of the two days.
- If another tab saves while this one's save is failing. This tab then plays on with its own day, and can't save it. A reload brings the other's.
- If a release from before splices saves over the day, after a rollback or in a tab that's been open since then. It doesn't see an open needle's first roll, and takes a day that has a splice for a first day.

## The code

| In site/src | Files |
|-|-|
| Rules, with no vars or views | rope, odds, needles, game, dice, ledger |
| Other plain functions | tools, plot, wording, remarks |
| State | play (the day), saves, history (Undo), replay (the tray), hands (the gesture under way), presses (which of them count), sound |
| Views, each with its own CSS | app, needle_case, chart, bench, strand_view, die_shape, tray, summary, help |
| The picture | scene, giant, threading, harbor |

It uses Stet's look, icons, dialogs, tooltips, shortcuts, list keys, undo and data table. It leaves out toasts, since the reason for a refusal belongs beside the rope, and shows before the press. It leaves out gestures and zoomable, since the browser does the zooming, and they go by pointer events, which stop when it takes a finger over. The chart is drawn by hand, since this toolchain has no part for one.
