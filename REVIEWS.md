# Reviews

Each review describes the commit that it names. Bugs 1 to 5 have since been fixed, and the owner has confirmed what Reset does during a splice.

## 2027-01-08, of 581b6b5

Two bugs, both still open. Neither is in Reset, the counts or the coins. All of this was seen in the built page, in Chromium with emulated touch, and not on a real touch screen. Below, a star marks a picked strand.

### Bugs

**1. One tap on a rope can also pick a die that wasn't touched.**

| Touch screen | Input, from the start of the first day | Right answer | The page gave |
|-|-|-|-|
| 820 × 1180 | With Split, tap the second rope after 12 of its sides. | d20\* d12 d8 d20 d20 d20, at 40% | d20\* d12 d8 **d20\*** d20 d20, at 19% |
| 844 × 390 | Split the first d20 into a d16 and a d4. With Twist, tap the middle of the d16's rope, then of the d4's. | d20\* d20 d20 d20 d20, at 40% | d20\* **d20\*** d20 d20 d20, at 19% |
| 360 × 740 | Split and trim to d20\* d20 d20 d13 d7 d11 d2 d4. With Twist, tap the d7's rope, then the d11's just left of its middle. | d20\* d20 d20 d13 d18 d2 d4 | d20\* d20 d20 d13 d18 d2 **d4\*** |

README.md says that a move leaves the other strands as they were, and a mouse gives the right answer in the first two rows. The page saves the stray pick, and one Undo takes back only that, and not the split. A player who doesn't notice it rolls a different thread, and loses that strand for good. It happened in 18 of 1,320 random taps on ropes, at four sizes of phone and tablet. I looked for a tap that would press Roll or Pass in the same way, and found none.

**2. On the last needle, the bench says not to save rope, though a splice needs some.** This one is minor.

- Input: reach Pearl (10–11) with just a d12 and a d8, and pick both.
- Right answer: no advice against saving rope, since a splice needs a spare strand. The d12 alone has the same 16.7% chance, and with the d8 saved, a short roll of 2 to 9 can be spliced for 13 coins.
- The page said "It's the last needle, so there's no need to save any." With both rolled, a short roll ended the day. With the d8 saved, it offered the splice.

### For the owner to decide

README.md names each of these gaps. I tried them, and they could cost a player something.

- **Reset during a splice** goes back only to the first roll, where the ticket says "when the needle came up". A split and a trim from before that roll stayed spent. README.md already asks about this.
- **A rollback can lose a day, with no notice.** The release from before splices opened a day that had one as a first day, and one press saved over it. After one press in the release from before Reset, a trial trim could no longer be reset.
- **A saved day that's cut short** opens as a first day, also with no notice.
- **A roll that can't be saved is still allowed.** If another tab saves meanwhile, the two show different days, and the roll isn't saved even once storage works again. The notice does stay up.
- **Two tabs that roll at the same moment** keep one roll, and the other vanishes without a word (4 tries of 4).

### What I tried, and found right

- Thirty whole days, of some 2,900 random steps by mouse and touch, against a separate model of the rules. After each step I compared the strands, picks, splits, every bar's count, the percentages, the purse and which buttons were disabled. The steps included about 150 resets and 17 splices, with Undo and reloads among them. Only bug 1 differed, and taps that Stet drops as the second half of a double tap.
- The most strands that a day can have (22d4 + 4d3), and takings of 14 rows.
- Reset and Undo from a second tab, and Reset after the browser was killed.
- Double presses, Enter held down, and shortcuts while a dialog is open.
- Saved days written by hand. One with empty rolls is accepted, as README.md allows, and breaks nothing.

## 2027-01-08, a second review, of d461d37

The code is as it was for the review above, so bugs 1 and 2 are still open. This one looked elsewhere, and found three more. All of it was seen in the released page, in Chromium. Touch was emulated.

### Bugs

**3. On a phone, a tap that only stops the page from scrolling cuts the rope under it.**

- Input: open the first day at 390 × 664, where the rope is below the first screen. Flick the page up. While it's still gliding, stop it with a tap, which lands on the second rope, 8 sides along.
- Right answer: the page stops, and the rope is still d20\* d20 d20 d20 d20, with 3 splits. The browser doesn't count that tap as a click, and the same tap on a die picks nothing (12 tries of 12).
- The page gave d20\* **d8 d12** d20 d20 d20 with 2 splits, and saved it (12 of 12). With Trim in hand it gave d20\* **d8** d20 d20 d20, which is 12 sides lost (12 of 12). It splits at 360 × 640 and 375 × 553 too.

The chance stays at 40%, since that strand isn't in the thread, so the cut is easy to miss. Undo takes it back, but only until the next roll. Unlike bug 1, it's the rope's own tool that acts, and it does so every time.

**4. After a killed browser, a press just as the page opens loses the latest rolls for good.**

- Input: on the first day, pick a die and take it out again, and wait 8 seconds. Roll one d20 for each of Sail, Sack and Saddle, letting any short roll go. Two seconds later, kill the browser with SIGKILL. Open the page again, and click the second die as soon as it's drawn.
- Right answer: Darning is on offer, with two d20s and 12 splits. README.md says that the day outlasts a killed browser, and this isn't among its ways to lose a roll.
- The page first drew the day from before the three rolls, and took the click. It then stayed on **Sail, with five d20s and 3 splits,** with no notice, and a reload didn't bring the rolls back (2 tries of 3). After a kill that followed one roll, pressing R at that moment rolled Sail a second time (2 of 2).

The press has to be quick. The old day shows for 0.1 to 0.2 seconds here, and for 0.4 to 0.6 with the processor slowed four to six times, to stand in for a phone. With no press, or a later one, the right day came back every time.

**5. The giant says that a press will split the rope, when it will trim it.** This one is minor.

- Input: play the ticket's case 1, which ends with Reset rope and leaves Trim in hand. The giant says "Press the red rope to split it, and watch my odds." Press it after 8 sides.
- Right answer: advice that's true of the tool in hand. The split that he promises gives d8\* d12\*, at 62.5%.
- The page trimmed it to d8\*, which lost 12 sides and took the chance from 40% to 25%. The hint beside the tools did describe Trim, and Undo takes it back.

### For the owner to decide

- **On a phone held sideways** (667 × 375, 844 × 390), the chance is off the screen by the time that the first rope is on it. So a sliding finger can't watch its preview.
- **A finger can't read a bar's count.** Neither a tap nor a long press brings up the tip that a mouse or the keyboard gets.

### What I tried, and found right

- Twelve whole days by keyboard alone, with 287 moves, against a separate model. I compared the strands, the chance, 133 previews, and each day's average takings and best score.
- The released page's own dice: 3,000 rolls of six sizes of die, 4,000 rolls for any link between one roll and the next two, and the first three rolls after each of 400 page loads.
- Coming back by the browser's Back button, or to a frozen tab, after a roll elsewhere. Two tabs that open at once after a killed browser.
- Storage that's blocked for a whole day, and site data that's cleared during one.
- 1,000 moves and then 1,000 Undos. R with Ctrl, Alt, ⌘ or Shift, which doesn't roll. A pinch that starts on two ropes, which cuts nothing.
- Where a cut is marked with a larger font, and the bench in forced colors. The focus stays in sight at five window sizes, though not on the tools at 320 × 256.
- The tray at seven sizes of touch screen. The total and the button always showed, though at 360 × 640 the chart covered the verdict on eleven dice.
