# Reviews

## 2027-01-08, of 581b6b5

Two bugs, both still open. Neither is in Reset, the counts or the coins. All of this was seen in the built page, in Chromium with emulated touch, and not on a real touch screen. Below, a star marks a picked strand.

### Bugs

**1. One tap on a rope can also pick a die that wasn't touched.**

| Touch screen | Input, from the start of the first day | Right answer | The page gave |
|-|-|-|-|
| 820 × 1180 | With Split, tap the second rope after 12 of its sides. | d20\* d12 d8 d20 d20 d20, at 40% | d20\* d12 d8 **d20\*** d20 d20, at 19% |
| 844 × 390 | Split the first d20 into a d16 and a d4. With Twist, tap the middle of the d16's rope, then of the d4's. | d20\* d20 d20 d20 d20, at 40% | d20\* **d20\*** d20 d20 d20, at 19% |
| 360 × 740 | Split and trim to d20\* d20 d20 d13 d7 d11 d2 d4. With Twist, tap the d7's rope, then the d11's just left of its middle. | d20\* d20 d20 d13 d18 d2 d4 | d20\* d20 d20 d13 d18 d2 **d4\*** |

README.md says that a move leaves the other strands as they were, and a mouse gives the right answer in the first two rows. The page saves the stray pick, and one Undo takes back only that, and not the split. A player who doesn't notice it rolls a different thread, and loses that strand for good. It happened in 18 of 1,320 random taps on ropes, at four sizes of phone and tablet. I looked for a tap that would press Roll or Pass in the same way, and found none.

**2. On the last needle, the bench says not to save rope, though a splice needs some.** This one is minor.

- Input: reach Pearl (10–11) with just a d12 and a d8, and pick both.
- Right answer: no advice against saving rope, since a splice needs a spare strand. The d12 alone has the same 16.7% chance, and with the d8 saved, a short roll of 2 to 9 can be spliced for 13 coins.
- The page said "It's the last needle, so there's no need to save any." With both rolled, a short roll ended the day. With the d8 saved, it offered the splice.

### For the owner to decide

README.md names each of these gaps. I tried them, and they could cost a player something.

- **Reset during a splice** goes back only to the first roll, where the ticket says "when the needle came up". A split and a trim from before that roll stayed spent. README.md already asks about this.
- **A rollback can lose a day, with no notice.** The release from before splices opened a day that had one as a first day, and one press saved over it. After one press in the release from before Reset, a trial trim could no longer be reset.
- **A saved day that's cut short** opens as a first day, also with no notice.
- **A roll that can't be saved is still allowed.** If another tab saves meanwhile, the two show different days, and the roll isn't saved even once storage works again. The notice does stay up.
- **Two tabs that roll at the same moment** keep one roll, and the other vanishes without a word (4 tries of 4).

### What I tried, and found right

- Thirty whole days, of some 2,900 random steps by mouse and touch, against a separate model of the rules. After each step I compared the strands, picks, splits, every bar's count, the percentages, the purse and which buttons were disabled. The steps included about 150 resets and 17 splices, with Undo and reloads among them. Only bug 1 differed, and taps that Stet drops as the second half of a double tap.
- The most strands that a day can have (22d4 + 4d3), and takings of 14 rows.
- Reset and Undo from a second tab, and Reset after the browser was killed.
- Double presses, Enter held down, and shortcuts while a dialog is open.
- Saved days written by hand. One with empty rolls is accepted, as README.md allows, and breaks nothing.
