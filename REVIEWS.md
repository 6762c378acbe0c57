# Reviews
All five bugs below have since been fixed, and the owner has decided the questions. README.md has the rules.

## 2027-01-08, of a09cecf
Two small bugs were found. Neither loses a save, or gives a wrong win or score. In a wheel, ' marks a flipped wedge.

### Bugs
**1. The page says "Drag Replay to see why", and dragging it never shows why.**
- *Input:* on Open Road, mile 2, build C H D B' I' K J A and roll it to the flag. It loses, with "0 jolts in the first turn, but the axle leaves the band later. Drag Replay to see why." Drag *Replay* from end to end and back with a mouse, a pixel at a time.
- *Right answer:* somewhere it reads "Later jolt: the rim from 49° to 50°, on wedge H, falls short of the road." The summary promises that, and README.md says that dragging *Replay* shows a jolt. There's no button to pick instead.
- *What it did:* the sentence never changed. The ride's only jolt is at step 409, and the slider went from 408 to 412. It also missed in six other windows, from 360 to 1920 pixels wide, all at a pixel density of 1. The arrow keys do reach it, and H's rim and card are marked.

**2. A drag that just misses the big wheel flips the wedge that it ends on.**
- *Input:* on road 5, build the winning A' D G E B F. With a mouse, press on the dial outside A's rim (25° round, 700 mm from the axle), drag onto D (90°, 350 mm) and let go.
- *Right answer:* nothing changes. README.md and *How to play* say that a click on a wedge flips it, and D was never pressed.
- *What it did:* it flipped D and saved A' D' G E B F, which loses. On road 1, with A C E F, a drag from 135°, 520 mm, to 135°, 380 mm, flips C.

### For the owner to decide
- **Should a narrow street show the jolts' numbers when the ride ends?** The view follows the cart to the flag, so it's left on the second turn, which has none. At 390 x 800 or 820 x 1180, the ticket's case 1 shows only number 7 on the street, and cases 3 and 4 show none. At 1280 x 800 they all show.
- **Should a card show "!" for a jolt that isn't listed?** README.md says that it does. On road 2, D B A' C marks all four cards, but the two buttons name only B, A and C. So a player may still go looking for another mistake.

### What was tried
All of it was on the built page, in Chromium.
- The ticket's four wheels, and one that first jolts in its second turn, in twelve window sizes.
- 300 random wheels on the first 20 roads, against a model of rolling that was written apart, in C. Every button, summary and painted number agreed. That model also searched 208 roads for wheels that first jolt in their second turn, which found bug 1.
- Following the tips to a win from 35 wheels, up to road 1,000,000. Each *Do it* did what its tip said, and no tip took much over half a second.
- Double clicks, touch, the keyboard, keys and Undo in mid-drag, getting a cleared wheel back, and two tabs on one wheel.
- Storage that's full or blocked, and a save that's cut short. The player was told each time. A tab from before the wheelwright, left open beside a new one, said that it couldn't save, and dropped no tips, though README.md said that it would.
- Slips planted in a copy, to see where the proofs stop. They still passed when *Do it* turned the wheel the wrong way, when the tips took a wedge in the pile to lie flipped, and when changing road wiped the save. The tests caught all three.

Sound, a screen reader, a real phone and other browsers weren't tried.

## 2027-01-08, of ce88676
This looked where the review above didn't, at the same code, so that one's two bugs are still open. Three more were found, all small. The first can add a roll to a score for good, and the other two change a wheel in a way that Undo takes back.

### Bugs
**1. Pressing *Skip* as the cart reaches the flag rolls again, and the score counts it.**
- *Input:* on road 1, roll F' C E D B. About 5.4 seconds in, while the button still reads *Skip*, click it, with the mouse down for 150 ms. Let the cart finish, flip D, and roll.
- *Right answer:* the first ride's result, and then "Won in 2 rolls", as in the ticket's case 5. The player pressed *Roll* only twice.
- *What it did:* the result vanished, the cart set off again, and the score was "Won in 3 rolls". A won road's score never changes, so that can't be mended.

**2. The big wheel jumps under the pointer when the jolts' buttons come or go, so the wrong change is made.**
- *Input:* on road 5, roll D G E B F A'. While the cart rolls, press G on the big wheel (105° round, 300 mm from the axle), move it 9°, hold it until the ride has ended, move one more pixel and let go. Or, once the ride has ended, double-tap that spot.
- *Right answer:* the wheel stays as it was. README.md says that a wedge "that's moved 10° or less keeps its place", and a double tap flips G and flips it back. Both hold when there's no ride, and at 1280 x 800.
- *What it did:*

| Window | The jump | The nudge left | The double tap left |
|-|-|-|-|
| 1024 x 768, with a mouse | 22 pixels | D E G B F A' | no change |
| 820 x 1180, with a finger | 48 pixels | D E G B F A' | D' G' E B F A' |
| 390 x 844, with a finger | 110 pixels | D E B F A', without G | D' G' E B F A' |

The cards jump too. At 390 x 844, a tap where *Remove G* had been, 0.1 seconds after the ride ended, landed on *Ask the wheelwright* and counted a tip.

**3. Dragging a card back to the pile reorders the wheel, and doesn't remove the wedge.**
- *Input:* on road 5 at 1280 x 800, build the winning A' D G E B F. With a mouse, drag D's card onto D's own empty place in the pile.
- *Right answer:* A' G E B F. README.md says to drag a wedge "away to remove it. The row of cards does the same". If that only means the card's × button, then the wheel shouldn't change.
- *What it did:* it saved A' G E D B F. Dropping the card on other places in the pile, on the street or on the big wheel also reordered the wheel.

### For the owner to decide
- **Should a ride that's called off count as a roll?** README.md says that only one that reaches the flag does. On road 1, roll F' C E D B, wait until D's card shows "!", flip D before the flag, and roll. That scores "Won in 1 roll", and a player who watched to the end gets 2.
- **Should a swipe or a pinch on the big wheel remove a wedge?** At 390 x 844, on road 5 with A' D G E B F, a swipe to scroll that began on D removed it. So did spreading two fingers to zoom. Neither moved the page.
- **Should a wedge from the pile go where it's dropped among the cards?** It always goes last. On road 5 with A' D, dropping G on the first card gives A' D G.
- **Should a double click on *Next road* act once?** With roads 1 and 2 won, it goes from road 1 to road 3.

### What was tried
Apart from the last line, it was on the built page in Chromium, and nothing but the above went wrong.
- Clicks and drags that span the end of a ride, or that end somewhere unexpected, the right button, long presses and taps that wobble.
- R, W and Undo with the focus in eleven places, held keys, Caps Lock, and rolling or undoing while a card is lifted.
- The real Web Audio, by measuring its output. A lost ride thudded, a win played four notes, and a muted win was silent.
- Leaving the page and coming Back, in mid-ride and after the save had changed. A save that's cleared or spoiled from another tab.
- 152 undo steps, and a save with 5,000 miles won, whose next mile opened in about half a second.
- Light mode, forced colors, double-size text, a phone on its side, and the controls' names in the accessibility tree.
- Making every road from 159 to 5,008, in a test that isn't committed. None failed, and each was won by its own wheel.

Nothing was heard by ear. A screen reader, a real phone and other browsers still haven't been tried.
