# Reviews

## 2027-01-08, of a09cecf
Two small bugs were found. Neither loses a save, or gives a wrong win or score. In a wheel, ' marks a flipped wedge.

### Bugs
**1. The page says "Drag Replay to see why", and dragging it never shows why.**
- *Input:* on Open Road, mile 2, build C H D B' I' K J A and roll it to the flag. It loses, with "0 jolts in the first turn, but the axle leaves the band later. Drag Replay to see why." Drag *Replay* from end to end and back with a mouse, a pixel at a time.
- *Right answer:* somewhere it reads "Later jolt: the rim from 49° to 50°, on wedge H, falls short of the road." The summary promises that, and README.md says that dragging *Replay* shows a jolt. There's no button to pick instead.
- *What it did:* the sentence never changed. The ride's only jolt is at step 409, and the slider went from 408 to 412. It also missed in six other windows, from 360 to 1920 pixels wide, all at a pixel density of 1. The arrow keys do reach it, and H's rim and card are marked.

**2. A drag that just misses the big wheel flips the wedge that it ends on.**
- *Input:* on road 5, build the winning A' D G E B F. With a mouse, press on the dial outside A's rim (25° round, 700 mm from the axle), drag onto D (90°, 350 mm) and let go.
- *Right answer:* nothing changes. README.md and *How to play* say that a click on a wedge flips it, and D was never pressed.
- *What it did:* it flipped D and saved A' D' G E B F, which loses. On road 1, with A C E F, a drag from 135°, 520 mm, to 135°, 380 mm, flips C.

### For the owner to decide
- **Should a narrow street show the jolts' numbers when the ride ends?** The view follows the cart to the flag, so it's left on the second turn, which has none. At 390 x 800 or 820 x 1180, the ticket's case 1 shows only number 7 on the street, and cases 3 and 4 show none. At 1280 x 800 they all show.
- **Should a card show "!" for a jolt that isn't listed?** README.md says that it does. On road 2, D B A' C marks all four cards, but the two buttons name only B, A and C. So a player may still go looking for another mistake.

### What was tried
All of it was on the built page, in Chromium.
- The ticket's four wheels, and one that first jolts in its second turn, in twelve window sizes.
- 300 random wheels on the first 20 roads, against a model of rolling that was written apart, in C. Every button, summary and painted number agreed. That model also searched 208 roads for wheels that first jolt in their second turn, which found bug 1.
- Following the tips to a win from 35 wheels, up to road 1,000,000. Each *Do it* did what its tip said, and no tip took much over half a second.
- Double clicks, touch, the keyboard, keys and Undo in mid-drag, getting a cleared wheel back, and two tabs on one wheel.
- Storage that's full or blocked, and a save that's cut short. The player was told each time. A tab from before the wheelwright, left open beside a new one, said that it couldn't save, and dropped no tips, though README.md said that it would.
- Slips planted in a copy, to see where the proofs stop. They still passed when *Do it* turned the wheel the wrong way, when the tips took a wedge in the pile to lie flipped, and when changing road wiped the save. The tests caught all three.

Sound, a screen reader, a real phone and other browsers weren't tried.
