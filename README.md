# Wheels for a Bumpy Road

A puzzle in a web page. A festival cart faces a repeating road of ramps, dips and arches. Build it a wheel from a pile of wedges, so that the axle stays level and the oranges stay aboard. There are eight festival roads, and then an open road that goes on without end.

It's written in Stet, whose pages are experimental. It has only been tried in Chromium.

    stet run --watch    # serves the page, with Node 22.15 or later
    stet test           # runs the tests, which need Chromium. --scripts adds test/, which needs Python
    stet prove          # proves the claims

## How to play
1. **Fill the wheel.** Click wedges in the pile, or drag them onto the wheel, until they total 360°. Some are spares.
2. **Order and flip them.** On the big wheel, click a wedge to flip it, and drag it round to move it or away to remove it. In the row of cards, drag a card along to move its wedge, or onto the pile to remove it. The cards' buttons flip and remove, and they all work from the keyboard. The colored strips under the road show where each wedge will land, and *Chalk hint* draws the road that each would need.
3. **Roll.** The page traces the axle's path. Rim that props the cart up turns red, and rim that falls short turns blue. Pick a jolt, or drag *Replay*, to see it happen.
4. **Stuck?** *Ask the wheelwright*, or press W, for one tip about your wheel. *Do it* makes that change.

*Next road* is offered on a road that's won, and each click on it goes on one road. On the open road, *Previous mile* goes back one mile, as far as mile 1. Going from one road to another never changes a wheel, a win or a score.

A jolt's number keeps clear of the big wheel's arrow, the wheels' letters and the other numbers. On the street, one that would be on the cart's wheel rises above it.

In any window from 360 pixels wide, the big wheel, the cards and the pile stay where they are when a ride ends, when its result goes and while you look at its jolts. Room is kept for the longest sentence and tip, the jolts' buttons scroll sideways if they don't fit, and the score hangs over the street. Adding, removing or moving a wedge can still change how the cards wrap. A narrow street follows the cart to the flag, and stays there.

A ride thuds at its jolts, listed or not, and chimes once for a win. A replay is silent, and so is a muted page, though a thud or chime that has begun rings out. Jolts that are skipped, or that begin in the same frame, share one thud.

## What counts as a roll
A roll is counted only for a ride that you asked for, when it reaches the flag or is skipped there. A ride that's called off, by a change of wheel or road or by a reload, isn't a roll.

- A press that begins while the button reads *Skip* never starts a ride.
- For half a second after the cart has rolled up to the flag by itself, neither the button nor R rolls that same wheel again. There's no wait after a *Skip*, or for another wheel.

The ticket left these open, so they were decided here.
- A press that begins in that half second doesn't roll, however long it's held.
- With reduced motion the result comes at once, and there's no wait.

## Which jolts are listed
The wheel goes round about twice on its way to the flag, so only the first turn's jolts are listed. Those are the ones that begin before it has turned 360°. One that runs on past 360° is still one jolt, with all of its size and its stretch.

- A listed jolt has a button, and a number on the street and on the big wheel. The buttons are numbered from 1 with no gap, and a jolt has the same number wherever it's shown.
- The summary's count is the number of those buttons, and its size is the largest of theirs, as in "7 jolts in the first turn, up to 256 mm off level."
- A later jolt has no numbered button, and no number on the street or the big wheel. If *Replay* stops in one, no button is pressed, and the sentence begins "Later jolt:". It's still traced, thuds and spills oranges.
- A later jolt's stretch of rim stays lit, and its wedges' cards show a "!". A short later jolt may need *Replay*'s arrow keys, since a drag can pass over it.
- A wheel that's nearly right can drift out of step, and first jolt in its second turn. It still loses, and the summary is "0 jolts in the first turn, but the axle leaves the band later." A *Show me* button comes and goes with that result, and parks the cart at the worst step of the ride's first jolt. It has no number, and no other ride has it. So every lost ride offers a button that shows a jolt and its stretch of rim.

## The wheelwright
A *true* wheel is a winning one from the pile whose rim is within 1 mm, at every degree, of the wheel that the road was derived from. The *good run* is the longest start of your wheel, flips included, that also starts some true wheel. The tip is the first of these that applies.

| If | The tip is | It ticks | *Do it* |
|-|-|-|-|
| The wheel would win, true or not | "This wheel is sound. Roll it!" | every card | isn't offered |
| It would win if begun on another wedge | "Right wheel, wrong start. Begin at A.", for the first such wedge | nothing | turns the wheel |
| Flipping the wedge after the good run would lengthen the run | "Flip F." | the good run | flips it |
| Otherwise | "Put H after F." or "Put H first.", for the earliest letter that could lengthen the run. It ends ", and flip it." if the wedge doesn't fit as it lies | the good run | puts it there, and sends the wedges just after it back to the pile until the wheel is within 360° |

- Following the tips brings any wheel to one that wins, in no more changes than the pile has wedges.
- *Do it* is one undo step. Asking changes no wheel, and neither button rolls it. A double click on either acts once. A ticked card shows no "!".
- A tip is only shown for, and done to, the wheel that was asked about. It goes at a roll, a reload, a change of road or any change to that wheel, even from another tab, and Undo doesn't bring it back. You can't ask while a tip shows or the cart is rolling.
- Until a road is won, each tip counts for it, followed or not, as in "Won in 2 rolls, with 3 tips". Undo and Clear don't lower the count, and a won road's score never changes. *Chalk hint* is free.

The ticket left these open, so they were decided here.
- A wedge in the pile lies unflipped, as it's drawn there.
- A tip belongs to its tab. It stays if another tab rolls, asks or changes road, and each tab's tips count.
- A tab that has missed another's change to the wheel shows the new wheel when it's asked, and no tip is given or counted.

## What's saved
Your wheels, wins and scores are saved in the browser. A save from before the wheelwright opens with no tips counted. Each road has its own undo steps, which last until you reload or another tab changes that wheel.

If the page opens on a save that can't be read, it starts afresh, and says so until that's dismissed. The old text is kept, and the next save copies it to "progress.unread".

A tab that still runs a version from before the wheelwright can't save once this one has, and says so. Reload it, or what's done there is lost.

Saving has two limits, which aren't worth moving players' saves for:
- A browser that crashes or is killed can lose up to a minute of wheels and wins.
- If two tabs save within a few milliseconds, one change may be lost.

## Where a dragged wedge goes
A click or a drag changes only the wedge that was pressed. A click on the big wheel flips that wedge, even if it slips over an edge, and a press on the dial that's on no wedge changes nothing. Nor does one on a wedge's empty place in the pile.

- A wedge from the big wheel follows the point that was grabbed. Its middle moves round by as many degrees as the pointer has since the press, to the nearest degree. That holds even if the pointer has been off the dial, or if Undo or another tab has changed the wheel meanwhile.
- It takes the place that brings its middle nearest to there. On a tie it keeps its own place if that's among the nearest, and else takes the earliest. So a wedge that's moved 10° or less keeps its place.
- A swipe or a pinch that begins on a wedge of the big wheel drags it, and doesn't scroll or zoom the page.
- A wedge from the pile goes by its middle. One that's dropped on the cards goes last, and a wedge from the big wheel that's dropped there stays where it was.
- A card that's let go over the pile removes its wedge, in one undo step. Among the cards, or within 20 pixels of them, it moves to the gap that's shown. Anywhere else, it changes nothing and adds no undo step.

The ticket left these open, so they were decided here.
- It's the pointer's place that counts, and not the card's.
- "Among the cards" is the smallest box that holds them all, so it takes in the blank end of a second row. The pile is the full width of its rows, without its heading.

## How a wheel rolls
The spec leaves these open, so they were decided here.
- A ride starts with the first wedge's first degree under the axle, and no other start is tried. So the right wheel, begun on the wrong wedge, loses if its axle leaves the band.
- A ride ends at the first step that reaches a flag two repeats along, and that step counts.
- The wheel turns a degree at a time, moves on by the radius that's under its axle, and rests on whichever degree of its rim touches first. There's no momentum, and a corner of a wrong wheel may slide.
- A jolt is an unbroken run of steps above the band, or below it. The band's edges count as inside.
- A bump is blamed on the rim that's touching the road, and a drop on the rim under the axle. Only those degrees are highlighted, so a bump's stretch is in parts if the wheel steps over some rim without touching it.
- A wedge that would take the wheel past 360° is refused.

## The rules that it keeps
The game's rules are in site/src/rules, and each is listed here with the part of it that's proved. Three gaps apply to them all.
- **What the page shows and does is only tested.** That covers its pictures, words and numbers, and that each click, drag or key acts once, on the wheel that's shown.
- **Saving is only tested.** The proofs about wheels, wins and scores cover each change to your progress, and not storing it or reading it back. So they don't rule out a lost save (see "What's saved"), or a win that's written there by hand.
- **The proofs don't rule out a crash or a hang.** They say what's true of an answer, once there is one.

| Rule | What's proved | What isn't |
|-|-|-|
| Wedges span whole degrees, and must total one turn | A wheel holds only wedges from its pile, each at most once. A wedge is refused only if it would take the wheel past 360°. It goes where it's put, and the others keep their order. A wheel can roll if and only if it totals 360°, and its rim is its wedges in order, flips included. | The wedges' curves are only tested. |
| A dragged wedge takes the nearest place | A wedge takes the place that brings its middle nearest to where it was dragged, with ties settled as above. One that's moved 10° or less keeps its place. | Which wedge was grabbed, and how far round the pointer went, are only tested. |
| Every road comes from a wheel that the wedges can make | The road repeats, and its depth follows the rim of a wheel that can be built from its pile. | That this wheel wins is checked every time a road is made. That making a road succeeds is tested for the festival and 150 miles. |
| Any wheel that keeps the axle in the band wins | A ride ends at the first step that reaches the flag, and wins if and only if the axle is in the band at every step. Each step moves on by a degree of rim, to within 0.003 mm. The axle then sits as low as it can with no degree of the rim in the road. | The trigonometry that says where each degree is, apart from the one under the axle, is only tested. The axle isn't judged between steps. |
| Each road is judged by its own band | A festival road's band is the one in the festival's table, and the open road's is ±15 mm. | That the painted band matches is tested to within 3 mm, on the first nine roads. |
| A road is won only by riding it | A ride wins its road if and only if a whole wheel from that road's pile reaches the flag without leaving the band. It changes no other road. Changing a wheel, counting a tip or recording which road you're on never gives or takes a win. | |
| A won road's score never changes | Once a road is won, no ride, tip or change of wheel or road alters its rolls or tips. Until then, a ride that reaches the flag adds one roll, and a tip about the saved wheel adds one tip. | |
| The tips lead to a win | Following the tips brings any wheel to one that wins, in no more changes than the pile has wedges. A wheel is called sound if and only if it would win. A wrong start is pointed out before any other tip. A tip to flip or put a wedge comes just after the good run and lengthens it, and a put names the earliest letter that could. | It's only tested that a tip names the right wedge to begin at, that it says "and flip it" only when that's needed, and that *Do it* makes just the change that the tip describes. |
| A tip is only for the wheel that was asked about | A tip is given only for the road and the wheel that it was worked out for. Asking changes no wheel, and neither asking nor following a tip starts a ride. | That a tip which has gone doesn't come back with its wheel is only tested. |
| Each jolt's stretch of rim is highlighted | Every step outside the band is in just one jolt, and no other step is in any. A bump is blamed on just the degrees that the wheel rests on, and a drop on just those under the axle. None of those degrees could touch the road at that step with the axle in the band, and each is found on the right wedge. While the cart is in a jolt, only that one is picked to be lit, and past the flag they all are. | Where the cart is at each moment is only tested. |
| The first turn's jolts are listed | A jolt is listed, whole and in order, if and only if it begins before 360°. Every step of the first turn that's outside the band is in a listed jolt. The summary's size is the largest listed jolt's. | A later jolt may be larger than the summary says. |
| Every lost ride can show a jolt | A ride has a jolt to offer if and only if its axle leaves the band. Those are the listed ones, or else just the ride's first. With the cart at such a jolt's worst step, that jolt alone is picked to be lit, and it has some rim to light. | That each has a button, which parks the cart there, is only tested. |
| A saved wheel keeps its meaning | A road's number decides its pile, and a wheel that's rebuilt from its list of wedges is the same wheel. Any other list still gives a legal wheel. A change is kept if it was made to the saved wheel, and otherwise the saved one stays. | That the piles and roads stay the same from one version to the next is tested, to the millimeter, for the festival and 150 miles. |

Which presses roll, where a card may be dropped, which wedge a click flips and that the workshop stays put are only tested, the last at 14 widths from 360 to 1600 pixels. Page tests also cover building, dragging, undo, rolling, interruptions, changing road, asking for tips, saving, several tabs at once and a phone's screen, and read back words and pixels. They win each of the first ten roads from a saved wheel. Rolling, dragging and the tips are also compared with plain models. Which jolts get numbers, and where those go, is tested on generated wheels. On a canvas, the tests read the color of a number's badge, but not its digits. test/late_second_tap.py double-taps the built page as a slow phone would. No screen reader has been tried: the tests check that the tip is a status message, and that it gets the focus.

The sound is tested through a fake speaker, which hears every note that the page plays, and the compiler checks that each goes through the one function that looks at Mute. No test hears state/speaker.stet, which turns a note into Web Audio. After changing that, check by hand on road 1 that A C E F thuds, that F' C E D' B chimes, and that both sound right (' marks a flipped wedge).

A saved wheel names its wedges by their places in the pile. So changing a road's design, the shuffle or the number of festival roads changes what players have saved, and so may changing how a wheel rolls, since that decides which open roads are accepted. rules/routes.tests fails if that happens.

## The code
In site/src, rules/ is the game, with no vars or views, state/ has the vars, paint/ draws on the canvases, views/ has the markup, and words.stet has the sentences.

The page uses Stet's look, icons, tabs, dialog, toasts, tooltips, shortcuts, extra/undo and extra/sortable. A sortable board orders the cards, and views/axle.stet decides which drops count. A board can't order slices of a canvas, so the wheel and the pile use just its `dragging` helper. extra/zoomable was left out, since the street's view follows the cart by itself. The message about an unreadable save is the look's alert, since a toast that stays would cover the pile on a short phone. A tip isn't a toast either, since it has to stay beside the cards.
