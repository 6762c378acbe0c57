# Wheels for a Bumpy Road

This is a puzzle in a web page. A festival cart faces a repeating road of ramps, dips and arches. You build it a wheel from a pile of wedges, so that the axle stays level and the oranges stay aboard. There are eight festival roads, and then an open road that goes on without end.

It's written in Stet, whose pages are experimental. To start it, run the first of these commands, and open the address that it prints.

    stet run --watch    # serves the page, with Node 22.15 or later
    stet test           # runs the tests, which need Chromium. --scripts adds test/, which needs Python
    stet prove          # proves the claims

## A first game
The *street*, at the top of the page, shows the cart on its road. Below it are the *big wheel* on its dial, a row of *cards* for the wedges that are on the axle, and the *pile*. A first visit opens on road 1.

1. Click C, B, D, E and F in the pile, in that order, and press *Roll*.
2. At the flag, the page says "1 jolt in the first turn, up to 177 mm off level. Pick one to see its cause."
3. Press that jolt's button. It says "Jolt 1: the rim from 133° to 135°, on wedge B, props the cart up."
4. Press *Ask the wheelwright*. The tip is "Flip B."
5. Press *Do it*, and roll again. It says "Perfectly level! The axle stayed within 1 mm.", and your score is "Won in 2 rolls, with 1 tip".

Here and in the tests, a wheel is written as its letters in order, and ' marks a flipped wedge. So the wheel that won is C B' D E F.

## The rules

### Building a wheel
- Wedges span whole degrees, and a wheel can roll only when they total 360°. A wedge that would take it past 360° is refused.
- Every road is derived from a wheel that its pile can make. The pile's other wedges are spares. A wedge in the pile lies unflipped, as it's drawn there.
- A click on a wedge in the pile adds it. The cards' buttons move, flip and remove wedges, and they all work from the keyboard.
- A click or a drag changes only the wedge that was pressed. A click on the big wheel flips that wedge, even if it slips over an edge. A press changes nothing if it's on the dial but on no wedge, or on a wedge's empty place in the pile.
- The colored strips under the road show where each wedge will land, and *Chalk hint* draws the road that each would need.
- Each road has its own undo steps, which last until you reload or another tab changes that wheel.

### Dragging
It's the pointer's place that decides what a drop does, and not the card's or the wedge's.

| What's dragged | What its drop does |
|-|-|
| A wedge from the pile | On the dial, it goes on with its middle nearest to the pointer. On the cards, it goes last. |
| A wedge from the big wheel | On the dial, it moves round. On the cards, it stays where it was. Anywhere else, it's removed. |
| A card | Over the pile, its wedge is removed, in one undo step. Among the cards, or within 20 pixels of them, it moves to the gap that's shown. Anywhere else, it changes nothing and adds no undo step. |

- A wedge from the big wheel follows the point that was grabbed. Its middle moves round by as many degrees as the pointer has since the press, to the nearest degree. That holds even if the pointer has been off the dial, or if Undo or another tab has changed the wheel meanwhile.
- A wedge takes the place that brings its middle nearest to where it was dragged. On a tie it keeps its own place if that's among the nearest, and else takes the earliest. So a wedge that's moved 10° or less keeps its place.
- A swipe or a pinch that begins on a wedge of the big wheel drags it, and doesn't scroll or zoom the page.
- "Among the cards" is the smallest box that holds them all, so it takes in the blank end of a second row. The pile is the full width of its rows, without its heading.

### How a wheel rolls
- A ride starts with the first wedge's first degree under the axle, and no other start is tried. So the right wheel, begun on the wrong wedge, loses if its axle leaves the band.
- The wheel turns a degree at each step, moves on by the radius that's under its axle, and rests on whichever degree of its rim touches first. There's no momentum, and a corner of a wrong wheel may slide.
- A ride ends at the first step that reaches a flag two repeats of the road along, and that step counts.
- Any wheel wins if its axle is in the road's level band at every step. The band's edges count as inside, and the axle isn't judged between steps. Each festival road has its own band, and the open road's is ±15 mm.

### Roll and Skip
*Roll*, or the R key, starts a ride. While the cart rolls, the button reads *Skip*, and either one goes straight to the flag. With reduced motion the result comes at once.

A press never starts a ride if it begins while the button reads *Skip*, or within half a second of the cart rolling up to the flag by itself, however long it's held. There's no such wait after a *Skip*, with reduced motion, or for another wheel or road.

### Jolts
The page traces the axle's path. A *jolt* is an unbroken run of steps above the band, which is a bump, or below it, which is a drop. Pick a jolt's button, or drag *Replay*, to see it happen.

- A bump is blamed on the rim that's touching the road, which turns red. A drop is blamed on the rim under the axle, which turns blue. Only those degrees are lit, so a bump's stretch is in parts if the wheel steps over some rim without touching it.
- The wheel goes round about twice, so only the jolts that begin before it has turned 360° are *listed*. One that runs on past 360° is still one jolt, with all of its size and its stretch.
- A listed jolt has a button, and the same number there, on the street and on the big wheel. The numbers run from 1 with no gap. The summary gives the count of those buttons and the largest of their sizes, so a later jolt may be larger than it says.
- A *later* jolt has no number anywhere. It's still traced and spills oranges, its stretch of rim stays lit, and its wedges' cards show a "!" as a listed jolt's do. If *Replay* stops in one, no button is pressed, and the sentence begins "Later jolt:". A short one may need *Replay*'s arrow keys, since a drag can pass over it.
- A wheel that's nearly right can drift out of step, and first jolt in its second turn. It still loses, with "0 jolts in the first turn, but the axle leaves the band later." Only such a ride has a *Show me* button, which comes and goes with that result, and parks the cart at the worst step of its first jolt. So every lost ride has a button that shows a jolt and its rim.
- A jolt's number keeps clear of the big wheel's arrow, the wheels' letters and the other numbers. On the street, one that would be on the cart's wheel rises above it.

### The wheelwright
*Ask the wheelwright*, or the W key, gives one tip about your wheel, and *Do it* makes that change.

A *true* wheel is a winning one from the pile whose rim is within 1 mm, at every degree, of the wheel that the road was derived from. The *good run* is the longest start of your wheel, flips included, that also starts some true wheel. The tip is the first of these that applies.

1. If the wheel would win, true or not, the tip is "This wheel is sound. Roll it!" It ticks every card, and *Do it* isn't offered.
2. If it would win when begun on another wedge, the tip names the first such wedge, as in "Right wheel, wrong start. Begin at A." It ticks nothing, and *Do it* turns the wheel.
3. If flipping the wedge after the good run would lengthen the run, the tip says so, as in "Flip F." It ticks the good run, and *Do it* flips that wedge.
4. Otherwise the tip names the earliest letter that could lengthen the run, as in "Put H after F." or "Put H first." It ends ", and flip it." if the wedge doesn't fit as it lies. It ticks the good run. *Do it* puts the wedge there, and sends the wedges just after it back to the pile until the wheel is within 360°.

Following the tips brings any wheel to one that wins, in no more changes than the pile has wedges.

- Asking changes no wheel, *Do it* is one undo step, and neither button rolls. A double click on either acts once. A ticked card shows no "!".
- You can't ask while a tip shows or the cart is rolling.
- A tip is only shown for, and done to, the wheel that was asked about. It goes at a roll, a reload, a change of road or any change to that wheel, even from another tab, and Undo doesn't bring it back.
- A tip belongs to its tab, so it stays if another tab rolls, asks or changes road. A tab that has missed another's change to the wheel shows the new wheel when it's asked, and no tip is given or counted.

### The score
- A road's score is its rolls and its tips up to its first win, and never changes after that.
- A roll is counted only for a ride that you asked for, when it reaches the flag or is skipped there. A ride that's called off, by a change of wheel or road or by a reload, isn't a roll.
- Every tab's tips count, whether or not they're followed, and Undo and Clear don't lower the count. *Chalk hint* is free.

### Changing road
*Next road* is offered on a road that's won, and each click on it goes on one road. On the open road, *Previous mile* goes back one mile, as far as mile 1. Going from one road to another never changes a wheel, a win or a score.

### Sound
A ride thuds at its jolts, listed or not, and chimes once for a win. Jolts that are skipped, or that begin in the same frame, share one thud. A replay is silent, and so is a muted page, though a thud or chime that has begun rings out.

### Layout
In any window from 360 pixels wide, the big wheel, the cards and the pile stay where they are when a ride ends, when its result goes and while you look at its jolts. Room is kept for the longest sentence and tip, the jolts' buttons scroll sideways if they don't fit, and the score hangs over the street. Adding, removing or moving a wedge can still change how the cards wrap. A narrow street follows the cart to the flag, and stays there.

### Saving
- Your wheels, wins and scores are saved in the browser.
- If the page opens on a save that can't be read, it starts afresh, and says so until that's dismissed. The old text is kept, and the next save copies it to "progress.unread".
- A save from before the game had a wheelwright opens with no tips counted. A tab that still runs such a version can't save once this one has, and says so. Reload it, or what's done there is lost.

Saving has two limits, which aren't worth moving players' saves for. A browser that crashes or is killed can lose up to a minute of wheels and wins. And if two tabs save within a few milliseconds, one change may be lost.

## What's proved, and what's only tested
The proofs are about the functions in site/src/rules. They say what's true of an answer once there is one, so they don't rule out a crash or a hang.

| Subject | What's proved | What isn't proved |
|-|-|-|
| Building | A wheel holds only wedges from its pile, each at most once. A wedge in the pile is refused only if it would take the wheel past 360°. It goes where it's put, and the others keep their order. A wheel can roll if and only if it totals 360°, and its rim is its wedges in order, flips included. | The wedges' curves are only tested. |
| Dragging | A wedge takes the nearest place, with ties settled as above. One that's moved 10° or less keeps its place. | Which wedge was grabbed, how far round the pointer went, and the table of drops are only tested. |
| Roads | A road repeats, and its depth follows the rim of a wheel that can be built from its pile. A festival road's band is the one in the festival's table, and the open road's is ±15 mm. | That this wheel wins is checked every time a road is made. That making a road succeeds is tested for the festival and 150 miles. The painted band is tested to within 3 mm, on the first nine roads. |
| Rolling | A ride ends at the first step that reaches the flag, and wins if and only if the axle is in the band at every step. Each step moves on by a degree of rim, to within 0.003 mm. The axle then sits as low as it can with no degree of the rim in the road. | The trigonometry that says where each degree is, apart from the one under the axle, is only tested. |
| Blame | Every step outside the band is in just one jolt, and no other step is in any. A bump is blamed on just the degrees that the wheel rests on, and a drop on just those under the axle. None of those degrees could touch the road at its step with the axle in the band, and each is found on the right wedge. While the cart is in a jolt, only that one is picked to be lit, and past the flag they all are. | Where the cart is at each moment is only tested. |
| Listing | A jolt is listed, whole and in order, if and only if it begins before 360°. Every step of the first turn that's outside the band is in a listed jolt. The size that's worked out for the summary is the largest listed jolt's. | Which jolts get numbers on the canvases, and where, is tested on generated wheels. |
| Showing a loss | A ride has a jolt to offer if and only if its axle leaves the band. Those are the listed ones, or else just the ride's first. With the cart at such a jolt's worst step, that jolt alone is picked to be lit, and it has some rim to light. | That each has a button, which parks the cart there, is only tested. |
| Tips | Following the tips wins in no more changes than the pile has wedges. A wheel is called sound if and only if it would win. A wrong start is pointed out before any other tip. A tip to flip or put a wedge comes just after the good run and lengthens it, and a put names the earliest letter that could. A tip is given only for the road and the wheel that it was worked out for. | It's only tested that a tip names the right wedge to begin at, that it says "and flip it" only when that's needed, that *Do it* makes just the change that the tip describes, and that a tip which has gone doesn't come back. |
| Wins and scores | A ride wins its road if and only if a whole wheel from that road's pile reaches the flag without leaving the band, and it changes no other road. Changing a wheel, counting a tip or recording which road you're on never gives or takes a win, and none of them, nor a ride, alters a won road's score. Until a road is won, a ride that reaches the flag adds one roll, and a tip about the saved wheel adds one tip. | Which presses roll, and which rides are called off, are only tested. |
| Saved wheels | A road's number decides its pile, and a wheel that's rebuilt from its list of wedges is the same wheel. Any other list still gives a legal wheel. A change is kept if it was made to the saved wheel, and otherwise the saved one stays. | Storing progress and reading it back are only tested, so the proofs don't rule out a lost save, or a win that's written there by hand. That the piles and roads stay the same from one version to the next is tested, to the millimeter, for the festival and 150 miles. |

The compiler also checks who calls what. Asking changes no wheel, and neither asking nor following a tip starts a ride. Changing road changes no wheel and counts nothing. Only five named functions save, only one starts a ride, and every note goes through the one that looks at Mute.

**Apart from that, what the page shows and does is only tested.** That covers its pictures, words, numbers and sounds, and that each click, drag or key acts once, on the wheel that's shown. The page tests read back words and pixels, use several tabs at once and a phone's screen, and win each of the first ten roads from a saved wheel. They check that the workshop stays put at 14 widths from 360 to 1600 pixels. Rolling, dragging and the tips are also compared with plain models.

Some things aren't tested at all.
- The page has only been tried in Chromium, and touch has only been emulated.
- No screen reader has been tried. The tests check that the tip is a status message, and that it gets the focus.
- On a canvas, the tests read the color of a number's badge, but not its digits.
- A fake speaker hears every note, but no test hears state/speaker.stet, which turns a note into Web Audio. After changing that, check by hand on road 1 that A C E F thuds, that F' C E D' B chimes, and that both sound right.

## The code and the tests
These paths are in site/src. The styles are in site/style.css.

| Where | What's there |
|-|-|
| rules/ | This is the game and its claims, with no vars or views. Its tests are beside its files. |
| state/ | This has the vars. game.stet has the road, the wheel and the save, and showing.stet has the ride on the screen. roll_control.stet decides which presses roll. hand.stet follows a press on a wedge, and card_hand.stet a press on a card. Both ask drops.stet what a drop does, and that asks zones.stet where the pointer is. |
| views/, paint/ | The first has the markup, which app.stet puts together, and the second draws on the canvases. The code calls the big wheel's canvas the *bench*. |
| words.stet | This has the sentences about a wheel or a ride. |
| helpers/ | These are the steps that the page tests share. |

The page tests are filed by subject, and each file begins by saying what it covers.

| For the rules on | Look in these .tests files |
|-|-|
| Building a wheel | building, clicking, undoing, street |
| Dragging | dragging_wedges, dragging_cards, interrupting |
| How a wheel rolls | judging, riding |
| Roll and Skip | pressing_roll |
| Jolts | blaming, listing |
| The wheelwright | asking, and test/late_second_tap.py at the project's top, which double-taps the built page as a slow phone would |
| The score | scoring |
| Changing road | traveling |
| Sound | hearing |
| Layout | layout |
| Saving | saving |
| The first game, and the help | app |

**Take care over saves.** A saved wheel names its wedges by their places in the pile. So changing a road's design, the shuffle or the number of festival roads changes what players have saved. So may changing how a wheel rolls, since that decides which open roads are accepted. rules/routes.tests fails if that happens.

The page uses Stet's look, icons, tabs, dialog, toasts, tooltips, shortcuts, extra/undo and extra/sortable. A sortable board orders the cards. It can't order slices of a canvas, so the big wheel and the pile use just its `dragging` helper. extra/zoomable was left out, since the street's view follows the cart by itself. The message about an unreadable save is the look's alert, since a toast that stays would cover the pile on a short phone. A tip isn't a toast either, since it has to stay beside the cards.
