@import "stet/look";

@palette { color: #ffc457 }

/* The page is always dark. The canvases' colors are in src/paint/colors.stet. */
:root {
  --background: light-dark(white, #1a1330);
  --card: light-dark(white, #261d42);
  --popover: light-dark(white, #332850);
  --panel: #261d42;
  --tile: #332850;
  --cream: #fff3d6;
  --dim: #b9aed3;
  --brass: #ffc457;
  --level: #6cf0a8;
  --bump: #ff6b81;
  --drop: #2eb8ff;
  --radius: 10px;
  --font-heading: "Iowan Old Style", "Palatino Linotype", Palatino, Georgia, serif;
}

.page {
  max-width: 100rem;
  margin: 0 auto;
  padding: 0 1rem 0.5rem;
  color: var(--cream);

  > header { display: flex; flex-wrap: wrap; align-items: center; gap: 0.4rem; padding: 0.5rem 0; }
  h1 { margin: 0 auto 0 0; font-size: clamp(1.1rem, 4.6vw, 1.5rem); color: var(--brass); }
}

[role="tabpanel"] { display: grid; grid-template-columns: minmax(0, 1fr); gap: 0.6rem; margin: 0; padding: 0; }
[role="tablist"] { gap: 0.25rem; margin: 0; border: 0; box-shadow: none; overflow: visible; }

[role="tab"] {
  position: relative;
  justify-content: center;
  width: 2.1rem;
  height: 2.1rem;
  min-height: 0;
  padding: 0;
  border: 0;
  border-radius: 50%;
  box-shadow: none;
  background: var(--tile);
  color: var(--cream);
  font-weight: 700;

  &[aria-selected="true"] { background: var(--brass); color: var(--background); }
}

main > .alert {
  display: flex;
  align-items: center;
  justify-content: space-between;
  margin: 0 0 0.6rem;
  padding-block: 0.3rem;

  p { margin: 0; }
}

.help {
  width: 34rem;

  li + li { margin-top: 0.5rem; }
  b { color: var(--brass); }
}

/* Parts that several views share */

/* A button that's quieter than the primary one. */
button.quiet { background: var(--tile); color: var(--cream); }

/* A round badge on a corner: a won road's check, and a card's tick or "!". */
.won, .tick, .blamed::after {
  position: absolute;
  inset: -0.35rem -0.25rem auto auto;
  border-radius: 50%;
  background: var(--level);
  color: var(--background);
}

.won { display: grid; inset: -0.2rem -0.2rem auto auto; padding: 0.12rem; }
.tick { display: grid; padding: 0.15rem; }
.won svg, .tick svg { width: 0.7rem; height: 0.7rem; stroke-width: 4; }

.blamed::after {
  content: "!" / "causes a jolt";
  width: 1rem;
  background: var(--cream);
  font: 700 0.75rem / 1rem var(--font-sans);
  text-align: center;
}

/* An unseen copy of the longest sentence keeps room for the real one, in any font and width. */
[data-longest]::before { content: attr(data-longest); visibility: hidden; }

/* The street */

.stage {
  overflow: hidden;
  border-radius: 14px;
  background: var(--panel);

  > header {
    position: relative;
    display: flex;
    flex-wrap: wrap;
    align-items: baseline;
    gap: 0 0.8rem;
    padding: 0.35rem 0.9rem;
  }

  h2 { margin: 0; font-size: 1.1rem; }
  > header p { margin: 0 auto 0 0; font-size: 0.9rem; color: var(--dim); }
  > header:has(.previous) { align-items: center; }
  .chalk { align-self: center; margin: 0; min-height: 0; font-size: 0.85rem; }
  .band { font-size: 0.85rem; color: var(--level); }
  canvas { display: block; width: 100%; height: min(clamp(15rem, 100vh - 30.5rem, 28rem), 60vw); }

  /* The score hangs over the street, where it takes up no room. */
  .score {
    position: absolute;
    inset: 100% 0 auto;
    width: fit-content;
    margin-inline: auto;
    padding: 0.1rem 0.7rem 0.2rem;
    border-radius: 0 0 var(--radius) var(--radius);
    background: var(--panel);
    font-size: 0.85rem;
    color: var(--brass);
  }
}

/* This is the same height whatever is in it, so that the workshop never moves under a finger. */
.report {
  display: grid;
  grid-template:
    "roll verdict replay replay" minmax(1.5rem, auto)
    "roll jolts jolts next" 2.2rem
    / auto minmax(0, 1fr) 6rem 8.5rem;
  align-items: center;
  gap: 0.1rem 0.9rem;
  padding: 0.3rem 0.9rem;

  &::before, p { grid-area: verdict; margin: 0; line-height: 1.15rem; }
  .roll { grid-area: roll; width: 7.5rem; height: 2.9rem; font-size: 1.1rem; font-weight: 700; }
  .win { font-size: 1.15rem; font-weight: 700; color: var(--level); }
  .replay { grid-area: replay; display: flex; align-items: center; gap: 0.6rem; color: var(--dim); }
  .replay input { flex: 1; min-width: 0; height: 1.5rem; min-height: 0; }
  .show-me { grid-area: jolts; justify-self: start; height: 1.9rem; min-height: 0; }

  .next {
    grid-area: next;
    height: 100%;
    min-height: 0;
    background: var(--level);
    color: var(--background);
    font-weight: 700;
  }

  /* A part that's missing leaves its room to a neighbor. With no jolt to pick, the verdict has both
     rows, and is level with Roll. With no Next road, more jolts fit before they have to scroll. */
  &:not(:has(.jolts, .show-me)) p { grid-row-end: -1; }
  &:not(:has(.next)) .jolts { grid-column-end: -1; }
}

.jolts {
  grid-area: jolts;
  display: flex;
  align-items: center;
  gap: 0.25rem;
  height: 100%;
  padding-inline: 1px; /* Scrolling is by whole pixels, which could clip the last button. */
  overflow: auto hidden;
  scrollbar-width: thin;
  scrollbar-color: var(--dim) transparent;

  .bump { --lurch: var(--bump); }
  .drop { --lurch: var(--drop); }
  b { color: var(--lurch); }

  button {
    display: block;
    flex: none;
    width: auto;
    padding: 0.125rem 0.5rem;
    border: 1px solid var(--lurch);
    border-radius: 1rem;
    outline-offset: -2px;
    font-size: 0.8rem;
  }

  button:hover { background: var(--tile); }
  button[aria-pressed="true"] { background: var(--lurch); color: var(--background); }
  button[aria-pressed="true"] b { color: inherit; }
}

/* The workshop */

.workshop { display: grid; grid-template-columns: 18.5rem minmax(0, 1fr); gap: 1.25rem; user-select: none; }

.bench {
  margin: 0;
  text-align: center;

  canvas {
    display: block;
    width: 100%;
    max-width: 18.5rem;
    aspect-ratio: 1;
    margin: 0 auto;
    cursor: grab;
    touch-action: none;
  }

  figcaption { margin: 0; font-weight: 600; color: var(--cream); }
  .whole { color: var(--level); }
}

.shelves {
  display: grid;
  gap: 0.6rem;
  align-content: start;

  h2 { margin: 0 0 0.35rem; font-size: 1.05rem; }
  h2 small { margin-left: 0.6rem; font: 400 0.82rem var(--font-sans); color: var(--dim); }
}

.wedge { display: block; flex: none; }

.held {
  position: fixed;
  z-index: 2;
  translate: -50% -45%;
  filter: drop-shadow(0 2px 5px #000c);
  pointer-events: none;
}

.axle {
  outline: none;
  scroll-margin-block: 0.5rem;

  > header { display: flex; flex-wrap: wrap; align-items: center; margin-bottom: 0.2rem; }
  > header h2 { flex: 1; margin: 0; }
  ul { display: flex; flex-wrap: wrap; gap: 0.35rem; }

  .bare {
    display: grid;
    place-items: center;
    min-height: 7rem;
    margin: 0;
    padding: 1rem;
    border: 1px dashed #fff3d644;
    border-radius: var(--radius);
    color: var(--dim);
  }

  li {
    display: grid;
    grid-template: "handle name name" 1.6rem "picture picture tools" 1fr / auto 1fr auto;
    position: relative;
    gap: 0;
    height: 7rem;
    padding: 0.2rem 0.2rem 0.2rem 0.4rem;
    border: 1px solid transparent;
    border-radius: var(--radius);
    background: var(--tile);
    color: var(--cream);
  }

  li:has(.blamed) { border-color: var(--cream); }
  li:has(.tick) { border-color: var(--level); }
  .name { grid-area: name; padding-right: 0.4rem; font-size: 0.85rem; white-space: nowrap; }
  .wedge { grid-area: picture; justify-self: center; }
  .tools { grid-area: tools; display: grid; }
  .tools button { width: 2rem; min-width: 0; height: 2.2rem; min-height: 0; color: inherit; }
}

.tip-row {
  display: grid;
  grid-template: "ask tip follow" / max-content minmax(0, max-content) 3.5rem;
  align-items: center;
  gap: 0.6rem;
  order: 1;
  flex-basis: 100%;
  margin-block: 0.2rem 0.25rem;

  &::before, p { grid-area: tip; margin: 0; font-weight: 600; line-height: 1.2; }
  p { outline: none; color: var(--brass); }
}

.pile {
  display: flex;
  flex-wrap: wrap;
  gap: 0.35rem;

  button {
    display: grid;
    justify-items: center;
    min-width: 4rem;
    padding: 0.5rem 0.4rem 0.3rem;
    border-radius: var(--radius);
    background: var(--tile);
    font-size: 0.85rem;
    transition: opacity 0.15s, background 0.15s;
  }

  button:enabled:hover { background: #45376b; }
  .too-wide .wedge { opacity: 0.6; }
  button:disabled { background: var(--panel); opacity: 0.35; }
  button:disabled .wedge { opacity: 0.3; }
}

/* In a wide window the tip shares the axle's heading, so that the pile stays on the screen. */
@media (min-width: 75rem) {
  .tip-row { display: flex; order: 0; flex-basis: auto; margin: 0 0.7rem 0 0; }
  .tip-row::before { content: none; }
  .tip-row p { font-size: 0.875rem; }
  .tip-row #ask { order: 1; }
  .axle:has(#tip:not(:empty)) h2 small { display: none; }
}

@media (min-width: 100rem) and (min-height: 64rem) {
  .workshop { grid-template-columns: 23rem minmax(0, 1fr); }
  .bench canvas { max-width: 23rem; }
  .wedge { zoom: 1.4; }
  .axle li, .axle .bare { height: 9rem; }
}

/* On a phone the pile comes first, so that it's on the screen with the road. */
@media (max-width: 44rem) {
  .page { padding-inline: 0.6rem; }
  [role="tablist"] { order: 1; flex-basis: 100%; justify-content: space-between; gap: 0; }
  [role="tabpanel"] { gap: 0.4rem; }
  .stage > header { gap: 0.15rem 0.6rem; padding-inline: 0.6rem; }

  .report {
    grid-template:
      "roll replay replay" auto
      "verdict verdict verdict" auto
      "jolts jolts next" 2.2rem
      / auto minmax(0, 1fr) 8.5rem;
    gap: 0.25rem 0.5rem;
    padding: 0.4rem 0.6rem;
  }

  .report .roll { width: 6rem; height: 2.75rem; }
  .report .win { font-size: 1rem; }

  /* Next road is below the verdict here, so the verdict mustn't spread into its row. With no jolt
     to pick, Next road has that whole row. */
  .report:has(.next) p { grid-row-end: verdict; }
  .report:not(:has(.jolts, .show-me)) .next { grid-column-start: 1; }

  .workshop { grid-template-columns: minmax(0, 1fr); gap: 0.6rem; }
  .bench, .axle { order: 1; }
  .bench canvas { max-width: 15rem; }
  .shelves h2 small { display: none; }
  .wedge { zoom: 0.7; }
  .tip-row button { min-height: 2.2rem; }
  .tip-row::before, .tip-row p { font-size: 0.85rem; }
  .axle li { height: 6.2rem; padding-inline: 0.2rem 0; }
  .pile button { min-width: 3.3rem; padding-inline: 0.25rem; }
}
