@import "stet/look";

@palette { color: #e4a83a; gray: warm }

:root {
  --font-heading: "Iowan Old Style", "Palatino Linotype", Palatino, Georgia, "Liberation Serif", serif;
  --radius: 8px;
  --gold: #e4a83a;
  --panel: #292523;
  --hover: #37322e;
  --rule: #443e39;

  /* The canvas is painted in these too. paint/palette.stet reads them from here, so keep them in hex. */
  --ink: #1d1a19;
  --chalk: #fff8e7;
  --dust: #8d857a;
  --clash: #ff4f9a;
  --test: #4aa8ff;
  --mirror: #7fe3f0;
  --turn: #d3b1ff;
  --repeat: #c8f56e;
}

body { background: var(--ink) }

/* The frame: the board takes all the room that the notebook beside it leaves. */
.game {
  display: grid;
  grid-template: "header header" auto "main aside" minmax(0, 1fr) / minmax(0, 1fr) 22rem;
  gap: 0.75rem 1.25rem;
  height: 100dvh;
  min-height: 34rem;
  max-width: 100rem;
  margin: 0 auto;
  padding: 0.75rem 1.25rem 1rem;
  background: none;
}

.game > header { grid-area: header; display: flex; align-items: center; gap: 0.5rem }
.game > main { grid-area: main; display: flex; flex-direction: column; gap: 0.6rem; container-type: inline-size }

h1 { margin: 0 auto 0 0; color: var(--gold); font-size: 1.7rem; line-height: 1.1 }
h1 span { color: var(--chalk); font-size: 1.15rem; font-style: italic; font-weight: 400; letter-spacing: 0 }

/* The tools */
.toolbar { display: flex; flex-wrap: wrap; justify-content: center; gap: 0.5rem }
.toolbar > div { display: flex; gap: 2px; padding: 3px; border-radius: 11px; background: var(--panel) }

.tool {
  display: flex;
  flex-direction: column;
  align-items: center;
  justify-content: start;
  gap: 0.2rem;
  min-width: 4rem;
  padding: 0.45rem 0.55rem 0.3rem;
  border-radius: 8px;
  font-size: 0.75rem;
  text-align: center;
  white-space: nowrap;
}

.tool:disabled { opacity: 0.35 }
.tool:enabled:hover { background: var(--hover) }
.tool[aria-pressed="true"] { background: #4b433b; box-shadow: inset 0 0 0 2px var(--gold) }
.tool svg { width: 1.5rem; height: 1.5rem }

svg:is(.mirror, .turn, .repeat) {
  fill: none;
  stroke: currentColor;
  stroke-width: 1.8;
  stroke-linecap: round;
  stroke-linejoin: round;
}

.mirror { color: var(--mirror) }
.turn { color: var(--turn) }
.repeat { color: var(--repeat) }

/* The board */
.stage { flex: 1; display: grid; place-items: center; min-height: 0; container-type: size }

#board {
  width: min(100cqw, 100cqh * var(--shape));
  aspect-ratio: var(--shape);
  cursor: crosshair;
  touch-action: pinch-zoom;
  user-select: none;

  /* A page scrolls by whole pixels, which could leave a sliver of a hint's answer off the screen. */
  scroll-margin: 1px;
}

/* Dig has no use for a slide, so there a swipe scrolls the page. */
#board.digging { touch-action: manipulation }

.caption { height: 3em; margin: 0; overflow-y: auto; color: var(--chalk); text-align: center }

.under-board { display: grid; gap: 0.4rem }
.hide-theory { justify-self: center }
.hide-theory[aria-pressed="true"] { border-color: var(--gold); background: var(--gold); color: var(--ink) }

/* Where there's room, the button goes beside the caption, and takes no height from the board. */
@container (width > 40rem) {
  .under-board { grid-template-columns: 1fr auto 1fr; gap: 0 }
  .caption { grid-area: 1 / 2 }
  .hide-theory { grid-area: 1 / 3; place-self: start end; margin-left: 0.6rem }
}

/* The notebook */
aside {
  grid-area: aside;
  display: flex;
  flex-direction: column;
  gap: 1rem;
  padding: 1.1rem;
  overflow-y: auto;
  border-radius: 12px;
  background: var(--panel);
}

h2 { font: 600 1.5rem/1.2 var(--font-heading) }

.figures { display: flex; padding: 0.6rem 0; border-block: 1px solid var(--rule) }
.figures > div { flex: 1; display: flex; flex-direction: column-reverse; text-align: center }
.figures dt { color: var(--muted-foreground); font-size: 0.8rem }
.figures dd { font: 600 1.6rem/1.2 var(--font-heading); font-variant-numeric: lining-nums }

.alarm { color: var(--clash) }

aside section { display: flex; flex-direction: column; gap: 0.4rem; font-size: 0.875rem }
aside section > header { display: flex; align-items: center }
aside h3 { margin: 0 auto 0 0; font-size: 0.95rem }
aside section > :is(h2, p, header), aside hgroup, .figures { margin: 0 }
aside ul { margin: 0; padding: 0; list-style: none }

.clash-card { padding: 0.4rem 0.75rem 0.7rem; border: 1px solid var(--clash); border-radius: 8px }
.clash-card li { display: flex; align-items: center; gap: 0.5rem }
.swatch { flex: none; width: 0.9rem; height: 0.9rem; border: 1px solid var(--dust); border-radius: 3px }

/* A mark's name and controls share a line, and what's known of it runs the whole way under them. */
.marks li {
  display: grid;
  grid-template-columns: auto 1.3rem 1fr auto auto auto;
  align-items: center;
  column-gap: 0.5rem;
  margin: 0 -0.6rem;
  padding: 0.3rem 0.6rem;
  line-height: 1.3;
}

.marks li > div { display: contents }
.marks li > svg { width: 100% }
.marks li > .test { grid-area: 1 / 4 }
.marks li > input { grid-area: 1 / 5; margin: 0 }
.marks li > .icon { grid-area: 1 / 6 }
.marks .off > :is(b, svg), .marks .off > div > span { opacity: 0.55 }
.marks small { grid-column: 3 / -1 }
.marks small:not(.alarm) { color: var(--muted-foreground) }
.marks .test[aria-pressed="true"] { border-color: var(--test); background: var(--test); color: var(--ink) }

.marks .suspect {
  background: color-mix(in srgb, var(--clash) 14.12%, transparent);
  box-shadow: inset 3px 0 var(--clash);
}

.marks .suspect small.without { color: var(--chalk); font-weight: 600 }

aside > footer { display: flex; align-items: center; gap: 0.4rem; margin-top: auto }
aside > footer small { margin-left: auto }

.verdict { gap: 0.75rem; font-size: 0.95rem }
.verdict h2 { color: var(--gold) }
.verdict li { display: flex; align-items: center; gap: 0.6rem; padding: 0.2rem 0 }
.verdict li:not(.earned) { color: var(--muted-foreground) }
.verdict li svg { width: 1.4rem; height: 1.4rem }
.earned svg { color: var(--gold); fill: currentColor }

/* The gallery */
dialog.gallery { width: 56rem; max-width: calc(100vw - 1.5rem) }
dialog > header { display: flex; align-items: start; justify-content: space-between }

.gallery ol {
  display: grid;
  grid-template-columns: repeat(auto-fill, minmax(8.5rem, 1fr));
  gap: 0.5rem;
  padding: 0;
  list-style: none;
}

.gallery li { margin: 0 }
.gallery li a { display: grid; padding: 0.4rem; border-radius: 10px; color: inherit; text-decoration: none }
.gallery li a:hover { background: var(--hover) }
.gallery li a[aria-current="true"] { box-shadow: inset 0 0 0 2px var(--gold) }
.gallery small { color: var(--muted-foreground) }
.gallery .stars { color: var(--gold) }

.picture {
  position: relative;
  display: grid;
  place-items: center;
  aspect-ratio: 7 / 5;
  margin-bottom: 0.35rem;
  overflow: hidden;
  border-radius: 6px;
  background:
    linear-gradient(#0003 1px, transparent 0) 0 0 / 100% 33.4%,
    linear-gradient(90deg, #0003 1px, #66625d 0) 0 0 / 33.4% 100%;
  color: var(--chalk);
  font: 600 2rem var(--font-heading);
}

.picture canvas { position: absolute; width: 100%; height: 100%; object-fit: cover }

.rescue { display: grid; gap: 0.75rem; padding-top: 1rem; border-top: 1px solid var(--rule) }

/* There may be thousands, so they scroll in a box of their own. */
.lots {
  display: grid;
  grid-template-columns: repeat(auto-fill, minmax(8rem, 1fr));
  max-height: 7.75rem;
  overflow-y: auto;
}

.lots a { padding: 0.5rem 0.4rem; white-space: nowrap }

/* The help */
dialog.help { width: 38rem; max-width: calc(100vw - 1.5rem) }
.help ul { padding: 0; list-style: none }
.help li { display: flex; gap: 0.8rem; margin: 0.7rem 0 }
.help li svg { flex: none; width: 1.6rem; height: 1.6rem }
.help li p { margin: 0 }
.help .theory > * { margin: 0.7rem 0; font-size: 1em }
.help b { color: var(--gold) }

/* The layouts, from the widest window to the narrowest */

/* The tools stay on one row, with their labels on two lines. */
@media (max-width: 72rem) {
  .toolbar { flex-wrap: nowrap; gap: 0; padding: 2px; border-radius: 10px; background: var(--panel) }
  .toolbar > div { display: contents }
  .tool { flex: 1; min-width: 0; padding-inline: 0; font-size: 0.62rem; line-height: 1.15 }
  .tool span { width: min-content; white-space: normal; overflow-wrap: normal }
}

/* A notice keeps clear of the notebook's buttons, which are in its usual corner. */
@media (width > 56rem) {
  .toasts { --toasts-inset: auto 1.5rem 4.5rem auto }
}

/* The notebook goes under the board. */
@media (max-width: 56rem) {
  .game { grid-template: "header" "main" "aside" / minmax(0, 1fr); height: auto; padding: 0.6rem }
  .stage { flex: none; container-type: normal }
  #board { width: min(100%, 75dvh * var(--shape)) }
  h1 span { display: block; font-size: 0.85rem }
  .caption { height: 4.5em; font-size: 0.85rem }

  /* What's needed during play comes first, so that it's on the screen with the board. */
  .figures, .verdict { order: -1 }
  .figures { padding-top: 0; border-top: 0 }
}

/* The notebook's sentence, in every layout. It's advice, a test's result or a hint. */
.advice {
  padding-left: 0.75rem;
  border-left: 3px solid var(--gold);
  color: var(--chalk);

  /* This is for the same reason as the board's, and hint_button.stet allows for it. */
  scroll-margin: 1px;
}

/* A change of advice seldom moves the rows, so a button can be pressed again where it was. */
.advice:has(+ .marks li) { min-height: 3lh }

/* Under the board it comes first, with the figures. */
@media (max-width: 56rem) {
  .advice { order: -1 }
}

/* A test's sentence and a hint's stay in sight in the same way. Each sticks to whichever edge it's given
   below, and covers what it passes over, with a rim of the notebook's color round it. */
.advice:is(.for-test, .for-hint) {
  position: sticky;
  background: var(--panel);
  box-shadow: 0 0 0 var(--rim, 0) var(--panel);
}

/* A test's sticks to the top, above a long list of marks. */
.advice.for-test { --rim: 0.6rem; top: -0.5rem; z-index: 1; border-color: var(--test) }
aside:has(.for-test) { scroll-padding-top: 4rem }

/* In a short window a hint's sticks to the bottom. It rides up over the figures and the caption, to share
   the screen with the board. */
@media (max-width: 56rem) and (min-aspect-ratio: 1 / 2) {
  /* This is how far it may rise out of the notebook, which brings its rim up to the board. It's the sum of
     these, to a tenth of a rem, and has to follow them. hint_button.tests fails if it doesn't.
        1.1    the notebook's padding
        0.75   the gap between the rows of .game
        3.825  the caption, which is 4.5em at 0.85rem
        0.4    the gap in .under-board
        2      "Hide my theory", as tall as Stet's look makes a button for a mouse
        0.6    the gap in main
       -0.4    the rim */
  aside:has(.for-hint) { --reach: 8.3rem; overflow: visible }

  /* A sticky box keeps its margins inside its parent, so it needs a negative one to rise out. The figures'
     margin cancels that while it's at rest. */
  aside .advice.for-hint {
    --rim: 0.4rem;
    bottom: var(--rim);
    min-height: 0;
    margin-top: calc(-1 * var(--reach));
  }

  aside:has(.for-hint) .figures { margin-bottom: var(--reach) }
}
