@import "stet/look";

@palette { color: #e0b04e; gray: warm }

:root {
  --font-sans: "Iowan Old Style", "Palatino Linotype", Palatino, Georgia, serif;
  --font-heading: var(--font-sans);
  --font-size: 16px;
  --radius: 6px;
  --brass: #e0b04e;
  --old-brass: #8a6a33;
  --parchment: #f1e4c8;
  --faded: #bfae92;
  --edge: #4a3526;
  --panel: #1b1219;
}

body {
  min-height: 100dvh;
  color: var(--parchment);
  background:
    repeating-linear-gradient(90deg, #fff0 0 26px, #ffffff05 26px 52px),
    radial-gradient(120% 90% at 50% 20%, #35202c, #150d14) #150d14;
}

/* Both plans and the bench below them fit in the window, so the height limits the width. */
.house {
  width: min(100%, max(60rem, (100dvh - 23.5rem) * 2.83 + 3.75rem));
  margin-inline: auto;
  padding: 0.75rem 1.25rem;
  color: inherit;
  background: none;
}

.masthead {
  display: flex;
  flex-wrap: wrap;
  align-items: center;
  gap: 0.5rem 1.5rem;
  padding-bottom: 0.6rem;
  border-bottom: 3px double var(--old-brass);

  h1 {
    color: var(--brass);
    font-size: 1.6rem;
    font-weight: 400;
    font-variant: small-caps;
    letter-spacing: 0.05em;
  }
}

.extras { display: flex; align-items: center; margin-left: auto }

/* Each room is an arched window, which lights up once it's solved. */
.rooms {
  display: flex;
  gap: 0.3rem;

  a {
    width: 2.2rem;
    padding-top: 0.2rem;
    border: 1px solid var(--old-brass);
    border-radius: 1.1rem 1.1rem 2px 2px;
    background: var(--panel);
    color: var(--faded);
    font-size: 0.8rem;
    line-height: 1.9rem;
    text-align: center;
    text-decoration: none;

    &:hover { border-color: var(--parchment) }
    &.solved { background: linear-gradient(#ffe8a3, var(--brass)); color: var(--panel) }
    &[aria-current] { box-shadow: 0 0 0 2px var(--parchment) }
  }
}

.room-heading {
  display: flex;
  flex-flow: row wrap;
  align-items: baseline;
  gap: 0 1rem;
  margin: 0.6rem 0 0.4rem;

  h2 { font-size: 1.35rem; font-weight: 400 }
  p { color: var(--faded); font-style: italic }
}

h1, h2, h3, p { margin: 0 }

h3 {
  color: var(--brass);
  font-size: 0.8rem;
  font-weight: 400;
  letter-spacing: 0.16em;
  text-transform: uppercase;
}

.plans {
  display: grid;
  /* In a low window, the plans leave room for their captions and the marker's controls. */
  grid-template-columns: repeat(2, minmax(0, calc((100svh - 5.5rem) * 1.4)));
  align-items: end;
  justify-content: center;
  gap: 0.5rem 1.25rem;

  figure { min-width: 0; margin: 0; container-type: inline-size }

  figcaption {
    display: grid;
    grid-template-columns: auto 1fr auto;
    align-items: baseline;
    gap: 0 0.75rem;
    margin: 0 0 0.25rem;
    color: var(--faded);
    font-size: 0.9rem;
  }

  /* A caption's height mustn't depend on its numbers, or the controls below would move. */
  .tally { min-width: 8.5em; white-space: nowrap }
  .likeness { min-width: 5em; white-space: nowrap }
  .likeness, .par { text-align: end }

  @container (width < 28rem) {
    figcaption { grid-template-columns: auto auto; line-height: 1.2 }
    .tally { grid-area: 2 / span 2 }
  }

  @container (width < 17.5rem) {
    figcaption { grid-template-columns: auto; font-size: 0.7rem; line-height: 1.1 }
    .tally { grid-area: 3 / 1 }
    .likeness, .par { text-align: start }
  }

  canvas {
    display: block;
    width: 100%;
    height: auto;
    border-radius: 4px;
    box-shadow: 0 0 0 1px var(--edge), 0 10px 30px #0009;
    cursor: crosshair;
    touch-action: none;
    user-select: none;

    &.turning { cursor: grab }
    &.turning:active { cursor: grabbing }
    &.moving { cursor: move }
    &.finished { cursor: auto; touch-action: auto }
  }
}

.marker-controls {
  display: flex;
  flex-wrap: wrap;
  align-items: center;
  justify-content: center;
  gap: 0.5rem;
  margin-top: 0.5rem;

  label {
    display: flex;
    align-items: center;
    align-self: stretch;
    gap: 0.4rem;
    margin-left: 0.75rem;
    font-size: 0.9rem;
  }

  input { margin: 0 }
}

.guidance {
  display: grid;
  align-content: center;
  padding-block: 0.35rem 0.45rem;
  font-size: 1.05rem;
  text-align: center;

  &.solved { color: var(--brass) }
  &.hint { color: #c9f3ff }
}

.below { display: grid; grid-template-columns: 1fr 9.5rem; gap: 0.75rem }

/* Solving a room can lengthen the page. A scroll bar that came only then would move the controls,
   and so would a browser that scrolled to follow something else. */
html { overflow-y: scroll; scrollbar-color: var(--old-brass) var(--panel) }
html:has(.below.solved) { overflow-anchor: none }

.bench {
  display: grid;
  grid-template-rows: 1fr auto;
  gap: 0.5rem;
  min-width: 0;
  padding: 0.4rem 0.9rem 0.75rem;
  border: 1px solid var(--edge);
  border-radius: var(--radius);
  background: var(--panel);

  header, .aids {
    display: flex;
    flex-wrap: wrap;
    align-items: center;
    justify-content: space-between;
  }
}

/* It takes up any spare height, and keeps that once the room is solved (see holding.stet). */
.ledger {
  display: grid;
  grid-template-rows: auto 1fr;
  align-items: center;
  gap: 0.5rem;
  min-height: var(--ledger-height);
}

.aids [aria-pressed="true"] { background: #6b1f3d }

.turns, .no-turns { min-height: 3.25rem }

.no-turns {
  display: grid;
  place-items: center;
  padding-inline: 0.75rem;
  border: 1px dashed var(--edge);
  border-radius: var(--radius);
  color: var(--faded);
  font-style: italic;
}

/* The list of cards. All of its style is here, but for the high-contrast theme's at the foot of the file.

   Its rows are all equally tall, so that moving one can't shift the places under the finger, or shorten
   a page that's scrolled to its foot. That's what keeps the page still during a drag. */
.turns {
  /* From top to bottom, a card has a border, padding, a line for its circle, a line for its angle, and
     then padding and a border again. A card that's turned back has two lines for its angle. */
  --card-border: 1px;
  --card-padding: 0.35rem;
  --circle-line: 1.25;
  --angle-line: 0.875rem;
  --card-height: calc(
    2 * (var(--card-border) + var(--card-padding)) + var(--circle-line) * 1rem + var(--angle-line)
  );

  /* Rows that slide aside for a drag can swing out past the window's edge. A phone would make room for
     them, which scrolls the page. The padding is for the focus rings. */
  margin-inline: -0.4rem;
  padding-inline: 0.4rem;
  overflow-x: clip;
}

.turns li {
  gap: 0;
  padding: 0 0 0 0.1rem;
  border: var(--card-border) solid var(--edge);
  border-radius: var(--radius);
  background: #2a1b24;

  &:has([aria-pressed="true"]) { border-color: var(--brass); background: #3d2a22 }
  &:has(.back) { background: #1a2038 }
  &:has(.marker) { border-style: dashed; border-color: var(--brass); background: none; color: var(--brass) }
}

.marker { font-size: 0.75rem; writing-mode: vertical-rl }

button.turn {
  display: grid;
  grid-template-columns: auto 1fr;
  align-items: center;
  gap: 0 0.35rem;
  padding-block: var(--card-padding);
  padding-inline: 0 0.4rem;
  background: none;
  line-height: var(--circle-line);
  text-align: start;

  b {
    grid-row: span 2;
    width: 1.5rem;
    border-radius: 50%;
    background: var(--brass);
    color: var(--panel);
    line-height: 1.5rem;
    text-align: center;
  }

  small { color: var(--faded); font-size: 0.75rem; line-height: var(--angle-line) }
  &.back small { min-height: 2lh }
}

/* In a wide window the rows run across and wrap, and each is given the height of the tallest card. */
@media (width > 44rem) {
  .turns li { min-height: var(--card-height) }
  .turns:has(.back) li { min-height: calc(var(--card-height) + var(--angle-line)) }

  /* Every card is as wide as the longest angle, so that neither turning one nor moving the marker starts
     a new row and pushes the controls down. */
  button.turn small { width: min-content }

  button.turn small::after {
    content: "150° counterclockwise";
    display: block;
    height: 0;
    visibility: hidden;
    white-space: nowrap;
  }
}

/* In a narrow one they fill two columns, and the grid makes them equally tall. */
@media (width <= 44rem) {
  .turns { display: grid; grid-template-columns: repeat(2, minmax(0, 1fr)); grid-auto-rows: 1fr }
  button.turn { flex: 1; min-width: 0; column-gap: 0.3rem; padding-inline: 0 0.2rem; font-size: 0.9rem }
  button.turn b { width: 1.2rem; line-height: 1.2rem }
  button.turn small { font-size: 0.7rem }
  .marker { font-size: 0.9rem; writing-mode: horizontal-tb }
}

/* In the narrowest, the angle needs the whole card's width. */
@media (width <= 24rem) {
  button.turn { margin-left: -0.3rem; padding-right: 0 }
  button.turn b { grid-row: auto }
  button.turn small { grid-column: span 2 }
}

.controls {
  display: flex;
  flex-wrap: wrap;
  align-items: center;
  gap: 0.5rem 1.4rem;

  [role="group"] { display: flex; align-items: center; gap: 0.25rem }
  [role="group"] > span { margin-right: 0.25rem; color: var(--faded); font-size: 0.9rem }
}

dialog.help {
  display: flex;
  flex-flow: row wrap;
  gap: 2.5rem;
  width: min(58rem, 100% - 1.5rem);
  max-width: none;
  border: 3px double var(--old-brass);
  background: var(--panel);
  color: var(--parchment);

  section { display: grid; flex: 2 16rem; align-content: start; gap: 0.9rem; margin: 0 }
  section:first-child { flex: 3 24rem }
  h2, b { color: var(--brass) }
  h2 { outline: none }
  ol { display: grid; gap: 0.5rem; margin: 0 }
  button { justify-self: start }
  dl { font-size: 0.9rem }
}

/* The layout changes at 44rem: here, in the list of cards above, and in candlestick.css. */
@media (width <= 44rem) {
  .house { padding-inline: 0.6rem }
  .masthead { column-gap: 0 }
  .masthead h1 { font-size: 1.3rem }
  .rooms { order: 1; width: 100% }
  .rooms a { flex: 1; width: auto; max-width: 2.6rem }
  .room-heading p, .guidance { font-size: 0.95rem }
  .below { grid-template-columns: 1fr; gap: 0.5rem }
  .bench { padding-inline: 0.5rem }
  .marker-controls { gap: 0.4rem }
  .marker-controls button { gap: 0.1rem; min-height: 2rem; padding-inline: 0.5rem }
  .marker-controls label { margin-left: 0.1rem }

  /* The candlestick takes the ledger's place, so that it doesn't push the controls down. */
  .below.solved { grid-template-rows: var(--ledger-height, 7.5rem) auto }
  .below.solved .ledger { order: 1; min-height: 0 }
}

/* One plan goes above the other, and the window's height limits their width so that both fit,
   along with the marker's controls. */
@media (width <= 44rem) and (orientation: portrait) {
  .plans { grid-template-columns: min(100%, (100svh - 7.5rem) * 0.7) }

  /* The plan that's being worked on goes next to its controls. */
  .plans figure:first-child { order: 1 }
}

/* A high-contrast theme replaces most colors, but leaves them to the page on the dots, and on
   whatever is pressed or current. So those take the theme's own, in each of their states. */
@media (forced-colors: active) {
  .turns button, .aids [aria-pressed] { color: CanvasText; outline-color: CanvasText }
  .rooms a, .rooms a.solved { background: Canvas; color: LinkText; outline-color: CanvasText }

  .turns button[aria-pressed="true"], .aids [aria-pressed="true"], .rooms a[aria-current] {
    border-color: CanvasText;
    background-color: Highlight;
    box-shadow: none;
    color: HighlightText;
  }

  button.turn { border: none }
  button.turn b, button.turn small { background: none; color: inherit }
  button:disabled, button[aria-disabled="true"] { border-color: GrayText; color: GrayText; opacity: 1 }

  /* The theme puts out a solved room's light, so it has a tick. */
  .rooms a { position: relative; padding-top: 0.7rem; line-height: 1.4rem }

  .rooms a.solved::before {
    content: "";
    position: absolute;
    top: 0.1rem;
    left: calc(50% - 0.2rem);
    width: 0.4rem;
    height: 0.7rem;
    border: solid;
    border-width: 0 3px 3px 0;
    rotate: 45deg;
  }
}
