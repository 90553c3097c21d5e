@import "stet/look";
@palette { color: #f2b63c; gray: cool }

:root { --font-size: 14px; --font-heading: "Iowan Old Style", Palatino, Georgia, serif; --gold: #ffce5c; --chalk: #a8dcff; }
html, body { margin: 0; height: 100%; background: #0b1219; }

main { position: fixed; inset: 0; display: grid; grid-template: minmax(0, 1fr) / minmax(0, 1fr) 22.5rem; }

/* The picture, and what lies over it. A cqmin is a hundredth of its shorter side. */
.green { position: relative; overflow: hidden; container-type: size; user-select: none; }
canvas { position: absolute; inset: 0; width: 100%; height: 100%; touch-action: none; }
.no-gpu { position: absolute; inset: 0; display: grid; place-items: center; }
/* A pin has no size, and centers what it holds. A transform would keep all of that in one layer. */
.pinned { position: absolute; width: 0; height: 0; display: flex; justify-content: center; align-items: center; white-space: nowrap; pointer-events: none; }
.pinned > * { flex: none; }
.pinned button { pointer-events: auto; min-height: 0; min-width: 0; height: auto; box-shadow: none; cursor: pointer; }

.stall-name {
  padding: 0.1em 0.6em; border: 1px solid #fff3; border-radius: 1em;
  font-size: clamp(9px, 1.5cqmin, 15px); font-weight: 600; line-height: 1.35;
  color: #fff4dc; background: #0b1219e6;
}
/* On a small screen a post's unseen target reaches under the names, and a press goes to what's seen. */
.pinned:has(.stall-name, .gain), .bell { z-index: 1; }
.stall-name:hover { border-color: var(--gold); }
.stall-name[aria-pressed=true] { color: #2a1a00; background: var(--gold); box-shadow: 0 0 1em #ffce5c99; }

.pinned .post { width: max(34px, 6.6cqmin); aspect-ratio: 1; padding: 0; border: 2px solid transparent; border-radius: 50%; background: none; }
/* A post's middle lies over even a long name's end. It would sink if the button shrank when pressed. */
.post::after { content: ""; position: absolute; inset: -6px; z-index: 2; border-radius: 50%; }
.pinned .post:active { scale: none; }
.pinned .post:hover, .pinned .post[aria-expanded=true] { border-color: var(--gold); background: #ffce5c22; }

.post-menu { width: max-content; background: #0b1219ee; }
.post-menu p { margin: 0; padding: 0.3rem 0.6rem; font-size: 0.85em; text-align: end; }
/* Only the row whose rings are shown is marked, though the mouse may rest on another. */
@media (forced-colors: none) { .post-menu button { background: none; } }
.post-menu .tried { background: #ffce5c26; }
/* The current choice's tick follows its label, so that every figure ends its row. */
.post-menu [aria-checked=true]::after { margin-inline-start: 0; }
.post-menu b { order: 1; margin-inline-start: auto; padding-inline-start: 1rem; font-variant-numeric: tabular-nums; }

.bell, .entry {
  position: absolute; margin: 0; border: 1px solid #ffce5c55; white-space: nowrap; pointer-events: none;
  font-size: clamp(11px, 1.7cqmin, 17px); font-variant-numeric: tabular-nums; color: #fff4dc; background: #0b1219d9;
}
:is(.bell, .entry) :is(b, svg) { color: var(--gold); }
.bell { top: 0.6rem; left: 50%; translate: -50%; display: flex; align-items: center; gap: 0.55em; padding: 0.25em 1em; border-radius: 2em; }
.bell.rung { font: clamp(14px, 2.8cqmin, 28px) var(--font-heading); box-shadow: 0 0 2em #ffce5c66; }
/* This corner has no names or posts, whichever way the village is turned. */
.entry { right: 1cqmin; bottom: 1cqmin; padding: 0.2em 0.6em; border-radius: 0.7em; line-height: 1.2; text-align: center; }
.entry b { display: block; }

.gain { font-size: clamp(13px, 2.5cqmin, 24px); color: #fff; text-shadow: 0 1px 3px #000, 0 0 8px #000; opacity: 0; animation: rise 3.5s ease-out; }
@keyframes rise { from { translate: 0 1em; } 10%, 70% { opacity: 1; } to { translate: 0 -0.8em; } }

/* While drawing, the window has a chalk frame and a badge. */
main.drawing::after { content: ""; position: fixed; inset: 0; z-index: 2; border: 3px dashed var(--chalk); pointer-events: none; }
.drawing-badge {
  position: fixed; top: 0; left: 0; z-index: 2; display: flex; align-items: center; gap: 0.4em; margin: 0; padding: 0.25em 0.7em;
  border-bottom-right-radius: 0.7em; font-size: clamp(11px, 2.2vmin, 18px); font-weight: 700; color: #06202f; background: var(--chalk); pointer-events: none;
}
/* If the fair's gains were removed meanwhile, they'd all float up again when it came back. */
.drawing .gain { visibility: hidden; }

/* The panel. */
aside {
  display: flex; flex-direction: column; gap: 0.8rem; padding: 1rem 1.1rem; overflow-y: auto;
  color: #e9e3d5; background: #0b1219; border-inline-start: 1px solid #fff1;
}
aside > * { flex: none; }
aside p { margin: 0; }
aside header > .row { --gap: 0.4rem; margin-top: 0.3rem; }
aside header > p { display: inline; color: #a9b1b8; line-height: 1.4; }
aside header strong { color: #e9e3d5; }
h1 { margin: 0 0 0.3rem; font-size: 1.6rem; color: var(--gold); }
h2 { margin: 0; font-size: 1.2rem; }
.dot { display: inline-block; width: 0.7em; height: 0.7em; margin-inline-end: 0.45em; border-radius: 50%; }

.tools { display: grid; gap: 0.4rem; padding: 0.5rem; border: 1px dashed var(--chalk); border-radius: 0.6rem; background: #a8dcff0f; outline: none; }
.tools .row { --gap: 0.4rem; }
.tools button { flex: 1; white-space: nowrap; }
/* Draw starts its row and "Open the fair" keeps to the far half, so no scroll puts one where the other was. */
.tools .primary { max-width: 50%; margin-inline-start: auto; }

.yours { display: grid; gap: 0.3rem; padding: 0.6rem 0.8rem; border: 1px solid #fff2; border-radius: 0.6rem; background: #ffffff08; }
.yours.first { border-color: var(--gold); background: #ffce5c14; }
.yours .row { --gap: 0.4rem; }
/* The sources' line and its stand-in share one cell, which is as tall as either needs, and two lines at least. */
.sources-room { display: grid; min-height: 2.6em; font-size: 0.85em; line-height: 1.3; }
.sources-room > * { grid-area: 1 / 1; }
.stand-in { visibility: hidden; }
.place { font: 700 1.5rem/1 var(--font-heading); color: var(--gold); }
.ribbons { display: flex; font-size: 1.25rem; color: var(--gold); }
.ribbons .used { color: #fff3; }

.ledger * { --row-background: transparent; }
/* Each column is as wide as what it holds, at least. A touch screen's larger type wouldn't fit in the panel. */
.ledger table { table-layout: auto; width: 100%; min-width: 0; font-size: min(1em, 14px); font-variant-numeric: tabular-nums; }
.ledger :is(td, th) { max-width: none; height: auto; padding: 0.14rem 6px; white-space: nowrap; border-color: #ffffff0d; }
.ledger tr:has(.mine) td { color: var(--gold); background: #ffce5c14; }
.totals, .out-of-place { padding-inline: 6px; font-size: 0.85em; text-align: end; }
.totals { padding-top: 0.3rem; }
.out-of-place { font-variant-numeric: tabular-nums; }

.controls { display: grid; gap: 0.5rem; }
.wind { display: flex; align-items: center; }
.wind span { flex: 0 0 9rem; min-width: 0; white-space: nowrap; }
.wind input { flex: 1; min-width: 0; }

.news { flex: 1 0 5.5rem; contain: size; overflow: hidden; margin: 0; padding: 0.6rem 0 0; list-style: none; border-top: 1px solid #fff1; font-size: 0.93em; line-height: 1.35; color: #98a1aa; mask: linear-gradient(#000 70%, #0000); }
.news li { margin: 0 0 0.35rem; }
.news li:first-child { color: #fff4dc; }

.about { width: min(36rem, 92vw); max-width: none; }
aside .about p { margin: 0.7rem 0 0; color: #e9e3d5; }
.about h2 { outline: none; }
.about :is(b, h2) { color: var(--gold); }

@media (max-height: 820px) {
  :root { --font-size: 13px; }
  aside { gap: 0.45rem; padding-block: 0.6rem; }
  h1 { font-size: 1.35rem; }
  .ledger :is(td, th) { padding-block: 0.03rem; }
  .news { flex-basis: 3.5rem; }
}

/* The panel goes below in an upright window, and wherever it would leave too little green beside it.
   That has to be 280 pixels wide, or 350 if the window is too short for the village to be turned. */
@media (max-aspect-ratio: 1), (width < calc(22.5rem + 280px)), (width < calc(22.5rem + 350px)) and (height < 350px) {
  main { position: static; display: block; }
  .green { height: min(72svh, 130vw); min-height: 310px; }
  canvas { touch-action: pan-y; }
  aside { border: 0; }
}

/* A narrow green is kept tall, since the village is larger there when it's turned. */
@media (width < 400px) {
  .green { min-height: 400px; }
}

/* On the narrowest phones, the table needs the panel's margins to fit 100,000 and a heading's arrow. */
@media (max-width: 359px) {
  .ledger { margin-inline: -0.8rem; }
  .ledger .data-table { margin-inline: 0; padding-inline: 0; }
}
