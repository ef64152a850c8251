@import "stet/look";
@palette { color: #e9b44c; gray: warm }

:root { --font-heading: "Iowan Old Style", "Palatino Linotype", Palatino, Georgia, serif; --radius: 10px; }
html, body { height: 100%; overflow: hidden; background: #14241a; }
canvas { position: fixed; inset: 0; width: 100%; height: 100%; touch-action: none; cursor: crosshair; outline: none; }

/* Small windows change these sizes, at the end of this file. */
main { --edge-x: 0.75rem; --edge-y: 0.75rem; --title-side: 0.9rem; --figure-size: 0.95rem; --news-top: 4.5rem; }

/* Only the panels take the pointer, so the world can be clicked between them. */
main > header, main > footer { position: fixed; display: flex; gap: 0.5rem; pointer-events: none; user-select: none; }
main > header { inset: var(--edge-y) var(--edge-x) auto; flex-wrap: wrap; justify-content: space-between; align-items: start; }
main > footer { inset: auto var(--edge-x) var(--edge-y); flex-direction: column; align-items: center; }
.panel { border-radius: 12px; color: #fbf3df; background: rgb(14 30 22 / 0.74); pointer-events: auto; }

.title { padding: 0.5rem var(--title-side); }
h1 { margin: 0 0 0.2rem; font-size: 1.2rem; font-weight: 500; color: #f6d98e; }

/* The figures wrap only when their panel would leave the window. */
.readout { display: flex; flex-wrap: wrap; gap: 0 0.9rem; width: max-content; min-width: 100%; max-width: calc(100vw - 2 * var(--title-side)); margin: 0; white-space: nowrap; }
.readout dt { font-size: 0.7rem; font-weight: 400; color: #c4d2b8; }
.readout dd { margin: 0; font-size: var(--figure-size); font-variant-numeric: tabular-nums; }

.hint { margin: 0; padding: 0.35rem 1rem; text-align: center; text-wrap: balance; pointer-events: none; }
.toasts { --toasts-inset: var(--news-top) 0.75rem auto auto; }
.toast { border: 0; color: #fbf3df; background: rgb(14 30 22 / 0.9); }

/* The buttons narrow a little before they wrap onto a second row, where they would hide limbs. */
.controls { display: flex; flex: 1 1 17.25rem; gap: 2px; min-width: 0; max-width: max-content; padding: 4px; }
.controls button { flex-shrink: 1; min-width: 0; color: inherit; }
.controls button[aria-pressed="true"] { color: #22300f; background: #f0cb78; }

/* If the panels have wrapped, the news moves down to clear them. */
.controls { anchor-name: --above-news; }
@supports (top: anchor(bottom)) {
  .toasts { --toasts-inset: max(var(--news-top), anchor(--above-news bottom) - 0.4rem) 0.75rem auto auto; }
}

dialog { pointer-events: auto; user-select: text; }
dialog h2 { outline: none; }

/* The news is drawn over dialogs, and an out-of-date page's would hide its message. */
.out-of-date .toast { display: none; }

.overview { width: min(100%, 46rem); padding: 0.2rem 0.6rem; }
.overview svg { display: block; width: 100%; cursor: pointer; touch-action: none; }
.window { fill: rgb(255 255 255 / 0.14); stroke: rgb(255 255 255 / 0.55); stroke-width: 14; }
.ground-soil { fill: #55793a; }
.ground-pond { fill: #5ab4dc; }
.ground-path { fill: #d9ab74; }
.ground-tea_stall { fill: #dd6a3a; }
.ground-well { fill: #b98a6a; }
.ground-shrine { fill: #f1e6d0; }
.trunk { fill: #c2a078; }
.canopy { stroke-width: 210; stroke-linecap: round; }
.green { stroke: #6fae4a; }
.gold { stroke: #d9a21e; }
.gray { stroke: #8e8c92; }
.waiting { fill: #fff3cf; stroke: #3a2408; stroke-width: 36; }

/* Narrow windows. Below this width the controls may wrap onto a second row, which the news has to clear. */
@media (max-width: 48rem) {
  main { --news-top: 9.5rem; }
}

@media (max-width: 32rem) {
  main > header { justify-content: center; }
  .title { flex: 1 1 100%; }
  .readout { justify-content: space-between; column-gap: 0.4rem; }
}

@media (max-width: 22rem) {
  main { --title-side: 0.5rem; --figure-size: 0.8rem; }
}

/* A small window only has room for the latest news, which comes first in the list. */
@media (max-width: 32rem), (max-height: 32rem) {
  .toast:not(:first-child) { display: none; }
}

/* The rest wins over all that's above. Some of it is for the usual font and some for a larger one,
   and a window never gets both, so neither overrides the other.

   No media query asks for the font's size, but in a query 1rem is that size. So
   calc((16.5px - 1rem) * 100000) is wider than any window if the font is 16 pixels or less, and
   negative if it's 17 or more. As a max-width it means "the usual font", and as a min-width it
   means "a larger font".

   The tests' simulated browser can't work that out. If it alone decided whether something is
   hidden, every page test would move to Chromium, which is far slower. So the query that hides the
   title has to stay nested in one that the simulated browser can rule out. */

/* On a sideways phone, the panels shrink to one row above the limbs and one below the ground. */
@media (max-height: 24.5rem) and (min-width: 34rem) {
  main > header { flex-wrap: nowrap; }
  .title { padding-inline: 0.6rem; }
  .readout { column-gap: 0.5rem; }
  .controls { padding: 2px; }

  /* With the usual font. */
  @media (max-width: calc((16.5px - 1rem) * 100000)) {
    main { --edge-y: 0.375rem; --figure-size: 0.8rem; --news-top: 3.25rem; }
    main > footer { flex-direction: row; align-items: end; }
    h1 { position: absolute; clip-path: inset(50%); }
    .title { padding-block: 0.3rem; }
    .hint { flex: 4; padding: 0.25rem 0.6rem; font-size: 0.8rem; line-height: 1.25; }
    .overview { flex: 3; }
    .toast { font-size: 0.8rem; }
  }
}

/* With a larger font, the title's panel may be the taller, so the news clears the whole header. */
@media (min-width: calc((16.5px - 1rem) * 100000)) {
  main > header { z-index: 1; anchor-name: --above-news; padding-bottom: 0.25rem; }
  .readout { width: auto; }
  .controls { anchor-name: none; }

  /* Such text fills a small window, so the margins and the less needed words give way. */
  @media (max-width: 22rem), (max-height: 24.5rem) {
    main { --edge-x: 0.25rem; --edge-y: 0.25rem; --title-side: 0.5rem; --figure-size: 0.8rem; --news-top: 0px; }
    main > header, main > footer { gap: 0.25rem; }
    h1 { margin: 0; font-size: 1rem; }
    .title { padding-block: 0.25rem; }
    .controls { flex-basis: 12rem; }
    .controls button { min-height: 44px; }
    .hint { padding: 0.25rem 0.5rem; }
    .hint, .toast { font-size: 0.75rem; line-height: 1.25; }
  }

  @media (max-height: 24.5rem) and (orientation: landscape) {
    main > footer { flex-direction: row; align-items: end; }
    .hint { flex: 2; }
    .overview { flex: 1; }
  }
}
