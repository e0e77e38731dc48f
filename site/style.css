@import "stet/look";

@palette { color: #14665f; gray: warm }

:root {
  --font-heading: "Iowan Old Style", "Palatino Linotype", Palatino, Georgia, "Liberation Serif", serif;
  --font-size: 15px;
  --wall: #0f3836;
  --paper: #fffaf0;
  --ink: #33261c;
  --gold: #ffd04d;
}

@media (prefers-reduced-motion: no-preference) {
  html { scroll-behavior: smooth; }
}

body {
  min-height: 100dvh;
  background: radial-gradient(ellipse 60% 70% at 76% 50%, #1f615b, transparent) var(--wall);
}

.page {
  max-width: 78rem;
  margin: 0 auto;
  padding: 0 1.5rem 1.5rem;
  color: var(--paper);
  background: none;
}

.page :is(h1, h2, p) { margin: 0; }

canvas { -webkit-user-select: none; user-select: none; -webkit-tap-highlight-color: transparent; }

.masthead {
  display: flex;
  gap: 0 1.5rem;
  align-items: center;
  justify-content: space-between;
  padding-bottom: 0.75rem;
}

.masthead h1 { font-size: clamp(1.5rem, 3vw, 2.3rem); font-weight: 600; }
.masthead em { color: var(--gold); }
.masthead p { margin-top: 0.25rem; color: #b9d6cf; }

/* The garland's cord is its top border, and each picture brings its own string. */
.garland {
  display: flex;
  flex: none;
  gap: 0;
  padding: 0;
  border: 0;
  border-top: 2px solid #fffaf088;
  box-shadow: none;
  overflow: visible;
}

.garland [role="tab"] {
  display: flex;
  flex-direction: column;
  gap: 0;
  justify-content: start;
  min-width: 4.75rem;
  height: auto;
  padding: 0 0.4rem 0.35rem;
  border: 0;
  border-radius: 0 0 0.7rem 0.7rem;
  box-shadow: none;
  color: #b9d6cf;
  font-size: 0.78rem;
}

.garland [role="tab"]:hover { background: #ffffff10; }
.garland [role="tab"][aria-selected="true"] { color: var(--gold); background: #ffffff1c; }
.garland canvas { width: 4rem; }
.garland [aria-selected="false"]:not(:hover) .unfinished { opacity: 0.6; }

.table {
  display: grid;
  grid-template-columns: minmax(0, 8fr) minmax(0, 5fr);
  gap: 1.5rem;
  align-items: start;
}

.worktop {
  display: grid;
  grid-template-columns: minmax(0, 1fr);
  gap: 0.6rem;
  padding: 0.9rem 1.25rem;
  border-radius: 1rem;
  color: var(--ink);
  background: var(--paper);
  box-shadow: 0 1rem 3rem #0005;
}

.worktop > header,
.worktop > footer {
  display: flex;
  flex-wrap: wrap;
  gap: 0.5rem;
  align-items: center;
  justify-content: space-between;
}

.worktop > footer { min-height: 4.25rem; padding-top: 0.75rem; border-top: 1px solid #e6dac4; }
.worktop h2 { font-family: var(--font-heading); font-size: 1.45rem; }
.worktop h2 small { font-size: 1rem; font-weight: 400; white-space: nowrap; }

.title { display: flex; flex: 1 1 auto; align-items: center; }
.title > h2 { margin-right: auto; padding-right: 0.25rem; line-height: 1.1; }
.title > button { flex: none; }
.title > button:not(.icon) { padding-inline: 0.5rem; }

.toolbar { display: flex; gap: 0.15rem; align-items: center; }
.toolbar .segmented { margin-right: 0.4rem; }

/* A finger can still scroll the page from the board, since strokes only go sideways. A hold can go
   any way, so board.stet stops the scrolling then. */
#board {
  display: block;
  width: min(100%, max(20rem, 100svh - 24.5rem) * var(--shape));
  aspect-ratio: var(--shape);
  margin: 0 auto;
  border-radius: 0.5rem;
  cursor: pointer;
  touch-action: pan-y pinch-zoom;
}

#readout { min-height: 1.5em; margin-top: -0.5rem; text-align: center; color: #6d5c4b; }
#status { flex: 1 1 16rem; }

/* These match the colors that inks.stet gives the pockets. */
.tally { padding: 0.1em 0.55em; border-radius: 1em; color: white; white-space: nowrap; }
.tally.gaping { background: #b0179b; }
.tally.pinched { background: #1f6fe5; }

.actions { display: flex; gap: 0.5rem; }
.actions button { min-height: 2.75rem; padding-inline: 1.1rem; }

.toast { color: var(--ink); }

.stage { margin: 0; }
.stage figcaption { margin: 0; text-align: center; color: #b9d6cf; }

#stage {
  display: block;
  width: 100%;
  max-width: clamp(18rem, (100svh - 10.5rem) * 0.76, 30rem);
  margin: 0 auto;
  cursor: grab;
  touch-action: pan-y pinch-zoom;
}

.key,
.key ul,
.key li { display: flex; gap: 0.25rem 0.4rem; align-items: center; margin: 0; padding: 0; }

.key { flex-wrap: wrap; column-gap: 1rem; font-size: 0.85rem; }
.key ul { display: contents; }
.key button { margin-left: auto; font-size: inherit; text-decoration: underline; }

.clue { display: grid; flex: none; place-items: center; font-size: 0.75rem; font-weight: 700; line-height: 1; }
.clue.length { width: 1.5rem; height: 1.15rem; border: 1px solid; border-radius: 1rem; }
.clue.glue { width: 0.85rem; height: 0.85rem; border-radius: 50%; background: #a8480d; }

.clue.neighbors {
  width: 1.35rem;
  height: 1.65rem;
  color: var(--paper);
  background: #14534f;
  clip-path: polygon(50% 0, 100% 50%, 50% 100%, 0 50%);
}

.help { width: min(38rem, 100vw - 1.5rem); max-width: none; color: var(--ink); background: var(--paper); }
.help[open] { display: grid; gap: 0.8rem; }
.help > * { margin: 0; }
.help h2 { font-family: var(--font-heading); font-size: 1.45rem; outline: none; }
.help canvas { width: min(100%, 25rem); margin: 0 auto; }

/* Only the entries scroll, so the way out is always in sight. */
.book {
  width: min(44rem, 100vw - 1rem);
  max-width: none;
  max-height: min(46rem, 100dvh - 1rem);
  padding: 0;
  color: var(--ink);
  background: var(--paper);
}

.book[open] { display: flex; flex-direction: column; }
.book > :is(header, .go-to, .entries) { margin: 0; padding: 0.9rem 1rem; }
.book > header { display: flex; align-items: start; justify-content: space-between; }
.book h2 { outline: none; }
#tally { color: #6d5c4b; }

.book > .go-to { display: grid; grid-template-columns: auto minmax(0, 11rem) auto 1fr; gap: 0; align-items: center; max-width: none; padding-top: 0; }
.go-to input { width: auto; margin-inline: 0.5rem; }
.go-to p { grid-column: 1 / -1; }
.go-to p:not(:empty) { padding-top: 0.4rem; }

.entries { overflow-y: auto; overscroll-behavior: contain; border-top: 1px solid #e6dac4; outline: none; }

.entries ul {
  display: grid;
  grid-template-columns: repeat(auto-fill, minmax(6.4rem, 1fr));
  gap: 0.9rem 0.6rem;
  margin: 0;
  padding: 0;
  list-style: none;
}

.entries li { margin: 0; }
.entries button { display: grid; grid-template-columns: 100%; gap: 0.3rem; width: 100%; border-radius: 0.6rem; font-size: 0.8rem; text-align: center; }
.entries [aria-current] { font-weight: 700; }

.plate { contain: strict; box-sizing: border-box; width: 100%; aspect-ratio: 460 / 600; border-radius: 0.6rem; }
.plate.finished { background: radial-gradient(#1f615b, var(--wall)); }
.plate.started { display: grid; place-items: center; border: 1px dashed #c9b896; color: #a8480d; background: #f7eedb; }
.plate canvas { display: block; width: 100%; aspect-ratio: 460 / 600; }
.plate svg { width: 1.75rem; height: 1.75rem; }
.entries button:hover .plate { box-shadow: 0 0 0 3px #e6dac4; }
.entries button[aria-current] .plate { box-shadow: 0 0 0 3px var(--gold); }

@media (max-width: 56rem) {
  .page { padding: 0 0.5rem 1rem; }
  .masthead { flex-direction: column; gap: 0.5rem; padding-top: 0.6rem; text-align: center; }
  .masthead p { display: none; }
  .garland { width: 100%; }
  .garland [role="tab"] { flex: 1; min-width: 0; padding-inline: 0; font-size: 0.68rem; line-height: 1.1; white-space: normal; }
  .garland canvas { width: 2.6rem; }
  .table { grid-template-columns: minmax(0, 1fr); gap: 0; }
  .worktop { padding: 0.7rem 0.6rem; }
  .actions { flex: 1; }
  .actions button { flex: 1; }
}

@media (max-width: 32rem) {
  .title { flex-basis: 100%; }
  .toolbar { flex: 1; }
  .toolbar .segmented { margin-right: auto; }
  .worktop { font-size: 0.85rem; }
  #status { min-height: 4.5em; }
}

/* Buttons are larger on a touch screen, so the toolbar gives up what it can to keep to one row. */
@media (max-width: 25rem) {
  .toolbar { flex: 0 0 100%; min-width: 0; gap: 0; }
  .toolbar .segmented { flex: none; }
  .toolbar .segmented svg { display: none; }
  .toolbar > button { flex-shrink: 1; min-width: 0; }
}
