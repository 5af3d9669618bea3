@import "stet/look";

@palette { color: #b8432f; gray: warm; buttons: ink }

:root {
  --font-heading: "Iowan Old Style", "Palatino Linotype", Palatino, Georgia, serif;
  --radius: 10px;
  --impossible: #b3264f;
  --possible: #256b55;
  --refused: #e0193f;
}

/* The frame */

.studio {
  display: grid;
  grid-template: auto minmax(0, 1fr) / minmax(0, 1fr);
  height: 100dvh;
}

.studio > main {
  display: grid;
  grid-template: minmax(0, 1fr) / minmax(0, 1fr) 22rem;
}

.masthead {
  display: flex;
  align-items: center;
  gap: 0.25rem;
  padding: 0.5rem 1rem;
  border-bottom: 1px solid var(--border);
}

.masthead h1 {
  flex: 1;
  margin: 0 0 0 0.5rem;
  font-size: 1.3rem;
  line-height: 1.05;
}

.thumbnail {
  flex: none;
  width: 2.5rem;
  height: 2.5rem;
  border-radius: 8px;
  stroke-width: 2;
  stroke-linejoin: round;
}

.earlier { display: grid; grid-template-columns: 1fr 2.75rem }
.earlier > :last-child { justify-content: center; padding-inline: 0 }

/* The sheet */

.stage {
  position: relative;
  display: grid;
  grid-template-rows: minmax(0, 1fr) auto;
}

.paper { position: relative; overflow: hidden }

#sheet {
  display: block;
  width: 100%;
  height: 100%;
  cursor: crosshair;
  touch-action: none;
  user-select: none;
  outline-offset: -3px;
}

#sheet:focus:not(:focus-visible) { outline: none }

#sheet:has(.crossing, .doomed) { cursor: pointer }

/* Shapes come and go under a finger, so its events have to belong to the sheet itself. */
.world { pointer-events: none }

.ruled {
  fill: none;
  opacity: 0.25;
  transition: opacity 0.4s;
  vector-effect: non-scaling-stroke;
}

.beams {
  stroke-width: 1.5;
  stroke-linejoin: round;
}

.sculpture { stroke-width: 1.5; stroke-linecap: round; stroke-linejoin: round }
.cubes { stroke-width: 0.6 }
.gap { stroke-width: 4; stroke-dasharray: 1 10 }

#sheet:has(.sculpture) { cursor: grab }
#sheet:has(.sculpture) .ruled { opacity: 0 }

.trail {
  fill: none;
  stroke-width: 3;
  stroke-linecap: round;
  stroke-linejoin: round;
  opacity: 0.7;
}

.crossing { fill-opacity: 0.15; stroke-width: 2.5 }

.doomed { stroke-width: 42; stroke-linecap: round; opacity: 0.55 }

.held-halo { stroke-width: 62; stroke-linecap: round; opacity: 0.5 }
.held-halo.refused { stroke: var(--refused); opacity: 0.3 }
.ghost-beams { fill-opacity: 0.45; stroke: var(--refused); stroke-width: 2.5; stroke-dasharray: 7 5 }

/* Dots along every beam of a full sheet would be too slow to paint during a drag. */
.held-spine { stroke-width: 3.5 }

#sheet:has(.held-halo) { cursor: move }

.marks { stroke-width: 18; stroke-linecap: round }
.marks .rim { stroke-width: 23 }
.marks .hole { stroke-width: 9 }

.toolbar {
  position: absolute;
  inset: 0.75rem auto auto 50%;
  translate: -50%;
  display: flex;
  gap: 2px;
  padding: 4px;
  border: 1px solid var(--border);
  border-radius: 14px;
  background: var(--background);
  box-shadow: 0 4px 16px #0002;
  white-space: nowrap;
}

.toolbar hr { height: auto; margin: 4px; border: 0; border-left: 1px solid var(--border) }

.toolbar [aria-pressed="true"] { background: var(--foreground); color: var(--background) }

.toolbar.arrange-bar { inset: 3.75rem auto auto 0.75rem; translate: none; flex-direction: column }

.arrange-bar svg { width: 1rem; height: 1rem }

.toolbar.arrange-bar button {
  flex-direction: column;
  gap: 1px;
  height: 2.75rem;
  padding: 0 0.3rem;
  font-size: 0.75rem;
}

.halo { fill: none; stroke-width: 58; stroke-linejoin: round; opacity: 0.25 }

.tag rect { fill: var(--possible) }
.tag.impossible rect { fill: var(--impossible) }
.tag text { fill: white; font-size: 13px; font-weight: 600; text-anchor: middle }

.template {
  fill: none;
  stroke-width: 5;
  stroke-linecap: round;
  stroke-dasharray: 1 14;
  animation: march 1s linear infinite;
}

@keyframes march { to { stroke-dashoffset: -15 } }

@media (prefers-reduced-motion: reduce) {
  .template { animation: none }
}

.hint {
  position: absolute;
  inset: auto auto 0.6rem 0.75rem;
  max-width: calc(100% - 10.5rem);
  margin: 0;
  padding: 0.4rem 0.8rem;
  border-radius: var(--radius);
  background: var(--background);
  box-shadow: 0 1px 6px #0002;
  pointer-events: none;
}

.help { width: 34rem }
.help header { display: flex; align-items: center; justify-content: space-between }

/* The report */

.panel {
  display: flex;
  flex-direction: column;
  gap: 0.9rem;
  padding: 1.25rem;
  border-left: 1px solid var(--border);
  overflow-y: auto;
}

.panel h2 { margin: 0; font-size: 1.6rem }
.panel p { margin: 0 }

.cheat { padding-left: 0.75rem; border-left: 3px solid var(--impossible) }

.ledger { display: grid; gap: 0.9rem }
.ledger h3 { margin: 0 0 -0.7rem }

.altimeter { margin: 0; padding: 0.5rem; border: 1px solid var(--border); border-radius: var(--radius) }
.altimeter > svg { display: block; width: 100%; max-height: 9rem }
.altimeter text { fill: var(--muted-foreground); font-size: 11px }

.altimeter figcaption {
  display: flex;
  align-items: center;
  justify-content: space-between;
  padding: 0.25rem 0 0 0.5rem;
  color: var(--foreground);
  font-weight: 600;
  font-variant-numeric: tabular-nums;
}

.ground { fill: var(--muted) }
.profile { fill: none; stroke: var(--foreground); stroke-width: 2; stroke-linejoin: round }
.start-level { stroke: var(--muted-foreground); stroke-dasharray: 3 4 }
.shortfall { stroke: var(--impossible); stroke-width: 3; stroke-linecap: round }
.dot { stroke: var(--foreground) }

.tally { display: grid; grid-template-columns: repeat(3, 1fr); gap: 0.4rem; margin: 0 }
.tally div { padding: 0.5rem 0; border-radius: var(--radius); background: var(--muted); text-align: center }
.tally dd { margin: 0 }
.tally dt, .tally .parts { color: var(--muted-foreground); font-size: 0.75rem }
.tally .total { font-size: 1.5rem; font-weight: 600; line-height: 1.3 }

.loops {
  flex: 0 1 auto;
  min-height: 3.5rem;
  margin: 0 -0.5rem;
  padding: 2px;
  list-style: none;
  overflow-y: auto;
}

.loops li { margin: 0 }

.loops button {
  display: flex;
  align-items: center;
  gap: 0.75rem;
  width: 100%;
  height: 52px;
  padding: 0 0.5rem;
  border-radius: var(--radius);
}

.loops button:hover, .loops [aria-pressed="true"] { background: var(--muted) }
.loops .name { flex: 1; text-align: start }
.loops small { color: var(--muted-foreground) }

.loops svg { width: 42px; height: 42px; fill: none; stroke: currentColor; stroke-linejoin: round }
.loops path { vector-effect: non-scaling-stroke }
.skeleton-line { opacity: 0.25 }
.loop-line { stroke-width: 2 }

.verdict {
  padding: 0.15rem 0.6rem;
  border-radius: 1rem;
  background: var(--possible);
  color: white;
  font-size: 0.75rem;
  font-weight: 600;
}

.verdict.impossible { background: var(--impossible) }

/* On a narrow screen the report goes under the sheet, and the page scrolls. */

@media (max-width: 52rem) and (orientation: portrait), (max-width: 40rem) {
  .studio { height: auto }
  .studio > main { grid-template: max(66svh, 20rem) auto / minmax(0, 1fr) }
  .masthead { padding-inline: 0.6rem; gap: 0 }
  .masthead h1 { font-size: 1.05rem }
  .panel { border-top: 1px solid var(--border); border-left: 0 }
  .loops { max-height: 20rem }
  .tag > * { scale: 1.3 }  /* label_place.stet leaves room for this. */
}

@media (max-width: 40rem), (max-height: 30rem) {
  .hint {
    position: static;
    max-width: none;
    border-radius: 0;
    background: var(--muted);
    box-shadow: none;
    font-size: 0.8rem;
    text-align: center;
  }

  .toolbar.arrange-bar {
    position: static;
    flex-direction: row;
    padding-block: 2px;
    border-width: 1px 0 0;
    border-radius: 0;
    box-shadow: none;
  }

  .toolbar.arrange-bar button { flex: 1; padding: 0 }

  /* These hints change during a drag, which mustn't resize the sheet. */
  .stage:has(.arrange-bar) .hint { box-sizing: content-box; min-height: 2lh; align-content: center }
}

@media (max-width: 72rem) {
  .toolbar span { display: none }
  .toolbar button { padding-inline: 0.6rem }
}

@media (max-width: 23rem), (max-width: 45rem) and (orientation: landscape) {
  .toolbar { gap: 0 }
  .toolbar hr { margin-inline: 1px }
  .toolbar button { padding-inline: 0.45rem }
}

@media (max-width: 22rem) {
  .masthead > .thumbnail { display: none }
}
