@import "stet/look";

@palette { color: #b8432f; gray: warm; buttons: ink }

:root {
  --font-heading: "Iowan Old Style", "Palatino Linotype", Palatino, Georgia, serif;
  --radius: 10px;
}

/* The frame */

.studio {
  display: grid;
  grid-template: auto minmax(0, 1fr) / minmax(0, 1fr);
  height: 100dvh;
}

.studio > main {
  display: grid;
  grid-template: minmax(0, 1fr) / minmax(0, 1fr);
}

.masthead {
  display: flex;
  align-items: center;
  gap: 0.25rem;
  padding: 0.5rem 1rem;
  border-bottom: 1px solid var(--border);
}

.masthead h1 {
  flex: 1;
  margin: 0 0 0 0.5rem;
  font-size: 1.3rem;
  line-height: 1.05;
}

.thumbnail {
  flex: none;
  width: 2.5rem;
  height: 2.5rem;
  border-radius: 8px;
  stroke-width: 2;
  stroke-linejoin: round;
}

/* The sheet */

.stage {
  position: relative;
  overflow: hidden;
}

#sheet {
  display: block;
  width: 100%;
  height: 100%;
  cursor: crosshair;
  touch-action: none;
  user-select: none;
}

#sheet:has(.crossing, .doomed) { cursor: pointer }

/* Shapes come and go under a finger, so its events have to belong to the sheet itself. */
.world { pointer-events: none }

.ruled {
  fill: none;
  opacity: 0.22;
  vector-effect: non-scaling-stroke;
}

.beams {
  stroke-width: 1.5;
  stroke-linejoin: round;
}

.trail {
  fill: none;
  stroke-width: 3;
  stroke-linecap: round;
  stroke-linejoin: round;
  opacity: 0.7;
}

.crossing { fill-opacity: 0.15; stroke-width: 2.5 }

.doomed { stroke-width: 42; stroke-linecap: round; opacity: 0.55 }

.toolbar {
  position: absolute;
  inset: 0.75rem auto auto 50%;
  translate: -50%;
  display: flex;
  gap: 2px;
  padding: 4px;
  border: 1px solid var(--border);
  border-radius: 14px;
  background: var(--background);
  box-shadow: 0 4px 16px #0002;
  white-space: nowrap;
}

.toolbar hr { height: auto; margin: 4px; border: 0; border-left: 1px solid var(--border) }

.toolbar [aria-pressed="true"] { background: var(--foreground); color: var(--background) }
