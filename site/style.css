@import "stet/look";

@palette { color: #c9441f; gray: warm }

:root {
  --radius: 10px;
  --font-heading: "Iowan Old Style", "Palatino Linotype", Palatino, Georgia, serif;
  --ink: #3a2a26;
  --paper: #fffaf0;
  --kraft: #efe0c5;
  --teal: #1b7089;
  --done: #2f7d4f;
  --panel-width: 19rem;
}

html, body, .page { background: var(--kraft); color: var(--ink) }
h1, h2, .page p { margin: 0 }

/* The picture is as large as it can be while all of it fits in the window. */
.page {
  max-width: max(60rem, (100dvh - 9.5rem) * 1.78 + var(--panel-width) + 3rem);
  margin: 0 auto;
  padding: 0.75rem 1rem;
}
.page > header {
  display: flex;
  flex-wrap: wrap;
  align-items: center;
  justify-content: space-between;
  gap: 0.25rem 1.5rem;
  margin-bottom: 0.75rem;
}
h1 { font-size: 1.45rem; white-space: nowrap }

.game {
  display: grid;
  grid-template-columns: minmax(0, 1fr) var(--panel-width);
  grid-template-rows: auto 1fr;
  gap: 0.7rem 1rem;
  align-items: start;
}
.stage { position: relative }
#room {
  display: grid;
  overflow: hidden;
  border-radius: 14px;
  box-shadow: 0 2px 10px rgb(58 42 38 / 0.3);
  cursor: grab;
  touch-action: none;
  user-select: none;
  -webkit-user-select: none;
}
#room:active { cursor: grabbing }
/* Only the canvases are rounded in Build, so that a drag can start in the very corner. */
#room.building { overflow: visible; border-radius: 0; box-shadow: none; cursor: crosshair }
.building canvas { border-radius: 14px }
.building .house { box-shadow: 0 2px 10px rgb(58 42 38 / 0.3) }
.position {
  position: absolute;
  inset: auto 0.8rem 0;
  color: var(--paper);
  font-size: clamp(0.65rem, 1.3vw, 0.95rem);
  font-variant-numeric: tabular-nums;
  line-height: 2.8vw;
  pointer-events: none;
}
canvas { grid-area: 1 / 1; width: 100%; pointer-events: none }

[role=tablist] { max-width: 100%; overflow-x: auto; border: 0; box-shadow: none; gap: 0.15rem }
[role=tab] {
  padding: 0.4rem 0.7rem;
  border: 0;
  border-radius: 999px;
  box-shadow: none;
  color: var(--ink);
  white-space: nowrap;
}
[role=tab][aria-selected=true] { background: var(--ink); color: var(--paper) }
.finished {
  display: inline-flex;
  padding: 1px;
  border-radius: 50%;
  background: var(--done);
  color: white;
}

.stamp-place {
  position: absolute;
  inset: 6% 0 auto;
  display: grid;
  justify-content: center;
  pointer-events: none;
}
.stamp {
  display: flex;
  align-items: center;
  gap: 1rem;
  padding: 0.6rem 0.7rem 0.6rem 1.1rem;
  border: 3px solid var(--done);
  border-radius: 14px;
  background: var(--paper);
  box-shadow: 0 4px 16px rgb(58 42 38 / 0.3);
  rotate: -1.5deg;
  animation: stamp 0.3s cubic-bezier(0.3, 1.6, 0.6, 1);
}
.stamp strong { font: 700 clamp(1rem, 2.4vw, 1.7rem) var(--font-heading); color: var(--done) }
.stamp button { pointer-events: auto }
@keyframes stamp { from { scale: 1.8; opacity: 0 } }
@media (prefers-reduced-motion: reduce) { .stamp { animation: none } }

.game > footer {
  display: flex;
  flex-wrap: wrap;
  align-items: start;
  justify-content: space-between;
  gap: 0.5rem 1.5rem;
}
.hints { margin: 0; padding: 0; list-style: none; line-height: 1.55 }
.hints .pressed { color: var(--teal) }
dialog { max-width: 26rem }
.page dialog p { margin-block: 0.75rem }
.settings { display: flex; flex-wrap: wrap; align-items: center; gap: 0.5rem 1rem }
.settings label { display: flex; align-items: center; gap: 0.4rem; white-space: nowrap }

aside { grid-area: 1 / 2 / 3; display: grid; gap: 0.65rem }
aside section {
  display: grid;
  gap: 0.6rem;
  padding: 0.8rem 0.9rem;
  border-radius: 14px;
  background: var(--paper);
  box-shadow: 0 1px 2px rgb(58 42 38 / 0.18);
}
aside section > button { min-height: 2.5rem; font-weight: 600 }

.job header {
  display: flex;
  flex-wrap: wrap;
  align-items: center;
  justify-content: space-between;
  margin-right: -0.4rem;
}
.retries { display: flex; margin-left: -0.6rem }
.job h2 { font: 700 1.1rem var(--font-heading) }
.job ul { display: grid; gap: 0.3rem; margin: 0; padding: 0; list-style: none }
.job li { display: flex; align-items: center; gap: 0.5rem; font-weight: 500 }
.tick {
  display: grid;
  flex: none;
  place-content: center;
  width: 1.2rem;
  height: 1.2rem;
  border: 2px solid #a8977f;
  border-radius: 5px;
}
.met .tick { border-color: var(--done); background: var(--done); color: white }
.job progress { width: 100%; height: 0.35rem; color: var(--done) }
.job progress::-webkit-progress-value { background: var(--done) }
.job progress::-moz-progress-bar { background: var(--done) }

.hall-bar { grid-template-columns: 1fr auto; align-items: center }
.hall-bar .segmented { display: grid; grid-template-columns: 1fr 1fr }
.hall-bar > p { grid-column: 1 / -1 }
.address { font-family: monospace; overflow-wrap: anywhere; user-select: all }
.times { display: flex; align-items: center; justify-content: space-between; font-variant-numeric: tabular-nums }

.tools { display: grid; grid-template-columns: repeat(4, 1fr); gap: 0.3rem }
.tools label {
  position: relative;
  display: flex;
  flex-direction: column;
  align-items: center;
  justify-content: center;
  gap: 0.15rem;
  min-height: 3.3rem;
  border-radius: var(--radius);
  background: #f5ecd9;
  font-size: 0.78rem;
  line-height: 1.1;
  text-align: center;
}
.tools svg { font-size: 1.15rem }
.tools input { position: absolute; inset: 0; width: 100%; height: 100%; margin: 0; opacity: 0; cursor: pointer }
.tools label:has(:checked) { background: var(--ink); color: var(--paper) }
.tools label:has(:focus-visible) { outline: 2px solid var(--ring); outline-offset: 2px }
.advice { min-height: 2lh }
.toolbox footer { justify-content: space-between }

.readout { display: flex; align-items: center; gap: 0.8rem }
.readout p { display: grid }
.readout strong { font: 700 1.2rem var(--font-heading) }
.reading, dd { font-variant-numeric: tabular-nums }

.dial { width: 3.4rem }
.dial circle { fill: none; stroke-width: 5 }
.dial .face { fill: white; stroke: var(--ink); stroke-width: 3 }
.dial .scale { stroke: var(--kraft) }
.dial .drawn { stroke: var(--teal) }
.dial .needle { fill: #c9441f }

.beads dl { display: grid; grid-template-columns: repeat(3, 1fr); margin: 0; text-align: center }
.beads dl div { position: relative; display: flex; flex-direction: column-reverse }
.beads dd { margin: 0; font-size: 1.35rem; font-weight: 700 }
.beads dt { font-size: 0.8rem }
.beads dl div + div::before {
  content: "+";
  position: absolute;
  top: 0.2rem;
  left: -0.3rem;
  font-size: 1.1rem;
}
.beads dl div:last-child::before { content: "=" }

.turn-sideways { display: none }

/* An upright phone has the buttons right under the picture, however long the checklist is. */
@media (max-width: 52rem) and (orientation: portrait) {
  .turn-sideways { display: block }
  .page { padding: 0.5rem }
  .game { grid-template-columns: minmax(0, 1fr); gap: 0.65rem }
  aside { grid-area: 2 / 1; gap: 0.5rem }
  .pump, .beads { grid-template-columns: 1fr 1fr; align-items: center; padding: 0.45rem 0.6rem }
  .readout { gap: 0.5rem }
  .readout strong { font-size: 1rem }
  .dial { width: 2.3rem }
  .job { order: 1 }
}

/* A phone on its side gives the picture its full height, with the buttons in reach beside it. */
@media (max-height: 30rem) and (orientation: landscape) {
  .page {
    --panel-width: 14rem;
    max-width: calc((100dvh - 3.75rem) * 1.78 + 16rem);
    padding: 0.35rem 0.5rem;
  }
  .page > header { margin-bottom: 0.35rem }
  h1 { position: absolute; clip-path: inset(50%) }
  aside { grid-row: 1; max-height: calc(100dvh - 3.5rem); gap: 0.4rem; overflow-y: auto }
  aside section { gap: 0.3rem; padding: 0.45rem 0.6rem }
  .job { order: 1 }
  .dial { width: 2.3rem }
  .hall-bar svg { display: none }
  .hall-bar button { padding-inline: 0.45rem }
  .tools label { min-height: 2.8rem; font-size: 0.65rem }
}
