@import "stet/look";

@palette { color: #c9441f; gray: warm }

:root {
  --radius: 10px;
  --font-heading: "Iowan Old Style", "Palatino Linotype", Palatino, Georgia, serif;
  --ink: #3a2a26;
  --paper: #fffaf0;
  --kraft: #efe0c5;
  --teal: #1b7089;
  --panel-width: 19rem;
}

body { background: var(--kraft); color: var(--ink) }

/* The picture is as large as it can be while all of it fits in the window. */
.page { max-width: max(60rem, (100dvh - 6.5rem) * 1.78 + var(--panel-width) + 3rem); margin: 0 auto; padding: 0.75rem 1rem }
.page > header { display: flex; flex-wrap: wrap; align-items: center; justify-content: space-between; gap: 0.25rem 1.5rem; margin-bottom: 0.75rem }
h1 { font-size: 1.45rem; white-space: nowrap }

.game { display: grid; grid-template-columns: minmax(0, 1fr) var(--panel-width); gap: 1rem; align-items: start }
canvas { display: block; width: 100%; border-radius: 14px; touch-action: none; user-select: none }

aside { display: grid; gap: 0.65rem }
aside section { display: grid; gap: 0.6rem; padding: 0.8rem 0.9rem; border-radius: 14px; background: var(--paper); box-shadow: 0 1px 2px rgb(58 42 38 / 0.18) }
aside section > button { min-height: 2.5rem; font-weight: 600 }

.readout { display: flex; align-items: center; gap: 0.8rem }
.readout p { display: grid }
.readout strong { font: 700 1.2rem var(--font-heading) }
.reading, dd { font-variant-numeric: tabular-nums }

.dial { width: 3.4rem }
.dial circle { fill: none; stroke-width: 5 }
.dial .face { fill: white; stroke: var(--ink); stroke-width: 3 }
.dial .scale { stroke: var(--kraft) }
.dial .drawn { stroke: var(--teal) }
.dial .needle { fill: #c9441f }

.beads dl { display: grid; grid-template-columns: repeat(3, 1fr); margin: 0; text-align: center }
.beads dl div { position: relative; display: flex; flex-direction: column-reverse }
.beads dd { margin: 0; font-size: 1.35rem; font-weight: 700 }
.beads dt { font-size: 0.8rem }
.beads dl div + div::before { content: "+"; position: absolute; top: 0.2rem; left: -0.3rem; font-size: 1.1rem }
.beads dl div:last-child::before { content: "=" }

@media (max-width: 52rem) {
  .page { padding: 0.5rem }
  .game { grid-template-columns: minmax(0, 1fr); gap: 0.65rem }
}
