@import "stet/look";

@palette { color: #e0b050; gray: warm }

:root {
  --font-heading: "Iowan Old Style", "Palatino Linotype", Palatino, Georgia, "Liberation Serif", serif;
  --gold: #e8c477;
  --night: #101a1c;
  --panel: #ffffff0d;
  --rule: #ffffff1f;
  background: var(--night);
}

body { background: radial-gradient(ellipse at 50% 40%, #1d3034, var(--night) 75%); }

/* The frame: one column on a phone, and the sheet between two panels on a wide screen. */

.studio {
  display: grid;
  gap: 1.25rem;
  max-width: 46rem;
  min-height: 100dvh;
  margin-inline: auto;
  padding: 1rem 0.75rem 2rem;
  align-content: start;
  background: none;
}

.studio > * { min-width: 0; }

@media (min-width: 68rem) {
  .studio {
    --sheet: max(30rem, min(100dvh - 10.25rem, 100vw - 38rem));
    grid-template: "header stage ledger" auto "controls stage ledger" 1fr / 16rem var(--sheet) 15rem;
    justify-content: center;
    align-content: center;
    gap: 1.25rem 1.75rem;
    max-width: none;
    padding: 0.75rem 1rem;
  }

  .studio > header { grid-area: header; padding-top: 1.9rem; }
  .stage { grid-area: stage; }
  .controls { grid-area: controls; }
  .ledger { grid-area: ledger; padding-top: 2.2rem; }
}

h1 { margin: 0 0 0.6rem; font-size: 2.1rem; font-weight: 400; line-height: 1.05; letter-spacing: -0.01em; }
h1 em { color: var(--gold); white-space: nowrap; }
.studio > header p { margin: 0; color: var(--muted-foreground); line-height: 1.45; }

h2, legend, .symmetry span {
  margin: 0 0 0.5rem;
  padding: 0;
  color: var(--muted-foreground);
  font: 600 0.7rem var(--font-sans);
  letter-spacing: 0.09em;
  text-transform: uppercase;
}

/* The sheet */

.stage { display: flex; flex-direction: column; gap: 0.6rem; }
.hint { margin: 0; color: var(--gold); font: italic 1.1rem/1.6rem var(--font-heading); text-align: center; text-wrap: balance; }

@media (max-width: 34rem) {
  /* It keeps room for two lines, so that the sheet doesn't jump when the words change. */
  .hint { display: grid; align-items: end; min-height: 2.6rem; font-size: 1rem; line-height: 1.3rem; }
}

/* The whole sheet fits in the window, above the draft's buttons, which may take two rows on a phone. */
.plate {
  --buttons: 3.25rem;
  position: relative;
  align-self: center;
  width: min(100%, 100svh - var(--buttons));
  box-shadow: 0 1rem 3rem #0009;
  user-select: none;
}

@media (max-width: 30rem) {
  .plate { --buttons: 5.75rem; }
}

.plate svg { display: block; width: 100%; }
.print-layer, .draft { will-change: transform; }
#surface { position: absolute; inset: 0; cursor: crosshair; touch-action: none; }
.print-layer, #figures { transition: opacity 0.25s; }
.making-way :is(.print-layer, #figures) { opacity: 0.08; }
#surface.could-grip { cursor: grab; }
#surface.gripping { cursor: grabbing; }
.cursor { fill: #fff8; stroke: #1d1210; stroke-width: 3; }
#surface:focus:not(:focus-visible) { outline: none; }

.draft-bar { align-items: center; }
.draft-bar .row { --gap: 0.2rem; }
.draft-bar label { gap: 0.4rem; padding-block: 0.35rem; padding-inline-end: 0.6rem; }
.draft-bar button { padding-inline: 0.55rem; }

/* The buttons stay in view while the sheet is. */
.draft-bar.on { position: sticky; bottom: 0; background: var(--night); }

.toolbar, .draft-bar { display: flex; flex-wrap: wrap; justify-content: space-between; gap: 0.5rem; }
.toolbar .row { --gap: 0.25rem; }
.pause { min-width: 5.75rem; }
.pause, .keepsakes button:not(.primary) { background: var(--rule); }
.pause:hover, .keepsakes button:not(.primary):hover { background: #ffffff30; }

@media (max-width: 34rem) {
  .toolbar .segmented { order: 1; width: 100%; }
  .toolbar .segmented button { flex: 1; }
}

/* The choices */

.controls { display: grid; gap: 1.25rem; align-content: start; }
fieldset { display: block; min-width: 0; margin: 0; padding: 0; border: 0; }
.symmetry span { margin: 0; }
.segmented { background: var(--panel); }
.controls .segmented { display: flex; width: 100%; }
.controls .segmented button { flex: auto; padding-inline: 0.3rem; font-size: 0.82rem; }

.examples { display: grid; grid-template-columns: repeat(3, 1fr); gap: 0.4rem; }

@media (34rem < width < 68rem) {
  .examples { grid-template-columns: repeat(6, 1fr); }
}

.examples button {
  display: grid;
  justify-items: center;
  gap: 0.2rem;
  padding: 0.5rem 0 0.35rem;
  border-radius: var(--radius);
  background: var(--panel);
  font-size: 0.8rem;
}

.examples button:hover { background: var(--rule); }
.examples svg { width: 3.4rem; height: 3.4rem; }
.examples path { fill: #6fb59033; stroke: #8fcfae; stroke-width: 18; stroke-linejoin: round; }
.examples circle { fill: var(--gold); }

.inks { display: flex; gap: 0.55rem; }
.inks button { width: auto; padding: 3px; border-radius: 50%; }
.inks button[aria-pressed="true"] { box-shadow: 0 0 0 2px var(--gold); }
.inks svg { display: block; width: 2.3rem; height: 2.3rem; }

/* The ledger */

.ledger { display: grid; gap: 1.5rem; align-content: start; }
.ledger p { margin: 0; }
.serpents ul { display: grid; gap: 0.3rem; max-height: 14.6rem; margin: 0; padding: 0; overflow-y: auto; list-style: none; }

.serpents button {
  display: grid;
  grid-template-columns: 1fr auto;
  align-items: baseline;
  width: 100%;
  padding: 0.4rem 0.65rem;
  border-radius: var(--radius);
  outline-offset: -2px;
  text-align: start;
}

.serpents button:hover, .serpents button[aria-pressed="true"] { background: var(--panel); }
.serpents button[aria-pressed="true"] { box-shadow: inset 2px 0 var(--gold); }
.serpents .name { font: 1.1rem var(--font-heading); }
.serpents small { color: var(--muted-foreground); }
.serpents .length, .phase { text-align: end; }
.phase { font-size: 0.78rem; }
.phase-tightening { color: #8fcfae; }
.phase-held { color: var(--gold); }
.phase-tiny { color: var(--muted-foreground); }

.skins { display: grid; gap: 0.25rem; }
.skins svg { width: 100%; height: 6.5rem; border-bottom: 1px solid var(--rule); }
.skins .traced { fill: #fff; }
.skins input { width: 100%; margin: 0; }
.reading { display: flex; justify-content: space-between; }

.earlier ul { display: grid; grid-template-columns: repeat(auto-fill, minmax(3.4rem, 1fr)); gap: 0.4rem; margin: 0; padding: 0; list-style: none; }
.earlier li { margin: 0; }
.earlier button { display: block; width: 100%; height: auto; padding: 0; border-radius: 3px; }
.earlier button:hover { box-shadow: 0 0 0 2px var(--gold); }
.earlier svg { display: block; width: 100%; height: auto; }
.earlier path { fill: currentColor; fill-opacity: 0.25; stroke: currentColor; stroke-width: 18; stroke-linejoin: round; }
.earlier circle { fill: currentColor; }

.keepsakes { display: grid; gap: 0.4rem; }
.keepsakes h2 { margin-bottom: 0.1rem; }
.keepsakes button { width: 100%; }
.keepsakes label { justify-self: center; padding-block: 0.15rem 0.4rem; }

/* Dialogs */

dialog { background: #172528; }
dialog > header { display: flex; align-items: center; justify-content: space-between; }
dialog h2 { margin: 0; color: var(--gold); font: italic 1.5rem var(--font-heading); letter-spacing: 0; text-transform: none; }
.close-look { width: min(100vw - 1rem, 100dvh - 6rem); max-width: none; max-height: none; padding: 0.75rem; }
.close-look svg[role="img"] { display: block; width: 100%; }

/* Any wider, and a toast would cover the toolbar. */
.toasts { max-width: 16.5rem; }
.toast { min-width: 0; background: #24373b; }
