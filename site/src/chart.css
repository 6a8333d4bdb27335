/* This is about as tall as a chart, so that the page hardly shifts between swings. */
.blank { padding: 11rem 1rem; color: var(--faded); text-align: center; }

h2 { flex: 1 1 18rem; }
h2 small { margin-inline-end: 10px; color: var(--faded); font: 600 0.75rem var(--font-sans); letter-spacing: 0.05em; text-transform: uppercase; }
.word { white-space: nowrap; }
header input { width: 8rem; margin-inline-end: 6px; }

.sheet { padding-inline-start: var(--chart-margin); }
.sheet.stale { opacity: 0.45; }
.sheet.still { width: calc(var(--chart-margin) + (100% - var(--chart-margin)) * var(--lanes) / var(--room)); }

.lanes { display: grid; grid-auto-columns: minmax(0, 1fr); grid-auto-flow: column; margin: 0; padding: 0; list-style: none; }
.lanes li { display: flex; flex-wrap: wrap; gap: 0 4px; align-items: center; justify-content: center; margin: 0; color: var(--faded); font-size: 0.78rem; }
.lanes b { margin-inline-end: 3px; color: var(--squeeze); }

.plot { position: relative; }
.plot svg { display: block; width: 100%; height: clamp(180px, 24vh, 300px); border-radius: 6px; background: var(--night); cursor: ns-resize; }
.still .plot svg { cursor: auto; }
.lane { stroke: var(--hairline); vector-effect: non-scaling-stroke; }
.ribbon { fill: currentColor; }
.future { position: absolute; inset: 0; border-top: 1px solid var(--squeeze); background: #0d1118d8; pointer-events: none; }
.time { position: absolute; right: calc(100% + 6px); translate: 0 -50%; color: var(--faded); font-size: 0.7rem; white-space: nowrap; }

.legend { display: flex; flex-wrap: wrap; gap: 2px 18px; margin: 0; padding: 8px 0 0; border-top: 1px solid var(--hairline); font-weight: 600; list-style: none; }
.legend li { margin: 0; }
.legend li::before { content: ""; display: inline-block; width: 10px; height: 10px; margin-inline-end: 6px; border-radius: 3px; background: currentColor; }

@media (max-width: 40rem) {
  .lanes li { flex-direction: column; font-size: 0.64rem; text-align: center; }
  .lanes b { display: block; margin: 0; }
  .time { font-size: 0.6rem; }
}
