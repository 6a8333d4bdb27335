/* A chart of eight balls needs 33rem, except on a phone, where its text is smaller. */
.pair { display: grid; grid-template-columns: repeat(auto-fit, minmax(min(33rem, 100%), 1fr)); gap: 8px 28px; }

/* The halves share their rows, so that the charts are level whatever their headlines. */
.half, .missing { grid-row: span 4; }
.half { display: grid; grid-template: subgrid / minmax(0, 1fr); align-items: start; padding-bottom: 10px; }
.half header { display: flex; flex-wrap: wrap; gap: 0 10px; align-items: baseline; }
.half h3 { color: var(--faded); font: 600 0.75rem var(--font-sans); letter-spacing: 0.05em; text-transform: uppercase; }
.half > p { font-size: 1rem; font-weight: 600; }

.missing { display: grid; place-content: center; min-height: 6rem; padding: 1rem; border: 1px dashed var(--hairline); border-radius: 8px; color: var(--faded); text-align: center; }

/* This is about as tall as the findings, so that the page hardly shifts between swings. */
.reserved { height: 15rem; }
