@import "stet/look";

@palette { color: #ffb940; gray: cool }

:root {
  --font-heading: "Iowan Old Style", "Palatino Linotype", Palatino, Georgia, serif;
  --font-size: 14px;

  --night: #0d1118;
  --panel: #151b25;
  --hairline: #273140;
  --faded: #9aa7b8;
  --chart-margin: 3.2rem;

  /* Each kind of energy has one color, wherever it's drawn. */
  --onward: #ffb940;
  --back: #55bdff;
  --heat: #f0587e;
  --squeeze: #fffaf0;
  --idle: #8f9194;
}

html, body, main { color-scheme: dark; background: var(--night); }

main {
  display: grid;
  grid-template-columns: minmax(0, 1fr) 24rem;
  grid-template-rows: auto auto 1fr;
  gap: 14px;
  align-items: start;
  max-width: 96rem;
  margin: 0 auto;
  padding: 14px 20px 40px;
}

h1, h2, h3, p { margin: 0; }
h1 { font-size: 1.7rem; }
h2 { font-size: 1.15rem; }

.masthead { grid-column: 1 / -1; display: flex; flex-wrap: wrap; gap: 2px 18px; align-items: baseline; }
.masthead > p { flex: 1 1 16rem; color: var(--faded); }
.workshop { grid-area: 2 / 2 / span 2; }
.results { grid-column: 1 / -1; }
.bench, .workshop, .records, .results { display: grid; grid-template-columns: minmax(0, 1fr); gap: 14px; }

.theater, .panel { border: 1px solid var(--hairline); border-radius: 14px; background: var(--panel); }
.theater { position: relative; overflow: hidden; }
.panel { display: grid; grid-template-columns: minmax(0, 1fr); gap: 10px; padding: 12px 16px 16px; }
.panel > header { display: flex; flex-wrap: wrap; gap: 6px; align-items: center; }
.panel > header h2 { margin-inline-end: auto; }
.choice { display: flex; gap: 2px; align-items: center; justify-content: center; padding: 4px 2px; border: 1px solid var(--hairline); border-radius: 8px; }
.choice:hover { border-color: var(--faded); }
.choice[aria-pressed="true"] { border-color: var(--onward); background: #ffb9401a; }
.note { color: var(--faded); font-size: 0.8rem; }

.tone-onward, .tone-through { color: var(--onward); }
.tone-back { color: var(--back); }
.tone-heat, .tone-died { color: var(--heat); }
.tone-squeeze, .tone-split { color: var(--squeeze); }
.tone-idle { color: var(--idle); }
.tone-trails, .tone-quiet { color: var(--faded); }

@media (max-width: 62rem) {
  main { grid-template-columns: minmax(0, 1fr); padding-inline: 8px; }
  .workshop { grid-area: auto; }
  .panel { padding-inline: 10px; }
  :root { --chart-margin: 2.6rem; }
}
