/* A contact lies between two lanes, so these begin half a lane in. */
.verdicts {
  display: grid;
  grid-auto-columns: minmax(0, 1fr);
  grid-auto-flow: column;
  margin: 6px 0 0;
  padding: 0 calc(50% / var(--lanes));
  list-style: none;
}

.verdicts li { container-type: inline-size; display: flex; flex-wrap: wrap; gap: 0 7px; place-content: start center; margin: 0; padding-inline: 9%; text-align: center; transition: opacity 0.3s; }
.verdicts li + li { box-shadow: -1px 0 #3d4a5e; }
.verdicts .ahead { opacity: 0.15; }
.verdicts .marked { position: relative; padding-bottom: 12px; border-radius: 6px; outline: 1px dashed var(--squeeze); outline-offset: -1px; }
.differs { position: absolute; bottom: -7px; left: calc(50% - 8px); width: 16px; border-radius: 8px; background: var(--squeeze); color: var(--night); font-size: 13px; font-weight: 700; line-height: 16px; }
.verdicts small { font-size: 0.75rem; }

/* A verdict can't wrap, so it may reach into the padding, and shrinks if it has to. */
.verdicts strong { display: flex; flex: 0 0 100%; flex-wrap: wrap; gap: 0 4px; align-items: center; justify-content: center; min-width: 0; font-size: min(1em, 28cqi); }

.mark { width: 24px; height: 16px; fill: none; stroke: currentColor; stroke-width: 1.8; stroke-linecap: round; stroke-linejoin: round; }

@media (max-width: 40rem) {
  .verdicts strong { flex-direction: column; justify-content: start; font-size: min(0.6rem, 32cqi); font-weight: 500; line-height: 1.15; }
  .verdicts small { margin-top: 3px; font-size: 0.6rem; line-height: 1.1; }
}
