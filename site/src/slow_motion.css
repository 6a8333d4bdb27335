.baton { fill: currentColor; pointer-events: none; }
.baton.onward { color: var(--onward); }
.baton.back { color: var(--back); }
.baton path { fill: none; stroke: currentColor; stroke-width: 1.2; stroke-linecap: round; stroke-linejoin: round; }
.baton text { fill: var(--night); font-size: 5.4px; font-weight: 700; text-anchor: middle; }

.stopwatch {
  position: absolute;
  inset: 8px auto auto 8px;
  display: grid;
  padding: 5px 9px;
  border-radius: 8px;
  background: #0d1118c0;
  font-variant-numeric: tabular-nums;
  line-height: 1.25;
  pointer-events: none;
}

.stopwatch strong { font-size: 1.5rem; }
.stopwatch span { color: var(--faded); font-size: 0.8rem; }

@media (max-width: 40rem) {
  .stopwatch { inset: 2px auto auto 2px; display: flex; gap: 8px; align-items: baseline; padding-block: 2px; }
  .stopwatch strong { font-size: 1rem; }
}
