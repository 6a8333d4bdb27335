.transport { display: flex; flex-wrap: wrap; gap: 8px; align-items: center; padding: 8px 16px; }
.pause { min-width: 5.5rem; }
.pace { display: flex; gap: 10px; align-items: center; margin-inline-start: auto; }
.pace span { color: var(--faded); }

.slider { display: grid; grid-template-columns: 5.5rem minmax(0, 1fr) 4.2rem; gap: 8px; align-items: center; }
.slider input { width: 100%; }
.reading { font-variant-numeric: tabular-nums; font-weight: 600; text-align: end; }

@media (width > 62rem) {
  .nearby { display: none; }
}
